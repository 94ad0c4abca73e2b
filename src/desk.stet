// The operators' side of the lab: their requests, and what they're told about them. This file
// has the desk's state and what always holds of it, and each part in desk/ has one of its jobs.
import shared_state { Table, Tx, Visitor }
import tasks
import ./analyzer { CheckedAnswer }
import ./notice { Notice, Setback }
import ./protocol
import ./reference { Reference }
import ./request { CallerId, Ending, Kept, Request, Roster }
import ./sample { Sample, Ticket, Word }
import ./saved { Row, Saved }

part desk/callers, desk/open, desk/quotas, desk/kept, desk/line, desk/settling, desk/setbacks
part desk/saving, desk/changes, desk/history

pub type Desk {
  pub readonly reference: Frozen<Reference>,
  callers: Table<CallerId, Account> = Table(),
  open: OpenRequests = OpenRequests {},
  endings: Table<Ticket, Ending> = Table(),
  last_call_id: Int = 0,
  pub readonly last_ticket: Ticket = 0,
  last_place: Int = 0,

  // The tickets that have been given since the last save, or whose kept requests have changed.
  pub readonly unsaved: List<Ticket> = [],

  // Every request that was accepted in this run, or was open when it began.
  pub readonly orders: ProofOnly<SpecMap<Ticket, Order>> = proof_only(SpecMap<Ticket, Order>()),
}
  // Until a caller gives it up, each of their requests is either open, or has ended in exactly one
  // final answer or abandonment.
  claim every ticket: Ticket {
    if @orders.get(ticket) is some(order) and @callers.get(order.caller) is some(account) {
      count = ending_count(account.notices(), ticket)
      is_dropped = order.caller is :operator(_) and not @is_open_or_ended(ticket)
      count <= 1 and (is_dropped or count == if @open.requests.has(ticket) { 0 } else { 1 })
    }
  }

  // After that, they hear no more of it.
  claim every caller: CallerId {
    if @callers.get(caller) is some(account) { is_quiet_after_endings(account.notices()) }
  }

  // Nothing is ever on its way to an operator about a request that they've dropped.
  claim every name: Word {
    if @callers.get(:operator(name)) is some(account) {
      every notice in account.outbox { @is_open_or_ended(notice.sample().ticket) }
    }
  }

  // Nobody is told about a sample that isn't theirs.
  claim every caller: CallerId {
    if @callers.get(caller) is some(account) {
      every notice in account.notices() { @was_ordered_by(caller, notice.sample()) }
    }
  }

  // A request remembers the analyzer that it was last recalled from, in this run or an earlier one.
  claim every ticket: Ticket {
    if @open.requests.get(ticket) is some(request)
        and @callers.get(request.caller) is some(account) {
      request.recalled_from
        == (last_recalled_from(account.notices(), ticket) else @orders.get(ticket)?.recalled_from)
    }
  }

  // A request is recalled as `unable` once at most, in this run or an earlier one, and remembers
  // it.
  claim every ticket: Ticket {
    if @orders.get(ticket) is some(order) and @callers.get(order.caller) is some(account) {
      count = unable_recall_count(account.notices(), ticket) + Int(order.was_recalled_as_unable)
      count <= 1
        and if @open.requests.get(ticket) is some(request) {
          count == Int(request.was_recalled_as_unable)
        }
    }
  }

  // An open request is just what its caller asked for.
  claim every ticket: Ticket {
    if @open.requests.get(ticket) is some(request) {
      request.sample.ticket == ticket
        and @was_ordered_by(request.caller, request.sample)
        and @callers.has(request.caller)
    }
  }

  // The count behind operators' quota is that of their open requests, and has no guest's.
  claim @open.signed_in_count == @open.signed_in_tickets.size()
  claim every ticket: Ticket {
    @open.signed_in_tickets.has(ticket)
      == (@open.requests.get(ticket)?.caller is some(:operator(_)))
  }

  // A request that has an ending is an operator's, and isn't open.
  claim every ticket: Ticket {
    if @endings.get(ticket) is some(ending) {
      ending.sample.ticket == ticket
        and ticket <= @last_ticket
        and not @open.requests.has(ticket)
        and ending.caller is :operator(_)
        and @callers.has(ending.caller)
        and if @orders.get(ticket) is some(order) { order.caller == ending.caller }
    }
  }

  // A new place is behind all the others.
  claim every ticket: Ticket {
    if @open.requests.get(ticket) is some(request) { request.place <= @last_place }
  }

  // No id is used twice.
  claim every caller: CallerId {
    if @callers.get(caller) is some(account) {
      if account.call_id is some(id) { id <= @last_call_id }
        and if caller is :guest(id) { account.call_id == id }
    }
  }
  claim every ticket: Ticket {
    if @orders.get(ticket) is some(order) {
      ticket <= @last_ticket and match order.caller {
        :guest(id) => id <= @last_call_id
        :operator(_) => @callers.has(order.caller)
      }
    }
  }

  // Only a drop takes away what's kept, and no change to it can miss the next save.
  claim every method except [drop, restore] { keeps_requests(old self, self) }
  claim every method except [mark_saved, restore] { marks_changes(old self, self) }
  claim every method except [submit] { @last_ticket == old @last_ticket }

  // The history changes only along with what it records.
  claim every method except [submit, restore] { identical(@orders, old @orders) }
  claim every method except [sign_in, take_notices, hang_up] { keeps_callers(old self, self) }

pub fn Desk.visit_tables(edit self, edit visitor: Visitor) {
  @callers.visit(edit visitor)
  @open.requests.visit(edit visitor)
  @endings.visit(edit visitor)
}
