// The operators' side of the lab: their open requests, and what they're told about them.
import shared_state { Table, Tx, Visitor }
import tasks
import ./analyzer { Failure, Final }
import ./sample { Sample, Ticket, Word }

pub const max_open_requests = 10_000
pub const max_open_per_caller = 1000

const any_notice_added = tasks.Notify.new()

// One operator's connection.
pub type CallerId = distinct Int

// What a caller is told while they wait.
pub type Notice = final(Final, analyzer: Word) | recalled(Sample, analyzer: Word, Failure)

type Caller { open_requests: Int = 0, outbox: List<Notice> = [] }

pub data Request {
  sample: Sample,
  caller: CallerId,
  holder: Word? = none,  // The analyzer that has the sample, or whose answer for it is held.
  recalled_from: Word? = none,
}

pub type Desk {
  callers: Table<CallerId, Caller> = Table(),
  requests: Table<Ticket, Request> = Table(),
  last_caller: CallerId = 0,
  last_ticket: Ticket = 0,
}

pub fn Desk.new() -> Desk { Desk {} }

pub fn Desk.visit_tables(edit self, edit visitor: Visitor) {
  @callers.visit(edit visitor)
  @requests.visit(edit visitor)
}

// ## Callers

pub fn Desk.add_caller(edit self) -> CallerId {
  @last_caller += 1
  @callers.put(@last_caller, Caller {})
  @last_caller
}

// A caller who hangs up gives up their requests.
pub fn Desk.remove_caller(edit self, caller: CallerId) {
  @callers.remove(caller)
  @requests.retain((_, request) => request.caller != caller)
}

// Returns none if the caller or the lab has too many open requests.
pub fn Desk.submit(edit self, caller: CallerId, label: Word) -> Ticket? {
  if @requests.size() >= max_open_requests { return none }
  if @callers.at(caller).open_requests >= max_open_per_caller { return none }

  @callers.at_to_edit(caller).open_requests += 1
  @last_ticket += 1
  @requests.put(@last_ticket, Request { sample: Sample { ticket: @last_ticket, label }, caller })
  @last_ticket
}

// A caller's session waits on this.
pub fn notice_added(caller: CallerId) -> tasks.Notify { any_notice_added.derive(Int(caller)) }

pub fn Desk.has_notices(self, caller: CallerId) -> Bool {
  not @callers.at(caller).outbox.is_empty()
}

pub fn Desk.take_notices(edit self, caller: CallerId) -> List<Notice> {
  replace(edit @callers.at_to_edit(caller).outbox, [])
}

// ## Samples

// The oldest waiting sample that may go to this analyzer.
pub fn Desk.next_sample(self, analyzer_name: Word) -> Sample? {
  tickets = @requests.keys_where(
    (_, request) => request.holder is none and request.recalled_from != analyzer_name
  )
  @requests.at(try tickets.min()).sample
}

pub fn Desk.hand_out(edit self, ticket: Ticket, analyzer_name: Word) {
  @requests.at_to_edit(ticket).holder = analyzer_name
}

// This and the next two pass over any sample whose caller has hung up.
pub fn Desk.put_back(edit self, samples: [Sample]) {
  for sample in samples {
    if edit @requests.get_to_edit(sample.ticket) is some(request) { request.holder = none }
  }
}

pub fn Desk.release(edit self, edit tx: Tx, finals: [Final], analyzer_name: Word) {
  for final in finals {
    ticket = final.answer.sample.ticket
    caller = @requests.get(ticket)?.caller else continue
    @requests.remove(ticket)
    edit row = @callers.at_to_edit(caller)
    row.open_requests -= 1
    row.outbox.push(:final(final, analyzer_name))
    tx.wake_all(notice_added(caller))
  }
}

pub fn Desk.recall(
  edit self,
  edit tx: Tx,
  samples: [Sample],
  analyzer_name: Word,
  failure: Failure,
) {
  for sample in samples {
    edit request = @requests.get_to_edit(sample.ticket) else continue
    request.holder = none
    request.recalled_from = analyzer_name
    @callers.at_to_edit(request.caller).outbox.push(:recalled(sample, analyzer_name, failure))
    tx.wake_all(notice_added(request.caller))
  }
}
