// The operators' side of the lab: their requests, and what they're told about them.
import shared_state { Table, Tx, Visitor }
import tasks
import ./analyzer { CheckedAnswer }
import ./notice { Notice, Setback }
import ./protocol
import ./reference { Reference }
import ./request { CallerId, Ending, Kept, Request, Roster }
import ./sample { Sample, Ticket, Word }
import ./saved { Row, Saved }

part desk/changes, desk/history

pub const max_open_requests = 10_000
pub const places_per_caller = 1000

const any_news = tasks.Notify.new()

// One connection of a caller.
pub type Call { pub readonly caller: CallerId, pub readonly id: Int }

type Caller {
  call_id: Int? = none,  // An operator has none while they're away.
  places_taken: Int = 0,
  outbox: List<Notice> = [],
  taken: ProofOnly<List<Notice>> = proof_only([]),  // The notices that were sent or missed.
}

// An operator who's away misses the notice, and finds any ending in their next list.
fn Caller.tell(edit self, take notice: Notice) {
  claim @notices() == (old self).notices() + [notice] and @call_id == old @call_id
  claim every ticket: Ticket {
    ending_count(@notices(), ticket)
      == ending_count((old self).notices(), ticket) + Int(notice.ends(ticket))
  }

  claim if @call_id is none {
    @outbox == []
  } else {
    @taken == old @taken and @outbox == old @outbox + [notice]
  }

  @outbox.push(notice)
  if @call_id is none { _ = @empty_outbox() }
}

fn Caller.empty_outbox(edit self) -> List<Notice> {
  @taken = proof_only(@taken + @outbox)
  replace(edit @outbox, [])
}

pub type Desk {
  pub readonly reference: Frozen<Reference>,
  callers: Table<CallerId, Caller> = Table(),
  requests: Table<Ticket, Request> = Table(),
  signed_in_requests: Table<Ticket, ()> = Table(),  // Those of `requests` that are operators'.
  endings: Table<Ticket, Ending> = Table(),
  last_call_id: Int = 0,
  pub readonly last_ticket: Ticket = 0,
  last_place: Int = 0,

  // The tickets that have been given since the last save, or whose kept requests have changed.
  pub readonly unsaved: List<Ticket> = [],

  // Every request that was accepted in this run, or was open when it began.
  pub readonly orders: ProofOnly<SpecMap<Ticket, Order>> = proof_only(SpecMap<Ticket, Order>()),
}
  // Until a caller gives it up, each of their requests is either open, or has ended in exactly one
  // final answer or abandonment.
  claim every ticket: Ticket {
    if @orders.get(ticket) is some(order) and @callers.get(order.caller) is some(row) {
      count = ending_count(row.notices(), ticket)
      is_dropped = order.caller is :operator(_) and not @is_kept(ticket)
      count <= 1 and (is_dropped or count == if @requests.has(ticket) { 0 } else { 1 })
    }
  }

  // After that, they hear no more of it.
  claim every caller: CallerId {
    if @callers.get(caller) is some(row) { is_quiet_after_endings(row.notices()) }
  }

  // Nothing is ever on its way to an operator about a request that they've dropped.
  claim every name: Word {
    if @callers.get(:operator(name)) is some(row) {
      every notice in row.outbox { @is_kept(notice.sample().ticket) }
    }
  }

  // Nobody is told about a sample that isn't theirs.
  claim every caller: CallerId {
    if @callers.get(caller) is some(row) {
      every notice in row.notices() { @was_ordered_by(caller, notice.sample()) }
    }
  }

  // A request remembers the analyzer that it was last recalled from, in this run or an earlier one.
  claim every ticket: Ticket {
    if @requests.get(ticket) is some(request) and @callers.get(request.caller) is some(row) {
      request.recalled_from
        == (last_recalled_from(row.notices(), ticket) else @orders.get(ticket)?.recalled_from)
    }
  }

  // A request is recalled as `unable` once at most, in this run or an earlier one, and remembers
  // it.
  claim every ticket: Ticket {
    if @orders.get(ticket) is some(order) and @callers.get(order.caller) is some(row) {
      count = unable_recall_count(row.notices(), ticket) + Int(order.was_recalled_as_unable)
      count <= 1
        and if @requests.get(ticket) is some(request) {
          count == Int(request.was_recalled_as_unable)
        }
    }
  }

  // An open request is just what its caller asked for.
  claim every ticket: Ticket {
    if @requests.get(ticket) is some(request) {
      request.sample.ticket == ticket
        and @was_ordered_by(request.caller, request.sample)
        and @callers.has(request.caller)
    }
  }

  // `signed_in_requests` has just the open requests of operators who have signed in.
  claim every ticket: Ticket {
    @signed_in_requests.has(ticket) == (@requests.get(ticket)?.caller is some(:operator(_)))
  }

  // A request that has an ending is an operator's, and isn't open.
  claim every ticket: Ticket {
    if @endings.get(ticket) is some(ending) {
      ending.sample.ticket == ticket
        and ticket <= @last_ticket
        and not @requests.has(ticket)
        and ending.caller is :operator(_)
        and @callers.has(ending.caller)
        and if @orders.get(ticket) is some(order) { order.caller == ending.caller }
    }
  }

  // A new place is behind all the others.
  claim every ticket: Ticket {
    if @requests.get(ticket) is some(request) { request.place <= @last_place }
  }

  // No id is used twice.
  claim every caller: CallerId {
    if @callers.get(caller) is some(row) {
      if row.call_id is some(id) { id <= @last_call_id }
        and if caller is :guest(id) { row.call_id == id }
    }
  }
  claim every ticket: Ticket {
    if @orders.get(ticket) is some(order) {
      ticket <= @last_ticket and match order.caller {
        :guest(id) => id <= @last_call_id
        :operator(_) => @callers.has(order.caller)
      }
    }
  }

  // Only a drop takes away what's kept, and no change to it can miss the next save.
  claim every method except [drop, restore] { keeps_requests(old self, self) }
  claim every method except [mark_saved, restore] { marks_changes(old self, self) }
  claim every method except [submit] { @last_ticket == old @last_ticket }

  // The history changes only along with what it records.
  claim every method except [submit, restore] { identical(@orders, old @orders) }
  claim every method except [sign_in, take_notices, hang_up] { keeps_callers(old self, self) }

pub fn Desk.new(reference: Reference, saved: Saved) -> Desk {
  claim result.reference.value == reference and result.is_restored_from(saved)

  var desk = Desk { reference: Frozen.of(reference), last_ticket: saved.last_ticket }
  for _, kept in saved.kept {
    invariant desk.last_ticket == saved.last_ticket and desk.reference.value == reference
    invariant every ticket: Ticket {
      desk.kept(ticket) == (if _rest.has(ticket) { none } else { saved.kept.get(ticket) })
        and if desk.request(ticket) is some(request) { desk.kept(ticket) == :open(request) }
    }

    invariant every ticket: Ticket {
      if _rest.has(ticket) { not desk.orders.has(ticket) }
    }

    invariant every caller: CallerId { desk.notices_for(caller) == [] }

    desk.restore(kept)
  }

  desk
}

fn Desk.restore(edit self, kept: Kept) {
  proved require kept.is_valid() and kept.sample().ticket <= @last_ticket
  proved require not @orders.has(kept.sample().ticket) and not @endings.has(kept.sample().ticket)
  proved require every caller: CallerId { @notices_for(caller) == [] }

  sample = kept.sample()
  @callers.get_or_insert(kept.caller(), Caller {}).places_taken += 1
  match kept {
    :open(request) => {
      order = Order {
        sample,
        caller: request.caller,
        recalled_from: request.recalled_from,
        was_recalled_as_unable: request.was_recalled_as_unable,
      }

      @orders = proof_only(@orders.with_entry(sample.ticket, order))
      @requests.put(sample.ticket, request)
      @signed_in_requests.put(sample.ticket, ())
      @last_place = max(@last_place, request.place)
    }
    :ended(ending) => @endings.put(sample.ticket, ending)
  }
}

pub fn Desk.visit_tables(edit self, edit visitor: Visitor) {
  @callers.visit(edit visitor)
  @requests.visit(edit visitor)
  @signed_in_requests.visit(edit visitor)
  @endings.visit(edit visitor)
}

// ## Callers

pub fn Desk.add_guest(edit self) -> Call {
  claim adds_guest(old self, self, result)

  @last_call_id += 1
  @callers.put(:guest(@last_call_id), Caller { call_id: @last_call_id })
  Call { caller: :guest(@last_call_id), id: @last_call_id }
}

// A new connection takes over from an older one, which may have died without a word.
pub fn Desk.sign_in(edit self, edit tx: Tx, name: Word) -> Call {
  claim signs_in(old self, self, name, result)

  caller = CallerId.operator(name)
  @last_call_id += 1
  edit row = @callers.get_or_insert(caller, Caller {})
  row.call_id = @last_call_id
  _ = row.empty_outbox()
  tx.wake_all(news_for(caller))
  Call { caller, id: @last_call_id }
}

pub fn Desk.is_current(self, call: Call) -> Bool { @callers.get(call.caller)?.call_id == call.id }

// A guest gives up their requests, and an operator's carry on.
pub fn Desk.hang_up(edit self, call: Call) {
  claim hangs_up(old self, self, call)

  if not @is_current(call) { return }
  match call.caller {
    :guest(_) => {
      @callers.remove(call.caller)
      remove_requests(edit @requests, call.caller)
    }
    :operator(_) => {
      edit row = @callers.at_to_edit(call.caller)
      row.call_id = none
      _ = row.empty_outbox()
    }
  }
}

fn remove_requests(edit requests: Table<Ticket, Request>, caller: CallerId) {
  claim every ticket: Ticket {
    requests.get(ticket)
      == if (old requests).get(ticket)?.caller == caller {
        none
      } else {
        (old requests).get(ticket)
      }
  }

  // A proof can't follow `Table.retain`.
  tickets = requests.keys_where((_, request) => request.caller == caller)
  prove every each in tickets { requests.get(each)?.caller == caller }
  prove every each: Ticket {
    if requests.get(each)?.caller == caller { tickets.has(each) }
  }

  for done, ticket in tickets {
    invariant every each: Ticket {
      requests.get(each) == if tickets[..done].has(each) { none } else { (old requests).get(each) }
    }

    requests.remove(ticket)
  }
}

// Returns none if the caller or the lab has no place left. Anyone can be a guest, so guests'
// requests take no place from an operator.
pub fn Desk.submit(edit self, caller: CallerId, label: Word, is_urgent: Bool) -> Ticket? {
  claim takes_order(old self, self, caller, label, is_urgent, result)

  open = if caller is :operator(_) { @signed_in_requests.size() } else { @requests.size() }
  if open >= max_open_requests { return none }
  if @callers.at(caller).places_taken >= places_per_caller { return none }

  @callers.at_to_edit(caller).places_taken += 1
  @last_ticket += 1
  @unsaved.push(@last_ticket)
  @last_place += 1
  asked = Sample { ticket: @last_ticket, label, is_urgent }
  @orders = proof_only(@orders.with_entry(@last_ticket, Order { sample: asked, caller }))
  @requests.put(@last_ticket, Request { sample: asked, caller, place: @last_place })
  if caller is :operator(_) { @signed_in_requests.put(@last_ticket, ()) }
  @last_ticket
}

// A caller's session waits on this, for a notice or to be replaced.
pub fn news_for(caller: CallerId) -> tasks.Notify {
  match caller {
    :guest(id) => any_news.derive(id)
    :operator(name) => any_news.derive_from_text(name)
  }
}

pub fn Desk.has_notices(self, caller: CallerId) -> Bool {
  not @callers.at(caller).outbox.is_empty()
}

pub fn Desk.take_notices(edit self, caller: CallerId) -> List<Notice> {
  claim changes_no_other_caller(old self, self, caller)
  claim takes_all_notices(old self, self, caller, result)
  claim not @has_notices(caller)
  claim @callers.get(caller)?.call_id == (old @callers).get(caller)?.call_id

  @callers.at_to_edit(caller).empty_outbox()
}

// ## Kept requests

pub fn Desk.kept(self, ticket: Ticket) -> Kept? {
  claim if @endings.get(ticket) is some(ending) { result == :ended(ending) }
  claim if @requests.get(ticket) is some(request) and request.caller is :operator(_) {
    result is some(:open(kept)) and Request { ..kept, holder: request.holder } == request
  }

  if @endings.get(ticket) is some(ending) { return :ended(ending) }
  request = try @requests.get(ticket)
  if request.caller is :guest(_) { none } else { :open(Request { ..request, holder: none }) }
}

// Returns none if the ticket isn't kept for this caller.
pub fn Desk.drop(edit self, caller: CallerId, ticket: Ticket) -> Sample? {
  proved require not @has_notices(caller)
  claim drops(old self, self, caller, ticket, result)

  kept = try @kept(ticket)
  if kept.caller() != caller { return none }

  @requests.remove(ticket)
  @signed_in_requests.remove(ticket)
  @endings.remove(ticket)
  @unsaved.push(ticket)
  @callers.at_to_edit(caller).places_taken -= 1
  kept.sample()
}

pub fn Desk.kept_for(self, name: Word) -> List<Kept> {
  claim @lists_kept(:operator(name), result)

  caller = CallerId.operator(name)
  open = @requests.keys_where((_, request) => request.caller == caller)
  ended = @endings.keys_where((_, ending) => ending.caller == caller)
  prove every ticket in open { @requests.get(ticket)?.caller == caller }
  prove every ticket in ended { @endings.get(ticket)?.caller == caller }
  prove every ticket: Ticket {
    if @requests.get(ticket)?.caller == caller { open.has(ticket) }
  }

  prove every ticket: Ticket {
    if @endings.get(ticket)?.caller == caller { ended.has(ticket) }
  }

  tickets = (open + ended).sorted()
  prove every ticket: Ticket { tickets.has(ticket) == (@kept(ticket)?.caller() == caller) }

  tickets.map(ticket => @kept(ticket) else panic("all of an operator's requests are kept"))
}

// ## Saving

// Call this before changing an open request. A guest's isn't saved.
fn Desk.mark_unsaved(edit self, ticket: Ticket) {
  claim identical(self, Desk { ..old self, unsaved: @unsaved })
  claim @kept(ticket) is not some(:open(_)) or @unsaved.has(ticket)

  if @requests.get(ticket)?.caller is some(:operator(_)) { @unsaved.push(ticket) }
}

pub fn Desk.mark_saved(edit self) { @unsaved.clear() }

pub fn Desk.kept_tickets(self) -> List<Ticket> {
  @requests.keys_where((_, request) => request.caller is :operator(_)) + @endings.keys()
}

pub fn Desk.row(self, ticket: Ticket) -> Row {
  if @kept(ticket) is some(kept) { :kept(kept) } else { :not_kept(ticket) }
}

// ## Samples

// The first request in line that may go to this analyzer. One that was last recalled from it may go
// back only if no other is in service.
pub fn Desk.next_request(self, roster: Roster) -> Request? {
  claim if result is some(request) {
    @is_first_for(request, roster.analyzer_name, roster.others_in_service.is_empty())
  }

  claim every ticket: Ticket {
    if @is_waiting_for(ticket, roster.analyzer_name, roster.others_in_service.is_empty()) {
      result is not none
    }
  }

  analyzer_name = roster.analyzer_name
  is_alone = roster.is_alone()
  tickets = @requests.keys_where(
    (_, request) => request.holder is none and (is_alone or request.recalled_from != analyzer_name)
  )
  prove every ticket in tickets { @is_waiting_for(ticket, analyzer_name, is_alone) }
  prove every ticket: Ticket {
    if @is_waiting_for(ticket, analyzer_name, is_alone) { tickets.has(ticket) }
  }

  @requests.at(try tickets.min_by(ticket => @requests.at(ticket).rank_at(analyzer_name)))
}

pub fn Desk.hand_out(edit self, ticket: Ticket, analyzer_name: Word) {
  proved require @is_in_line(ticket)
  claim is_handed_out(old self, self, ticket, analyzer_name)

  @mark_unsaved(ticket)
  edit request = @requests.at_to_edit(ticket)
  request.holder = analyzer_name
  request.tries += 1

  // If this try goes wrong too, the samples that are waiting now go first.
  if request.is_suspect() {
    @last_place += 1
    request.place = @last_place
  }
}

// Makes each answer final, or recalls it as `unable`. Returns whether any sample went back in line.
// This and `take_back` pass over a sample that has been given up.
pub fn Desk.settle_batch(edit self, edit tx: Tx, batch: [CheckedAnswer], roster: Roster) -> Bool {
  proved require every checked in batch { @was_ordered(checked.answer.sample) }
  proved require batch.all_distinct(checked => checked.answer.sample.ticket)
  claim are_settled(old self, self, batch, roster)
  claim result == any checked in batch { gets_unable_recall(old self, checked, roster) }

  // It follows that these are the only endings, and that none of them should have been a recall.
  claim every caller: CallerId {
    every notice in @notices_for(caller) {
      (old self).notices_for(caller).has(notice)
        or notice is :recalled(_, _, _)
        or (notice is :final(checked, name)
          and name == roster.analyzer_name
          and batch.has(checked)
          and (old self).request(checked.answer.sample.ticket) is not none
          and not gets_unable_recall(old self, checked, roster))
    }
  }

  var has_recalled = false
  for done, checked in batch {
    invariant are_settled(old self, self, batch[..done], roster)
    invariant has_recalled
      == any earlier in batch[..done] { gets_unable_recall(old self, earlier, roster) }
    invariant keeps_requests(old self, self) and marks_changes(old self, self)
    invariant @last_ticket == old @last_ticket

    spec ticket = checked.answer.sample.ticket
    prove every earlier in batch[..done] { earlier.answer.sample.ticket != ticket }
    prove @request(ticket) == (old self).request(ticket)
    prove batch[..done + 1] == batch[..done] + [checked]
    prove gets_unable_recall(self, checked, roster) == gets_unable_recall(old self, checked, roster)
    if @settle(edit tx, checked, roster) { has_recalled = true }
    prove @request(ticket)
      == if gets_unable_recall(old self, checked, roster) {
        back_in_line((old self).request(ticket), roster.analyzer_name, :recalled(:unable))
      } else {
        none
      }
  }

  has_recalled
}

// Takes back all of an analyzer's samples, which are in the order that it was given them, and
// counts a try against the last. So it isn't for a recall as `unable`, which doesn't count.
pub fn Desk.take_back(edit self, edit tx: Tx, samples: [Sample], roster: Roster, setback: Setback) {
  proved require every sample in samples { @was_ordered(sample) }
  proved require setback != :recalled(:unable)
  claim are_back(old self, self, samples, roster, setback, counted: samples.last())

  for done, sample in samples {
    invariant are_back(old self, self, samples[..done], roster, setback, counted: none)
    invariant keeps_requests(old self, self) and marks_changes(old self, self)
    invariant @last_ticket == old @last_ticket

    @put_back(edit tx, sample, roster.analyzer_name, setback)
  }

  if samples.last() is some(last) { @count_try(edit tx, last, roster) }
}

// Returns whether the sample went back in line.
fn Desk.settle(edit self, edit tx: Tx, checked: CheckedAnswer, roster: Roster) -> Bool {
  proved require @was_ordered(checked.answer.sample)
  claim are_settled(old self, self, [checked], roster)
  claim result == gets_unable_recall(old self, checked, roster)

  sample = checked.answer.sample
  request = @requests.get(sample.ticket) else return false
  if not request.needs_another_try(checked.answer.outcome, roster) {
    @end_request(edit tx, sample.ticket, :final(checked, roster.analyzer_name))
    return false
  }

  @put_back(edit tx, sample, roster.analyzer_name, :recalled(:unable))
  tx.log_after_commit(
    "recalled {sample.ticket} {sample.label}: {roster.analyzer_name} was unable to measure it"
  )
  true
}

fn Desk.end_request(edit self, edit tx: Tx, ticket: Ticket, take ending: Notice) {
  proved require ending.ends(ticket) and @was_ordered(ending.sample())
  claim every other: Ticket {
    @request(other) == if other == ticket { none } else { (old self).request(other) }
  }

  claim every caller: CallerId {
    is_theirs = (old self).request(ticket)?.caller == caller
    @notices_for(caller) == (old self).notices_for(caller) + if is_theirs { [ending] } else { [] }
  }

  // An operator's ending is kept in the very words of its notice.
  claim if (old self).request(ticket)?.caller is some(:operator(_)) {
    @endings.get(ticket)?.line == protocol.format_notice(ending, @reference.value)
  }

  @mark_unsaved(ticket)
  caller = @requests.get(ticket)?.caller else return
  @requests.remove(ticket)
  edit row = @callers.at_to_edit(caller)
  match caller {
    :guest(_) => row.places_taken -= 1
    :operator(_) => {
      line = protocol.format_notice(ending, @reference.value)
      @signed_in_requests.remove(ticket)
      @endings.put(ticket, Ending { sample: ending.sample(), caller, line })
    }
  }

  row.tell(ending)
  prove every other: Ticket {
    other == ticket
      or (@requests.get(other) == (old @requests).get(other)
        and @endings.get(other) == (old @endings).get(other))
  }

  tx.wake_all(news_for(caller))
}

fn Desk.put_back(edit self, edit tx: Tx, sample: Sample, analyzer_name: Word, setback: Setback) {
  proved require @was_ordered(sample)
  proved require setback != :recalled(:unable)
    or @request(sample.ticket)?.was_recalled_as_unable != true
  claim every ticket: Ticket {
    was = (old self).request(ticket)
    @request(ticket)
      == if ticket == sample.ticket { back_in_line(was, analyzer_name, setback) } else { was }
  }

  claim every caller: CallerId {
    is_theirs = (old self).request(sample.ticket)?.caller == caller
    @notices_for(caller)
      == (old self).notices_for(caller)
        + if is_theirs and setback is :recalled(reason) {
          [Notice.recalled(sample, analyzer_name, reason)]
        } else {
          []
        }
  }

  @mark_unsaved(sample.ticket)
  edit request = @requests.get_to_edit(sample.ticket) else return
  request.holder = none
  :recalled(reason) = setback else return
  request.recalled_from = analyzer_name
  if reason is :unable { request.was_recalled_as_unable = true }
  @callers.at_to_edit(request.caller).tell(:recalled(sample, analyzer_name, reason))
  tx.wake_all(news_for(request.caller))
  prove every other: Ticket {
    other == sample.ticket or @requests.get(other) == (old @requests).get(other)
  }
}

fn Desk.count_try(edit self, edit tx: Tx, sample: Sample, roster: Roster) {
  proved require @was_ordered(sample)

  // The list of samples is empty, so it makes no difference which setback this names.
  claim are_back(old self, self, [], roster, :disconnected, counted: sample)

  @mark_unsaved(sample.ticket)
  edit request = @requests.get_to_edit(sample.ticket) else return
  request.tries_against += 1
  request.counted_on.push_unique(roster.analyzer_name)
  prove request.is_hopeless(roster)
    == ((old self).request(sample.ticket) is some(was) and is_counted(was, none, roster))
  if not request.is_hopeless(roster) { return }

  @end_request(edit tx, sample.ticket, :abandoned(sample))
  tx.log_after_commit("abandoned {sample.ticket} {sample.label}")
}
