// The operators' side of the lab: their requests, and what they're told about them.
import shared_state { Table, Tx, Visitor }
import tasks
import ./analyzer { CheckedAnswer }
import ./notice { Notice, Setback }
import ./protocol
import ./reference { Reference }
import ./request { CallerId, Ending, Kept, Request, Roster }
import ./sample { Sample, Ticket, Word }
import ./saved { Row, Saved }

pub const max_open_requests = 10_000
pub const places_per_caller = 1000

const any_news = tasks.Notify.new()

// One connection of a caller.
pub type Call { pub readonly caller: CallerId, pub readonly id: Int }

type Caller {
  call_id: Int? = none,  // An operator has none while they're away.
  places_taken: Int = 0,
  outbox: List<Notice> = [],
  taken: ProofOnly<List<Notice>> = proof_only([]),  // The notices that were sent or missed.
}

// An operator who's away misses the notice, and finds any ending in their next list.
fn Caller.tell(edit self, take notice: Notice) {
  claim @notices() == (old self).notices() + [notice] and @call_id == old @call_id
  claim every ticket: Ticket {
    ending_count(@notices(), ticket)
      == ending_count((old self).notices(), ticket) + Int(notice.ends(ticket))
  }

  claim if @call_id is none {
    @outbox == []
  } else {
    @taken == old @taken and @outbox == old @outbox + [notice]
  }

  @outbox.push(notice)
  if @call_id is none { _ = @empty_outbox() }
}

fn Caller.empty_outbox(edit self) -> List<Notice> {
  @taken = proof_only(@taken + @outbox)
  replace(edit @outbox, [])
}

pub type Desk {
  pub readonly reference: Frozen<Reference>,
  callers: Table<CallerId, Caller> = Table(),
  requests: Table<Ticket, Request> = Table(),
  signed_in_requests: Table<Ticket, ()> = Table(),  // Those of `requests` that are operators'.
  endings: Table<Ticket, Ending> = Table(),
  last_call_id: Int = 0,
  pub readonly last_ticket: Ticket = 0,
  last_place: Int = 0,

  // The tickets that have been given since the last save, or whose kept requests have changed.
  pub readonly unsaved: List<Ticket> = [],

  // Every request that was accepted in this run, or was open when it began.
  pub readonly orders: ProofOnly<SpecMap<Ticket, Order>> = proof_only(SpecMap<Ticket, Order>()),
}
  // Until a caller gives it up, each of their requests is either open, or has ended in exactly one
  // final answer or abandonment.
  claim every ticket: Ticket {
    if @orders.get(ticket) is some(order) and @callers.get(order.caller) is some(row) {
      count = ending_count(row.notices(), ticket)
      is_dropped = order.caller is :operator(_) and not @is_kept(ticket)
      count <= 1 and (is_dropped or count == if @requests.has(ticket) { 0 } else { 1 })
    }
  }

  // After that, they hear no more of it.
  claim every caller: CallerId {
    if @callers.get(caller) is some(row) { is_quiet_after_endings(row.notices()) }
  }

  // Nothing is ever on its way to an operator about a request that they've dropped.
  claim every name: Word {
    if @callers.get(:operator(name)) is some(row) {
      every notice in row.outbox { @is_kept(notice.sample().ticket) }
    }
  }

  // Nobody is told about a sample that isn't theirs.
  claim every caller: CallerId {
    if @callers.get(caller) is some(row) {
      every notice in row.notices() { @was_ordered_by(caller, notice.sample()) }
    }
  }

  // A request remembers the analyzer that it was last recalled from, in this run or an earlier one.
  claim every ticket: Ticket {
    if @requests.get(ticket) is some(request) and @callers.get(request.caller) is some(row) {
      request.recalled_from
        == (last_recalled_from(row.notices(), ticket) else @orders.get(ticket)?.recalled_from)
    }
  }

  // A request is recalled as `unable` once at most, in this run or an earlier one, and remembers
  // it.
  claim every ticket: Ticket {
    if @orders.get(ticket) is some(order) and @callers.get(order.caller) is some(row) {
      count = unable_recall_count(row.notices(), ticket) + Int(order.was_recalled_as_unable)
      count <= 1
        and if @requests.get(ticket) is some(request) {
          count == Int(request.was_recalled_as_unable)
        }
    }
  }

  // An open request is just what its caller asked for.
  claim every ticket: Ticket {
    if @requests.get(ticket) is some(request) {
      request.sample.ticket == ticket
        and @was_ordered_by(request.caller, request.sample)
        and @callers.has(request.caller)
    }
  }

  // `signed_in_requests` has just the open requests of operators who have signed in.
  claim every ticket: Ticket {
    @signed_in_requests.has(ticket) == (@requests.get(ticket)?.caller is some(:operator(_)))
  }

  // A request that has an ending is an operator's, and isn't open.
  claim every ticket: Ticket {
    if @endings.get(ticket) is some(ending) {
      ending.sample.ticket == ticket
        and ticket <= @last_ticket
        and not @requests.has(ticket)
        and ending.caller is :operator(_)
        and @callers.has(ending.caller)
        and if @orders.get(ticket) is some(order) { order.caller == ending.caller }
    }
  }

  // A new place is behind all the others.
  claim every ticket: Ticket {
    if @requests.get(ticket) is some(request) { request.place <= @last_place }
  }

  // No id is used twice.
  claim every caller: CallerId {
    if @callers.get(caller) is some(row) {
      if row.call_id is some(id) { id <= @last_call_id }
        and if caller is :guest(id) { row.call_id == id }
    }
  }
  claim every ticket: Ticket {
    if @orders.get(ticket) is some(order) {
      ticket <= @last_ticket and match order.caller {
        :guest(id) => id <= @last_call_id
        :operator(_) => @callers.has(order.caller)
      }
    }
  }

  // Only a drop takes away what's kept, and no change to it can miss the next save.
  claim every method except [drop, restore] { keeps_requests(old self, self) }
  claim every method except [mark_saved, restore] { marks_changes(old self, self) }
  claim every method except [submit] { @last_ticket == old @last_ticket }

  // The history changes only along with what it records.
  claim every method except [submit, restore] { identical(@orders, old @orders) }
  claim every method except [sign_in, take_notices, hang_up] { keeps_callers(old self, self) }

pub fn Desk.new(reference: Reference, saved: Saved) -> Desk {
  claim result.reference.value == reference and result.is_restored_from(saved)

  var desk = Desk { reference: Frozen.of(reference), last_ticket: saved.last_ticket }
  for _, kept in saved.kept {
    invariant desk.last_ticket == saved.last_ticket and desk.reference.value == reference
    invariant every ticket: Ticket {
      desk.kept(ticket) == (if _rest.has(ticket) { none } else { saved.kept.get(ticket) })
        and if desk.request(ticket) is some(request) { desk.kept(ticket) == :open(request) }
    }

    invariant every ticket: Ticket {
      if _rest.has(ticket) { not desk.orders.has(ticket) }
    }

    invariant every caller: CallerId { desk.notices_for(caller) == [] }

    desk.restore(kept)
  }

  desk
}

fn Desk.restore(edit self, kept: Kept) {
  proved require kept.is_valid() and kept.sample().ticket <= @last_ticket
  proved require not @orders.has(kept.sample().ticket) and not @endings.has(kept.sample().ticket)
  proved require every caller: CallerId { @notices_for(caller) == [] }

  sample = kept.sample()
  @callers.get_or_insert(kept.caller(), Caller {}).places_taken += 1
  match kept {
    :open(request) => {
      order = Order {
        sample,
        caller: request.caller,
        recalled_from: request.recalled_from,
        was_recalled_as_unable: request.was_recalled_as_unable,
      }

      @orders = proof_only(@orders.with_entry(sample.ticket, order))
      @requests.put(sample.ticket, request)
      @signed_in_requests.put(sample.ticket, ())
      @last_place = max(@last_place, request.place)
    }
    :ended(ending) => @endings.put(sample.ticket, ending)
  }
}

pub fn Desk.visit_tables(edit self, edit visitor: Visitor) {
  @callers.visit(edit visitor)
  @requests.visit(edit visitor)
  @signed_in_requests.visit(edit visitor)
  @endings.visit(edit visitor)
}

// ## Callers

pub fn Desk.add_guest(edit self) -> Call {
  claim adds_guest(old self, self, result)

  @last_call_id += 1
  @callers.put(:guest(@last_call_id), Caller { call_id: @last_call_id })
  Call { caller: :guest(@last_call_id), id: @last_call_id }
}

// A new connection takes over from an older one, which may have died without a word.
pub fn Desk.sign_in(edit self, edit tx: Tx, name: Word) -> Call {
  claim signs_in(old self, self, name, result)

  caller = CallerId.operator(name)
  @last_call_id += 1
  edit row = @callers.get_or_insert(caller, Caller {})
  row.call_id = @last_call_id
  _ = row.empty_outbox()
  tx.wake_all(news_for(caller))
  Call { caller, id: @last_call_id }
}

pub fn Desk.is_current(self, call: Call) -> Bool { @callers.get(call.caller)?.call_id == call.id }

// A guest gives up their requests, and an operator's carry on.
pub fn Desk.hang_up(edit self, call: Call) {
  claim hangs_up(old self, self, call)

  if not @is_current(call) { return }
  match call.caller {
    :guest(_) => {
      @callers.remove(call.caller)
      remove_requests(edit @requests, call.caller)
    }
    :operator(_) => {
      edit row = @callers.at_to_edit(call.caller)
      row.call_id = none
      _ = row.empty_outbox()
    }
  }
}

fn remove_requests(edit requests: Table<Ticket, Request>, caller: CallerId) {
  claim every ticket: Ticket {
    requests.get(ticket)
      == if (old requests).get(ticket)?.caller == caller {
        none
      } else {
        (old requests).get(ticket)
      }
  }

  // A proof can't follow `Table.retain`.
  tickets = requests.keys_where((_, request) => request.caller == caller)
  prove every each in tickets { requests.get(each)?.caller == caller }
  prove every each: Ticket {
    if requests.get(each)?.caller == caller { tickets.has(each) }
  }

  for done, ticket in tickets {
    invariant every each: Ticket {
      requests.get(each) == if tickets[..done].has(each) { none } else { (old requests).get(each) }
    }

    requests.remove(ticket)
  }
}

// Returns none if the caller or the lab has no place left. Anyone can be a guest, so guests'
// requests take no place from an operator.
pub fn Desk.submit(edit self, caller: CallerId, label: Word, is_urgent: Bool) -> Ticket? {
  claim takes_order(old self, self, caller, label, is_urgent, result)

  open = if caller is :operator(_) { @signed_in_requests.size() } else { @requests.size() }
  if open >= max_open_requests { return none }
  if @callers.at(caller).places_taken >= places_per_caller { return none }

  @callers.at_to_edit(caller).places_taken += 1
  @last_ticket += 1
  @unsaved.push(@last_ticket)
  @last_place += 1
  asked = Sample { ticket: @last_ticket, label, is_urgent }
  @orders = proof_only(@orders.with_entry(@last_ticket, Order { sample: asked, caller }))
  @requests.put(@last_ticket, Request { sample: asked, caller, place: @last_place })
  if caller is :operator(_) { @signed_in_requests.put(@last_ticket, ()) }
  @last_ticket
}

// A caller's session waits on this, for a notice or to be replaced.
pub fn news_for(caller: CallerId) -> tasks.Notify {
  match caller {
    :guest(id) => any_news.derive(id)
    :operator(name) => any_news.derive_from_text(name)
  }
}

pub fn Desk.has_notices(self, caller: CallerId) -> Bool {
  not @callers.at(caller).outbox.is_empty()
}

pub fn Desk.take_notices(edit self, caller: CallerId) -> List<Notice> {
  claim changes_no_other_caller(old self, self, caller)
  claim takes_all_notices(old self, self, caller, result)
  claim not @has_notices(caller)
  claim @callers.get(caller)?.call_id == (old @callers).get(caller)?.call_id

  @callers.at_to_edit(caller).empty_outbox()
}

// ## Kept requests

pub fn Desk.kept(self, ticket: Ticket) -> Kept? {
  claim if @endings.get(ticket) is some(ending) { result == :ended(ending) }
  claim if @requests.get(ticket) is some(request) and request.caller is :operator(_) {
    result is some(:open(kept)) and Request { ..kept, holder: request.holder } == request
  }

  if @endings.get(ticket) is some(ending) { return :ended(ending) }
  request = try @requests.get(ticket)
  if request.caller is :guest(_) { none } else { :open(Request { ..request, holder: none }) }
}

// Returns none if the ticket isn't kept for this caller.
pub fn Desk.drop(edit self, caller: CallerId, ticket: Ticket) -> Sample? {
  proved require not @has_notices(caller)
  claim drops(old self, self, caller, ticket, result)

  kept = try @kept(ticket)
  if kept.caller() != caller { return none }

  @requests.remove(ticket)
  @signed_in_requests.remove(ticket)
  @endings.remove(ticket)
  @unsaved.push(ticket)
  @callers.at_to_edit(caller).places_taken -= 1
  kept.sample()
}

pub fn Desk.kept_for(self, name: Word) -> List<Kept> {
  claim @lists_kept(:operator(name), result)

  caller = CallerId.operator(name)
  open = @requests.keys_where((_, request) => request.caller == caller)
  ended = @endings.keys_where((_, ending) => ending.caller == caller)
  prove every ticket in open { @requests.get(ticket)?.caller == caller }
  prove every ticket in ended { @endings.get(ticket)?.caller == caller }
  prove every ticket: Ticket {
    if @requests.get(ticket)?.caller == caller { open.has(ticket) }
  }

  prove every ticket: Ticket {
    if @endings.get(ticket)?.caller == caller { ended.has(ticket) }
  }

  tickets = (open + ended).sorted()
  prove every ticket: Ticket { tickets.has(ticket) == (@kept(ticket)?.caller() == caller) }

  tickets.map(ticket => @kept(ticket) else panic("all of an operator's requests are kept"))
}

// ## Saving

// Call this before changing an open request. A guest's isn't saved.
fn Desk.mark_unsaved(edit self, ticket: Ticket) {
  claim identical(self, Desk { ..old self, unsaved: @unsaved })
  claim @kept(ticket) is not some(:open(_)) or @unsaved.has(ticket)

  if @requests.get(ticket)?.caller is some(:operator(_)) { @unsaved.push(ticket) }
}

pub fn Desk.mark_saved(edit self) { @unsaved.clear() }

pub fn Desk.kept_tickets(self) -> List<Ticket> {
  @requests.keys_where((_, request) => request.caller is :operator(_)) + @endings.keys()
}

pub fn Desk.row(self, ticket: Ticket) -> Row {
  if @kept(ticket) is some(kept) { :kept(kept) } else { :not_kept(ticket) }
}

// ## Samples

// The first request in line that may go to this analyzer. One that was last recalled from it may go
// back only if no other is in service.
pub fn Desk.next_request(self, roster: Roster) -> Request? {
  claim if result is some(request) {
    @is_first_for(request, roster.analyzer_name, roster.others_in_service.is_empty())
  }

  claim every ticket: Ticket {
    if @is_waiting_for(ticket, roster.analyzer_name, roster.others_in_service.is_empty()) {
      result is not none
    }
  }

  analyzer_name = roster.analyzer_name
  is_alone = roster.is_alone()
  tickets = @requests.keys_where(
    (_, request) => request.holder is none and (is_alone or request.recalled_from != analyzer_name)
  )
  prove every ticket in tickets { @is_waiting_for(ticket, analyzer_name, is_alone) }
  prove every ticket: Ticket {
    if @is_waiting_for(ticket, analyzer_name, is_alone) { tickets.has(ticket) }
  }

  @requests.at(try tickets.min_by(ticket => @requests.at(ticket).rank_at(analyzer_name)))
}

pub fn Desk.hand_out(edit self, ticket: Ticket, analyzer_name: Word) {
  proved require @is_in_line(ticket)
  claim is_handed_out(old self, self, ticket, analyzer_name)

  @mark_unsaved(ticket)
  edit request = @requests.at_to_edit(ticket)
  request.holder = analyzer_name
  request.tries += 1

  // If this try goes wrong too, the samples that are waiting now go first.
  if request.is_suspect() {
    @last_place += 1
    request.place = @last_place
  }
}

// Makes each answer final, or recalls it as `unable`. Returns whether any sample went back in line.
// This and `take_back` pass over a sample that has been given up.
pub fn Desk.settle_batch(edit self, edit tx: Tx, batch: [CheckedAnswer], roster: Roster) -> Bool {
  proved require every checked in batch { @was_ordered(checked.answer.sample) }
  proved require batch.all_distinct(checked => checked.answer.sample.ticket)
  claim are_settled(old self, self, batch, roster)
  claim result == any checked in batch { gets_unable_recall(old self, checked, roster) }

  // It follows that these are the only endings, and that none of them should have been a recall.
  claim every caller: CallerId {
    every notice in @notices_for(caller) {
      (old self).notices_for(caller).has(notice)
        or notice is :recalled(_, _, _)
        or (notice is :final(checked, name)
          and name == roster.analyzer_name
          and batch.has(checked)
          and (old self).request(checked.answer.sample.ticket) is not none
          and not gets_unable_recall(old self, checked, roster))
    }
  }

  var has_recalled = false
  for done, checked in batch {
    invariant are_settled(old self, self, batch[..done], roster)
    invariant has_recalled
      == any earlier in batch[..done] { gets_unable_recall(old self, earlier, roster) }
    invariant keeps_requests(old self, self) and marks_changes(old self, self)
    invariant @last_ticket == old @last_ticket

    spec ticket = checked.answer.sample.ticket
    prove every earlier in batch[..done] { earlier.answer.sample.ticket != ticket }
    prove @request(ticket) == (old self).request(ticket)
    prove batch[..done + 1] == batch[..done] + [checked]
    prove gets_unable_recall(self, checked, roster) == gets_unable_recall(old self, checked, roster)
    if @settle(edit tx, checked, roster) { has_recalled = true }
    prove @request(ticket)
      == if gets_unable_recall(old self, checked, roster) {
        back_in_line((old self).request(ticket), roster.analyzer_name, :recalled(:unable))
      } else {
        none
      }
  }

  has_recalled
}

// Takes back all of an analyzer's samples, which are in the order that it was given them, and
// counts a try against the last. So it isn't for a recall as `unable`, which doesn't count.
pub fn Desk.take_back(edit self, edit tx: Tx, samples: [Sample], roster: Roster, setback: Setback) {
  proved require every sample in samples { @was_ordered(sample) }
  proved require setback != :recalled(:unable)
  claim are_back(old self, self, samples, roster, setback, counted: samples.last())

  for done, sample in samples {
    invariant are_back(old self, self, samples[..done], roster, setback, counted: none)
    invariant keeps_requests(old self, self) and marks_changes(old self, self)
    invariant @last_ticket == old @last_ticket

    @put_back(edit tx, sample, roster.analyzer_name, setback)
  }

  if samples.last() is some(last) { @count_try(edit tx, last, roster) }
}

// Returns whether the sample went back in line.
fn Desk.settle(edit self, edit tx: Tx, checked: CheckedAnswer, roster: Roster) -> Bool {
  proved require @was_ordered(checked.answer.sample)
  claim are_settled(old self, self, [checked], roster)
  claim result == gets_unable_recall(old self, checked, roster)

  sample = checked.answer.sample
  request = @requests.get(sample.ticket) else return false
  if not request.needs_another_try(checked.answer.outcome, roster) {
    @end_request(edit tx, sample.ticket, :final(checked, roster.analyzer_name))
    return false
  }

  @put_back(edit tx, sample, roster.analyzer_name, :recalled(:unable))
  tx.log_after_commit(
    "recalled {sample.ticket} {sample.label}: {roster.analyzer_name} was unable to measure it"
  )
  true
}

fn Desk.end_request(edit self, edit tx: Tx, ticket: Ticket, take ending: Notice) {
  proved require ending.ends(ticket) and @was_ordered(ending.sample())
  claim every other: Ticket {
    @request(other) == if other == ticket { none } else { (old self).request(other) }
  }

  claim every caller: CallerId {
    is_theirs = (old self).request(ticket)?.caller == caller
    @notices_for(caller) == (old self).notices_for(caller) + if is_theirs { [ending] } else { [] }
  }

  // An operator's ending is kept in the very words of its notice.
  claim if (old self).request(ticket)?.caller is some(:operator(_)) {
    @endings.get(ticket)?.line == protocol.format_notice(ending, @reference.value)
  }

  @mark_unsaved(ticket)
  caller = @requests.get(ticket)?.caller else return
  @requests.remove(ticket)
  edit row = @callers.at_to_edit(caller)
  match caller {
    :guest(_) => row.places_taken -= 1
    :operator(_) => {
      line = protocol.format_notice(ending, @reference.value)
      @signed_in_requests.remove(ticket)
      @endings.put(ticket, Ending { sample: ending.sample(), caller, line })
    }
  }

  row.tell(ending)
  prove every other: Ticket {
    other == ticket
      or (@requests.get(other) == (old @requests).get(other)
        and @endings.get(other) == (old @endings).get(other))
  }

  tx.wake_all(news_for(caller))
}

fn Desk.put_back(edit self, edit tx: Tx, sample: Sample, analyzer_name: Word, setback: Setback) {
  proved require @was_ordered(sample)
  proved require setback != :recalled(:unable)
    or @request(sample.ticket)?.was_recalled_as_unable != true
  claim every ticket: Ticket {
    was = (old self).request(ticket)
    @request(ticket)
      == if ticket == sample.ticket { back_in_line(was, analyzer_name, setback) } else { was }
  }

  claim every caller: CallerId {
    is_theirs = (old self).request(sample.ticket)?.caller == caller
    @notices_for(caller)
      == (old self).notices_for(caller)
        + if is_theirs and setback is :recalled(reason) {
          [Notice.recalled(sample, analyzer_name, reason)]
        } else {
          []
        }
  }

  @mark_unsaved(sample.ticket)
  edit request = @requests.get_to_edit(sample.ticket) else return
  request.holder = none
  :recalled(reason) = setback else return
  request.recalled_from = analyzer_name
  if reason is :unable { request.was_recalled_as_unable = true }
  @callers.at_to_edit(request.caller).tell(:recalled(sample, analyzer_name, reason))
  tx.wake_all(news_for(request.caller))
  prove every other: Ticket {
    other == sample.ticket or @requests.get(other) == (old @requests).get(other)
  }
}

fn Desk.count_try(edit self, edit tx: Tx, sample: Sample, roster: Roster) {
  proved require @was_ordered(sample)

  // The list of samples is empty, so it makes no difference which setback this names.
  claim are_back(old self, self, [], roster, :disconnected, counted: sample)

  @mark_unsaved(sample.ticket)
  edit request = @requests.get_to_edit(sample.ticket) else return
  request.tries_against += 1
  request.counted_on.push_unique(roster.analyzer_name)
  prove request.is_hopeless(roster)
    == ((old self).request(sample.ticket) is some(was) and is_counted(was, none, roster))
  if not request.is_hopeless(roster) { return }

  @end_request(edit tx, sample.ticket, :abandoned(sample))
  tx.log_after_commit("abandoned {sample.ticket} {sample.label}")
}

// ## What becomes of some samples' requests, while all the others stay as they were

// It keeps its place in line through its first try, and goes to the back at each later one.
pub spec fn is_handed_out(before: Desk, after: Desk, ticket: Ticket, analyzer_name: Word) -> Bool {
  before.request(ticket) is some(was)
    and after.request(ticket) is some(now)
    and now == Request { ..was, holder: analyzer_name, tries: was.tries + 1, place: now.place }
    and (if was.tries < 1 { now.place == was.place } else { after.is_last(now) })
    and every other: Ticket {
      other == ticket or after.request(other) == before.request(other)
    }
}

// Each goes back in line, and its caller is told if it was recalled. Then a try counts against the
// `counted` one, and its caller is told if that ends it. Nobody is told anything else.
pub spec fn are_back(
  before: Desk,
  after: Desk,
  samples: [Sample],
  roster: Roster,
  setback: Setback,
  counted: Sample?,
) -> Bool {
  has_requests = every ticket: Ticket {
    if before.request(ticket) is some(was) {
      recalled_from = if setback is :disconnected {
        was.recalled_from
      } else {
        some(roster.analyzer_name)
      }

      back = if has_ticket(samples, ticket) {
        Request { ..was, holder: none, recalled_from }
      } else {
        was
      }

      if counted?.ticket == ticket {
        is_counted(back, after.request(ticket), roster)
      } else {
        after.request(ticket) == back
      }
    } else {
      after.request(ticket) is none
    }
  }

  has_requests and every caller: CallerId {
    recalls = if setback is :recalled(reason) {
      samples
        .filter(sample => before.request(sample.ticket)?.caller == caller)
        .map(sample => Notice.recalled(sample, roster.analyzer_name, reason))
    } else {
      []
    }

    ending = if counted is some(sample)
        and before.request(sample.ticket)?.caller == caller
        and after.request(sample.ticket) is none {
      [Notice.abandoned(sample)]
    } else {
      []
    }

    after.notices_for(caller) == before.notices_for(caller) + recalls + ending
  }
}

// One more try counts against the request. It ends just if that's the third or later, and one has
// counted on every analyzer in service.
spec fn is_counted(was: Request, after: Request?, roster: Roster) -> Bool {
  gives_up = was.tries_against + 1 >= 3 and every other in roster.others_in_service {
    other == roster.analyzer_name or was.counted_on.has(other)
  }

  now = after else return gives_up
  not gives_up
    and now == Request { ..was, tries_against: now.tries_against, counted_on: now.counted_on }
    and now.tries_against == was.tries_against + 1
    and every name: Word {
      now.counted_on.has(name) == (name == roster.analyzer_name or was.counted_on.has(name))
    }
}

// Each is closed, or else goes back in line with nothing counted against it. Its caller is told
// which, in the batch's order, and nobody is told anything else.
pub spec fn are_settled(before: Desk, after: Desk, batch: [CheckedAnswer], roster: Roster) -> Bool {
  has_requests = every ticket: Ticket {
    if every checked in batch { checked.answer.sample.ticket != ticket } {
      after.request(ticket) == before.request(ticket)
    } else if any checked in batch {
      checked.answer.sample.ticket == ticket and gets_unable_recall(before, checked, roster)
    } {
      after.request(ticket)
        == back_in_line(before.request(ticket), roster.analyzer_name, :recalled(:unable))
    } else {
      after.request(ticket) is none
    }
  }

  has_requests and every caller: CallerId {
    told = batch
      .filter(checked => before.request(checked.answer.sample.ticket)?.caller == caller)
      .map(checked => if gets_unable_recall(before, checked, roster) {
        Notice.recalled(checked.answer.sample, roster.analyzer_name, :unable)
      } else {
        Notice.final(checked, roster.analyzer_name)
      })

    after.notices_for(caller) == before.notices_for(caller) + told
  }
}

// Whether the answer is `unable`, another analyzer is in service, and it's the first such time.
spec fn gets_unable_recall(desk: Desk, checked: CheckedAnswer, roster: Roster) -> Bool {
  checked.answer.outcome is :unable
    and not roster.others_in_service.is_empty()
    and desk.request(checked.answer.sample.ticket)?.was_recalled_as_unable == false
}

spec fn back_in_line(request: Request?, analyzer_name: Word, setback: Setback) -> Request? {
  was = try request
  Request {
    ..was,
    holder: none,
    recalled_from: if setback is :disconnected { was.recalled_from } else { some(analyzer_name) },
    was_recalled_as_unable: was.was_recalled_as_unable or setback == :recalled(:unable),
  }
}

spec fn has_ticket(samples: [Sample], ticket: Ticket) -> Bool {
  any sample in samples { sample.ticket == ticket }
}

// ## What becomes of callers

pub spec fn adds_guest(before: Desk, after: Desk, call: Call) -> Bool {
  call.caller is :guest(_)
    and after.is_current(call)
    and before.taken_by(call.caller) is none
    and after.taken_by(call.caller) == []
}

// The call is one that was never current before, and it's sent no notice of what came before it.
pub spec fn signs_in(before: Desk, after: Desk, name: Word, call: Call) -> Bool {
  call.caller == :operator(name)
    and after.is_current(call)
    and call.id > before.last_call_id
    and after.taken_by(call.caller) == after.notices_for(call.caller)
    and changes_no_other_caller(before, after, call.caller)
}

// A call that has been replaced changes nothing as it ends.
pub spec fn hangs_up(before: Desk, after: Desk, call: Call) -> Bool {
  if not before.is_current(call) { return identical(after, before) }
  changes_no_other_caller(before, after, call.caller)
    and not after.is_current(call)
    and if call.caller is :guest(_) { after.taken_by(call.caller) is none }
}

// A request is dropped just if it's kept for this caller, and all the others stay as they were.
pub spec fn drops(
  before: Desk,
  after: Desk,
  caller: CallerId,
  ticket: Ticket,
  reply: Sample?,
) -> Bool {
  is_theirs = before.kept(ticket)?.caller() == caller
  sample = reply else return not is_theirs and identical(after, before)
  is_theirs
    and before.kept(ticket)?.sample() == sample
    and after.kept(ticket) is none
    and after.request(ticket) is none
    and every other: Ticket {
      other == ticket
        or (after.kept(other) == before.kept(other)
          and after.request(other) == before.request(other))
    }
}

// Each kept request is still kept for the same operator, and any ending is the same. No ticket that
// was given before, and wasn't kept, is kept now.
pub spec fn keeps_requests(before: Desk, after: Desk) -> Bool {
  every ticket: Ticket {
    if before.kept(ticket) is some(was) {
      after.kept(ticket) is some(now)
        and now.caller() == was.caller()
        and now.sample() == was.sample()
        and if was is :ended(_) { now == was }
    } else {
      ticket > before.last_ticket or after.kept(ticket) is none
    }
  }
}

// A ticket is unsaved if it was before, if it's new, or if what's kept of it has changed.
pub spec fn marks_changes(before: Desk, after: Desk) -> Bool {
  every ticket: Ticket {
    if before.unsaved.has(ticket)
        or before.last_ticket < ticket <= after.last_ticket
        or after.kept(ticket) != before.kept(ticket) {
      after.unsaved.has(ticket)
    }
  }
}

// It has just the requests that were saved, and any that's open is back in line.
pub spec fn Desk.is_restored_from(self, saved: Saved) -> Bool {
  @last_ticket == saved.last_ticket and every ticket: Ticket {
    @kept(ticket) == saved.kept.get(ticket)
      and if @request(ticket) is some(request) { saved.kept.get(ticket) == :open(request) }
  }
}

// The list has all that's kept for this caller, and nothing else.
pub spec fn Desk.lists_kept(self, caller: CallerId, list: [Kept]) -> Bool {
  is_theirs = every item in list {
    item.caller() == caller and @kept(item.sample().ticket) == item
  }

  is_theirs and every ticket: Ticket {
    if @kept(ticket) is some(item) and item.caller() == caller { list.has(item) }
  }
}

// A request is refused only at a quota, and no guest's request counts toward an operator's.
// Otherwise it gets a new ticket, and a place behind all the others.
pub spec fn takes_order(
  before: Desk,
  after: Desk,
  caller: CallerId,
  label: Word,
  is_urgent: Bool,
  reply: Ticket?,
) -> Bool {
  row = before.callers.get(caller)
  counted = match caller {
    :guest(_) => before.requests.size()
    :operator(_) => before.signed_in_requests.size()
  }

  is_full = counted >= 10_000 or (row is some(found) and found.places_taken >= 1000)
  ticket = reply else return is_full and identical(after, before)
  sample = Sample { ticket, label, is_urgent }
  not is_full
    and not before.orders.has(ticket)
    and after.orders == before.orders.with_entry(ticket, Order { sample, caller })
    and after.request(ticket) is some(request)
    and request == Request { sample, caller, place: request.place }
    and after.is_last(request)
}

// The notices are all those that the caller hadn't had yet, in order.
pub spec fn takes_all_notices(
  before: Desk,
  after: Desk,
  caller: CallerId,
  notices: [Notice],
) -> Bool {
  before.taken_by(caller) is some(taken)
    and taken + notices == before.notices_for(caller)
    and after.taken_by(caller) == taken + notices
}

pub spec fn changes_no_other_caller(before: Desk, after: Desk, caller: CallerId) -> Bool {
  every other: CallerId {
    other == caller or identical(after.callers.get(other), before.callers.get(other))
  }
}

// Nobody has been hung up on or replaced, and no notice has left a connected caller's outbox.
pub spec fn keeps_callers(before: Desk, after: Desk) -> Bool {
  every caller: CallerId {
    if before.callers.get(caller)?.call_id is some(id) {
      after.callers.get(caller)?.call_id == id and after.taken_by(caller) == before.taken_by(caller)
    }
  }
}

// ## The history that the claims speak of

// The last two fields are as they were when this run began.
pub data Order {
  sample: Sample,
  caller: CallerId,
  recalled_from: Word? = none,
  was_recalled_as_unable: Bool = false,
}

spec fn Desk.was_ordered_by(self, caller: CallerId, sample: Sample) -> Bool {
  @orders.get(sample.ticket) is some(order) and order.sample == sample and order.caller == caller
}

pub spec fn Desk.was_ordered(self, sample: Sample) -> Bool {
  @orders.get(sample.ticket) is some(order) and order.sample == sample
}

spec fn Desk.is_kept(self, ticket: Ticket) -> Bool { @requests.has(ticket) or @endings.has(ticket) }

pub spec fn Desk.request(self, ticket: Ticket) -> Request? { @requests.get(ticket) }

spec fn Desk.is_in_line(self, ticket: Ticket) -> Bool {
  @requests.get(ticket) is some(request) and request.holder is none
}

// Whether this ticket's sample is in line, and may go to this analyzer.
pub spec fn Desk.is_waiting_for(self, ticket: Ticket, analyzer_name: Word, is_alone: Bool) -> Bool {
  @is_in_line(ticket) and if @requests.get(ticket)?.recalled_from == analyzer_name { is_alone }
}

// Whether this request may go to this analyzer, and no other that may is ahead of it.
pub spec fn Desk.is_first_for(self, first: Request, analyzer_name: Word, is_alone: Bool) -> Bool {
  @request(first.sample.ticket) == first
    and @is_waiting_for(first.sample.ticket, analyzer_name, is_alone)
    and every ticket: Ticket {
      if @is_waiting_for(ticket, analyzer_name, is_alone) and @request(ticket) is some(other) {
        not other.is_ahead_of(first, analyzer_name)
      }
    }
}

// Whether every other request has an earlier place than this one.
spec fn Desk.is_last(self, last: Request) -> Bool {
  every ticket: Ticket {
    if ticket != last.sample.ticket and @request(ticket) is some(other) { other.place < last.place }
  }
}

// What a caller's sessions have taken to send or missed, or none if the desk doesn't know them.
pub spec fn Desk.taken_by(self, caller: CallerId) -> [Notice]? {
  row = try @callers.get(caller)
  row.taken
}

// All that a caller has been told, whether or not it has left the outbox.
pub spec fn Desk.notices_for(self, caller: CallerId) -> [Notice] {
  row = @callers.get(caller) else return []
  row.notices()
}

spec fn Caller.notices(self) -> [Notice] { @taken + @outbox }

spec fn ending_count(notices: [Notice], ticket: Ticket) -> Int {
  notices.count(notice => notice.ends(ticket))
}

spec fn unable_recall_count(notices: [Notice], ticket: Ticket) -> Int {
  notices.count(notice => notice is :recalled(sample, _, :unable) and sample.ticket == ticket)
}

// Whether no notice is about a request that an earlier one has ended.
spec fn is_quiet_after_endings(notices: [Notice]) -> Bool {
  last = notices.last() else return true
  earlier = notices[..notices.size - 1]
  ending_count(earlier, last.sample().ticket) == 0 and is_quiet_after_endings(earlier)
}

spec fn last_recalled_from(notices: [Notice], ticket: Ticket) -> Word? {
  claim result is none or any notice in notices { notice.sample().ticket == ticket }

  last = notices.last() else return none
  if last is :recalled(sample, analyzer_name, _) and sample.ticket == ticket {
    return analyzer_name
  }

  last_recalled_from(notices[..notices.size - 1], ticket)
}
