// The state that all connections share. Nothing here waits.
import shared_state { SharedState, Table, Tx, Visitor }
import tasks
import ./analyzer { Analyzer, BatchSize, Event, Job, Outcome, Record, Verdict }
import ./chart { is_in_control }
import ./desk {
  Call, Desk, adds_guest, are_back, are_settled, changes_no_other_caller, drops, hangs_up,
  is_handed_out, keeps_callers, keeps_requests, marks_changes, signs_in, takes_all_notices,
  takes_order,
}
import ./notice { Notice, Setback }
import ./reference { Component, Reference, differs_only_in_order }
import ./request { CallerId, Kept, Roster }
import ./sample { Sample, Ticket, Word }
import ./saved { Row, Saved }

// Analyzers' sessions wait on this.
pub const work_changed = tasks.Notify.new()

pub shared port Shared = SharedState<Lab>

// One analyzer's connection.
pub type Session { pub readonly name: Word, id: Int }

// The analyzer or operator has dialed in again, so this connection no longer speaks for them.
pub data Replaced {}

// A station outlasts its connections, so that an analyzer can't shed its record by dialing again.
type Station { analyzer: Analyzer, session_id: Int? = none }

pub type Lab {
  batch: BatchSize,
  desk: Desk,
  stations: Table<Word, Station> = Table(),
  last_session_id: Int = 0,
  unsaved: List<Word> = [],  // The analyzers whose records have changed since the last save.

  // Whether this run's reference differs from the saved one, so that it began with no charts.
  pub readonly has_new_reference: Bool,
}
  // ## Rules that users rely on: samples
  // No sample is lost: one that isn't waiting in line is with an analyzer that's connected.
  claim every ticket: Ticket {
    if @desk.request(ticket) is some(request) and request.holder is some(name) {
      @stations.get(name) is some(station)
        and station.session_id is not none
        and station.analyzer.samples().has(request.sample)
    }
  }

  // An analyzer only has samples that were asked for. Unless it has been given up, such a sample
  // is neither in line nor with another analyzer.
  claim every name: Word {
    if @stations.get(name) is some(station) {
      every sample in station.analyzer.samples() {
        @desk.was_ordered(sample)
          and if @desk.request(sample.ticket) is some(request) { request.holder == name }
      }
    }
  }

  // No analyzer has the same sample twice.
  claim every name: Word {
    if @stations.get(name) is some(station) {
      station.analyzer.samples().all_distinct(sample => sample.ticket)
    }
  }

  // A sample goes back to the analyzer that it was last recalled from only when that one is in
  // service, and no other is.
  claim every method {
    every ticket: Ticket {
      if (old @desk).request(ticket) is some(was)
          and was.recalled_from is some(name)
          and was.holder != name
          and @desk.request(ticket)?.holder == name {
        (old self).is_in_service(name) and (old self).is_alone(name)
      }
    }
  }

  // A request stays as urgent as when it was made.
  claim every method {
    every ticket: Ticket {
      if (old @desk).request(ticket) is some(was) and @desk.request(ticket) is some(now) {
        now.sample == was.sample
      }
    }
  }

  // ## Rules that users rely on: endings and notices

  // Nobody loses a request to another's sample: one is abandoned only after a try in which its
  // analyzer had been given nothing else since a passing check.
  claim every method {
    every caller: CallerId {
      every notice in @desk.notices_for(caller) {
        if notice is :abandoned(sample) and not (old @desk).notices_for(caller).has(notice) {
          (old @desk).request(sample.ticket)?.holder is some(name)
            and (old self).analyzer(name)?.samples() == [sample]
        }
      }
    }
  }

  // Only an analyzer's reply, or the end of its connection, changes what has counted against a
  // sample.
  claim every method except [finish_job, connect, disconnect, end_session] {
    every ticket: Ticket {
      if (old @desk).request(ticket) is some(was) and @desk.request(ticket) is some(now) {
        now.tries_against == was.tries_against and now.counted_on == was.counted_on
      }
    }
  }

  // No request ends as `unable` while another analyzer is in service, unless it has already been
  // recalled for that reason.
  claim every method {
    every caller: CallerId {
      every notice in @desk.notices_for(caller) {
        if notice is :final(checked, name)
            and checked.answer.outcome is :unable
            and not (old @desk).notices_for(caller).has(notice) {
          (old self).is_alone(name)
            or (old @desk).request(checked.answer.sample.ticket)?.was_recalled_as_unable == true
        }
      }
    }
  }

  // An operator's request is kept for them until they drop it, and its ending never changes.
  claim every method except [drop] { keeps_requests(old @desk, @desk) }

  // Only an analyzer's reply, or the end of its connection, adds a notice. Only a caller's own
  // sessions take one, hang up or take over.
  claim every method except [finish_job, connect, disconnect, end_session] {
    every caller: CallerId {
      @desk.taken_by(caller) is none or @desk.notices_for(caller) == (old @desk).notices_for(caller)
    }
  }
  claim every method except [sign_in, take_notices, hang_up] { keeps_callers(old @desk, @desk) }

  // ## Rules that users rely on: analyzers

  // Nothing but an analyzer's reply changes its chart or its record of checks.
  claim every method except [finish_job] {
    every name: Word {
      if (old self).analyzer(name) is some(was) {
        @analyzer(name) is some(now)
          and now.chart == was.chart
          and (now.log == was.log or now.log == was.log + [Event.disconnected])
      }
    }
  }

  // An analyzer that's in service is connected.
  claim every name: Word {
    if @stations.get(name) is some(station) and station.analyzer.is_in_service() {
      station.session_id is not none
    }
  }

  // A session that has ended or been replaced is never current again.
  claim every method {
    @last_session_id >= old @last_session_id and every name: Word {
      if @stations.get(name)?.session_id is some(id) {
        (old @stations).get(name)?.session_id == id or old @last_session_id < id <= @last_session_id
      }
    }
  }

  // Every analyzer has the lab's batch size.
  claim every method { @batch == old @batch }
  claim every name: Word {
    if @stations.get(name) is some(station) { station.analyzer.batch == @batch }
  }

  // ## Rules that users rely on: saving

  // Whatever changes in what's kept is marked as unsaved, and stays so until the next save.
  claim every method except [mark_saved] { marks_changes(old @desk, @desk) }
  claim every method except [mark_saved] {
    every name: Word {
      if (old @unsaved).has(name) or @record(name) != (old self).record(name) { @unsaved.has(name) }
    }
  }

  // Tickets never go back.
  claim every method { @desk.last_ticket >= old @desk.last_ticket }

  // ## Steps that only the prover needs

  // Only a try that's over counts, and a sample begins a batch from its third try on. So one that's
  // abandoned was alone in its batch.
  claim every ticket: Ticket {
    if @desk.request(ticket) is some(request) {
      request.tries_against + Int(request.holder is not none) <= request.tries
    }
  }
  claim every name: Word {
    if @stations.get(name) is some(station) {
      every i, sample in station.analyzer.samples() {
        if i > 0 and @desk.request(sample.ticket) is some(request) { request.tries <= 2 }
      }
    }
  }

  // Until a sample has been handed out, nothing keeps it from any analyzer. So `start_job` can't
  // pass over an urgent one that's waiting for its first try.
  claim every ticket: Ticket {
    if @desk.request(ticket) is some(request) {
      request.tries_against >= 0 and (request.tries > 0 or request.recalled_from is none)
    }
  }

  // Only handing a sample out adds to its tries, so no other method can upset the steps above.
  claim every method except [start_job] {
    every ticket: Ticket {
      if (old @desk).request(ticket) is some(was) and @desk.request(ticket) is some(now) {
        now.tries == was.tries
      }
    }
  }

fn Lab.visit_tables(edit self, edit visitor: Visitor) {
  @desk.visit_tables(edit visitor)
  @stations.visit(edit visitor)
}

// Readings of one reference say nothing about another, so with a new one every analyzer is new.
pub fn Lab.new(batch: BatchSize, reference: Reference, saved: Saved = Saved()) -> Lab {
  claim result.batch == batch and result.desk.is_restored_from(saved)
  claim result.has_new_reference
    == (saved.reference is some(was) and not differs_only_in_order(was, reference))
  claim every name: Word {
    if saved.reference is some(was) and differs_only_in_order(was, reference) {
      is_carried_over(saved.records.get(name), was.components, result.analyzer(name), reference)
    } else {
      result.analyzer(name) is none
    }
  }

  // No answer is held, and no check from before the restart can open a batch.
  claim every name: Word {
    if result.analyzer(name) is some(found) { not found.is_in_service() and found.samples() == [] }
  }

  has_new_reference = saved.reference is some(was) and not was.is_same_as(reference)
  stations = if saved.reference is some(was) and not has_new_reference {
    restore_stations(saved.records, was.components, reference, batch)
  } else {
    Table<Word, Station>()
  }

  Lab { batch, desk: Desk(reference, saved), stations, has_new_reference }
}

fn restore_stations(
  records: Map<Word, Record>,
  saved_order: [Component],
  reference: Reference,
  batch: BatchSize,
) -> Table<Word, Station> {
  proved require every _, record in records { record.readings.size == saved_order.size }
  proved require every component in reference.components { saved_order.has(component) }
  claim every name: Word {
    is_carried_over(records.get(name), saved_order, result.get(name)?.analyzer, reference)
      and is_fresh(result.get(name), batch)
  }

  var stations = Table<Word, Station>()
  for name, record in records {
    invariant every each: Word {
      done = if _rest.has(each) { none } else { records.get(each) }
      is_carried_over(done, saved_order, stations.get(each)?.analyzer, reference)
        and is_fresh(stations.get(each), batch)
    }

    reordered = record.reordered(from: saved_order, to: reference.components)
    stations.put(name, Station {
      analyzer: Analyzer.restored(reference.components, batch, reordered),
    })
  }

  stations
}

pub fn Lab.into_shared(take self) -> SharedState<Lab> { shared_state.new(self, Lab.visit_tables) }

// ## Saving

pub fn Lab.has_unsaved_rows(self) -> Bool { not (@desk.unsaved.is_empty() and @unsaved.is_empty()) }

// The rows that bring what was last saved up to date.
pub fn Lab.unsaved_rows(self) -> List<Row> { @rows(@desk.unsaved, @unsaved) }

pub fn Lab.mark_saved(edit self) {
  @desk.mark_saved()
  @unsaved.clear()
}

// The rows that take the place of all that were saved before.
pub fn Lab.all_rows(self) -> List<Row> {
  [Row.reference(@desk.reference.value)] + @rows(@desk.kept_tickets(), @stations.keys())
}

fn Lab.rows(self, tickets: [Ticket], names: [Word]) -> List<Row> {
  [Row.last_ticket(@desk.last_ticket)]
    + tickets.map(ticket => @desk.saved_row(ticket))
    + names.map(name => Row.analyzer(name, @stations.at(name).analyzer.record()))
}

// ## Operators

pub fn Lab.add_guest(edit self) -> Call {
  claim adds_guest(old @desk, @desk, result)

  @desk.add_guest()
}

// Also returns the operator's kept requests, in ticket order.
pub fn Lab.sign_in(edit self, edit tx: Tx, name: Word) -> (Call, List<Kept>) {
  claim signs_in(old @desk, @desk, name, result.0) and @desk.lists_kept(:operator(name), result.1)

  call = @desk.sign_in(edit tx, name)
  (call, @desk.kept_for(name))
}

pub fn Lab.hang_up(edit self, call: Call) {
  claim hangs_up(old @desk, @desk, call)

  @desk.hang_up(call)
}

// Returns none if the caller or the lab has no place left.
pub fn Lab.submit(
  edit self,
  edit tx: Tx,
  call: Call,
  label: Word,
  is_urgent: Bool = false,
) -> Ticket? {
  claim fails == not (old @desk).is_current(call)
  claim if fails { identical(self, old self) }
  claim if succeeds {
    takes_order(old @desk, @desk, call.caller, label, is_urgent, result)
  }

  if not @desk.is_current(call) { fail Replaced {} }

  ticket = try @desk.submit(call.caller, label, is_urgent)
  tx.wake_all(work_changed)
  ticket
}

// Returns none if the ticket isn't kept for this caller. Their notices have to be taken first, so
// that none about this request can follow.
pub fn Lab.drop(edit self, call: Call, ticket: Ticket) -> Sample? {
  proved require not @has_news(call)
  claim (old @desk).is_current(call) and drops(old @desk, @desk, call.caller, ticket, result)

  @desk.drop(call.caller, ticket)
}

// Whether this call has a notice to send, or has been replaced.
pub fn Lab.has_news(self, call: Call) -> Bool {
  not @desk.is_current(call) or @desk.has_notices(call.caller)
}

pub fn Lab.take_notices(edit self, call: Call) -> List<Notice> {
  claim fails == not (old @desk).is_current(call)
  claim if fails { identical(self, old self) }
  claim changes_no_other_caller(old @desk, @desk, call.caller)
  claim if succeeds { takes_all_notices(old @desk, @desk, call.caller, result) }
  claim if succeeds { not @has_news(call) }

  if not @desk.is_current(call) { fail Replaced {} }

  @desk.take_notices(call.caller)
}

// ## Analyzers

// A new connection takes over from an older one, which may have died without a word.
pub fn Lab.connect(edit self, edit tx: Tx, name: Word) -> Session {
  claim result.name == name and @is_current(result) and result.id > old @last_session_id
  claim changes_no_other_station(old self, self, name)
  claim takes_samples_back(old self, self, name, :disconnected)

  // An analyzer that's known is taken to have been away, and one that isn't has no passes yet.
  claim @analyzer(name) is some(now) and match (old self).analyzer(name) {
    some(was) => now.log == was.log + [Event.disconnected]
    none => now.log.is_empty()
      and now.chart.series.map(series => series.component) == @desk.reference.components
      and every series in now.chart.series { series.history.is_empty() }
  }

  if @stations.has(name) {
    @end_session(edit tx, name)
  } else {
    @stations.put(name, Station { analyzer: Analyzer(@desk.reference.components, @batch) })
    @unsaved.push(name)
  }

  @last_session_id += 1
  @stations.at_to_edit(name).session_id = @last_session_id
  tx.log_after_commit("{name} connected")
  Session { name, id: @last_session_id }
}

pub fn Lab.disconnect(edit self, edit tx: Tx, session: Session) {
  claim changes_no_other_station(old self, self, session.name)
  claim if (old self).is_current(session) {
    @stations.at(session.name).session_id is none
      and @stations.at(session.name).analyzer.log
        == (old @stations).at(session.name).analyzer.log + [Event.disconnected]
      and takes_samples_back(old self, self, session.name, :disconnected)
  } else {
    identical(self, old self)
  }

  if not @is_current(session) { return }
  @end_session(edit tx, session.name)
  tx.log_after_commit("{session.name} disconnected")
}

pub fn Lab.is_current(self, session: Session) -> Bool {
  claim result
    == (@stations.get(session.name) is some(station) and station.session_id == session.id)

  @stations.at(session.name).session_id == session.id
}

fn Lab.end_session(edit self, edit tx: Tx, name: Word) {
  claim changes_no_other_station(old self, self, name)
  claim takes_samples_back(old self, self, name, :disconnected)
  claim (old self).analyzer(name) is some(was)
    and @analyzer(name)?.log == was.log + [Event.disconnected]

  roster = @roster(name)
  edit station = @stations.at_to_edit(name)
  station.session_id = none
  @desk.take_back(edit tx, station.analyzer.disconnect(), roster, :disconnected)
  tx.wake_all(work_changed)
}

fn Lab.roster(self, name: Word) -> Roster {
  claim result.analyzer_name == name
  claim every other in result.others_in_service { other != name and @is_in_service(other) }
  claim every other: Word {
    if other != name and @is_in_service(other) { result.others_in_service.has(other) }
  }

  claim result.others_in_service.is_empty() == @is_alone(name)

  others_in_service =
    @stations.keys_where((other, station) => other != name and station.analyzer.is_in_service())
  Roster { analyzer_name: name, others_in_service }
}

// The sample to offer this analyzer now.
fn Lab.next_sample(self, name: Word) -> Sample? {
  worker = @stations.at(name).analyzer
  if not worker.has_recovered() { return none }  // This only saves a search of the line.
  request = try @desk.next_request(@roster(name))

  // Held answers get their closing check first, so that a suspect can't take them down with it.
  if request.is_suspect() and worker.held_count() > 0 { return none }
  request.sample
}

pub fn Lab.has_job_for(self, session: Session) -> Bool {
  claim every ticket: Ticket {
    if @could_measure(session.name, ticket) { result }
  }

  waiting = @next_sample(session.name)
  @stations.at(session.name).analyzer.next_job(waiting, is_check_due: false) is not none
}

pub fn Lab.start_job(edit self, session: Session, is_check_due: Bool) -> Job? {
  claim fails == not (old self).is_current(session)
  claim if fails { identical(self, old self) }
  claim changes_no_other_station(old self, self, session.name)
  claim if succeeds and result is not some(:sample(_)) { identical(@desk, old @desk) }

  // A job starts just when it's returned, and an analyzer that has answers held isn't left idle.
  claim if succeeds and (old self).analyzer(session.name) is some(was) {
    @analyzer(session.name)?.job == (result else was.job)
      and if was.job is none {
        was.samples().is_empty() or result is not none
      } else {
        result is none
      }
  }

  // A sample only goes to a trusted analyzer with room in its batch, and never ahead of a due
  // check.
  claim if succeeds and result is some(:sample(sample)) {
    (old self).could_measure(session.name, sample.ticket) and not is_check_due
  }

  claim if succeeds and is_check_due and (old @stations).at(session.name).analyzer.job is none {
    result == :check
  }

  // It's the first in line that may go there. If it has come back twice, no answer is held there.
  claim if succeeds and result is some(:sample(sample)) {
    (old @desk).request(sample.ticket) is some(request)
      and (old @desk).is_first_for(request, session.name, (old self).is_alone(session.name))
      and is_handed_out(old @desk, @desk, sample.ticket, session.name)
      and if request.tries >= 2 { (old self).holds_nothing(session.name) }
  }

  // An urgent sample that's waiting for its first try isn't passed over, except for an earlier one.
  claim every ticket: Ticket {
    if succeeds
        and result is some(:sample(sample))
        and (old @desk).request(ticket) is some(mine)
        and mine.sample.is_urgent
        and mine.tries == 0 {
      sample.is_urgent and sample.ticket <= ticket
    }
  }

  // An urgent answer's closing check comes next, even if its request has been dropped.
  claim if succeeds and (old self).analyzer(session.name) is some(was) {
    if was.job is none and was.holds_urgent_answer() { result == :check }
  }

  // With no check due, such an analyzer is given that sample, or the check that has to come first.
  claim every ticket: Ticket {
    if succeeds and not is_check_due and (old self).could_measure(session.name, ticket) {
      result is some(:sample(_))
        or (result == :check
          and not (old self).holds_nothing(session.name)
          and (old @desk).next_request((old self).roster(session.name)) is some(first)
          and first.tries >= 2)
    }
  }

  if not @is_current(session) { fail Replaced {} }

  waiting = @next_sample(session.name)
  job = try @stations.at_to_edit(session.name).analyzer.start_next_job(waiting, is_check_due)
  if job is :sample(sample) { @desk.hand_out(sample.ticket, session.name) }
  job
}

pub fn Lab.finish_job(edit self, edit tx: Tx, session: Session, outcome: Outcome) {
  claim fails == not (old self).is_current(session)
  claim if fails { identical(self, old self) }
  claim changes_no_other_station(old self, self, session.name)

  // The reply goes to this session's analyzer, and the desk does just what its verdict says.
  claim if succeeds {
    (old self).analyzer(session.name) is some(was)
      and after_reply(was, outcome) is (now, verdict)
      and identical(@stations.at(session.name).analyzer, now)
      and match verdict {
        :held => identical(@desk, old @desk)
        :passed(batch) => are_settled(old @desk, @desk, batch, (old self).roster(session.name))
        :failed(failure, _) =>
          takes_samples_back(old self, self, session.name, :recalled(:failed_check(failure)))
      }
  }

  // The only readings that anyone is told are ones that a trusted analyzer gave since its last good
  // check, when it has just measured the reference and is still in control.
  claim every caller: CallerId {
    every notice in @desk.notices_for(caller) {
      if notice is :final(checked, name) and not (old @desk).notices_for(caller).has(notice) {
        (old self).analyzer(name) is some(was)
          and was.holds_answer(checked.answer)
          and was.job == :check
          and outcome is :measured(_)
          and every series in @stations.at(name).analyzer.chart.series { is_in_control(series) }
      }
    }
  }

  if not @is_current(session) { fail Replaced {} }

  name = session.name
  roster = @roster(name)
  if @stations.at(name).analyzer.job == :check { @unsaved.push(name) }
  had_recovered = @stations.at(name).analyzer.has_recovered()
  match @stations.at_to_edit(name).analyzer.finish_job(outcome) {
    :held => {}
    :passed(batch) => {
      has_recalled = @desk.settle_batch(edit tx, batch, roster)
      prove empties_only(old @desk, @desk, name)
      if has_recalled { tx.wake_all(work_changed) }
    }
    :failed(failure, recalled) => {
      tx.log_after_commit("{name} failed a check: {failure}, {recalled.size} recalled")
      samples = recalled.map(answer => answer.sample)
      @desk.take_back(edit tx, samples, roster, :recalled(:failed_check(failure)))
      prove empties_only(old @desk, @desk, name)

      // Even with nothing recalled, this may leave another analyzer as the only one in service.
      tx.wake_all(work_changed)
    }
  }

  if not had_recovered and @stations.at(name).analyzer.has_recovered() {
    tx.log_after_commit("{name} is in service")
  }
}

// ## What the claims speak of

spec fn Lab.could_measure(self, name: Word, ticket: Ticket) -> Bool {
  @analyzer(name) is some(found)
    and found.is_ready()
    and @desk.is_waiting_for(ticket, name, @is_alone(name))
}

spec fn Lab.is_in_service(self, name: Word) -> Bool {
  @analyzer(name) is some(found) and found.is_in_service()
}

// Whether no other analyzer is in service.
spec fn Lab.is_alone(self, name: Word) -> Bool {
  every other: Word { other == name or not @is_in_service(other) }
}

spec fn Lab.holds_nothing(self, name: Word) -> Bool { @analyzer(name)?.held_count() == 0 }

spec fn Lab.analyzer(self, name: Word) -> Analyzer? { @stations.get(name)?.analyzer }

spec fn Lab.record(self, name: Word) -> Record? { @analyzer(name)?.record() }

// The analyzer needs as many passes as it did, and each component has the readings that were its
// own.
spec fn is_carried_over(
  record: Record?,
  saved_order: [Component],
  analyzer: Analyzer?,
  reference: Reference,
) -> Bool {
  was = record else return analyzer is none
  now = analyzer else return false
  now.record().passes_needed == was.passes_needed
    and now.chart.series.map(series => series.component) == reference.components
    and every series in now.chart.series {
      any at, component in saved_order {
        component == series.component and was.readings.get(at) == series.history
      }
    }
}

spec fn is_fresh(station: Station?, batch: BatchSize) -> Bool {
  found = station?.analyzer else return true
  found.batch == batch and not found.is_in_service() and found.samples() == []
}

// All of this analyzer's samples come back, and a try counts against the last that it was given.
spec fn takes_samples_back(before: Lab, after: Lab, name: Word, setback: Setback) -> Bool {
  samples = before.analyzer(name)?.samples() else []
  are_back(before.desk, after.desk, samples, before.roster(name), setback, counted: samples.last())
}

// This analyzer holds no request any more, and those that others hold are as they were.
spec fn empties_only(before: Desk, after: Desk, name: Word) -> Bool {
  every ticket: Ticket {
    if after.request(ticket) is some(request) and request.holder is not none {
      request.holder != name and before.request(ticket) == request
    }
  }
}

spec fn changes_no_other_station(before: Lab, after: Lab, name: Word) -> Bool {
  every other: Word {
    other == name or identical(after.stations.get(other), before.stations.get(other))
  }
}

// A claim can't call a method that edits, so this makes the call on a copy.
fn after_reply(take was: Analyzer, outcome: Outcome) -> (Analyzer, Verdict) {
  verdict = was.finish_job(outcome)
  (was, verdict)
}
