// The state that all connections share. Nothing here waits.
import shared_state { SharedState, Table, Tx, Visitor }
import tasks
import ./analyzer { Analyzer, BatchSize, Failure, Final, Job, Outcome }
import ./reference { Component }
import ./sample { Sample, Ticket, Word }

pub const max_open_requests = 10_000
pub const max_open_per_caller = 1000

// Analyzers' sessions wait on this.
pub const work_changed = tasks.Notify.new()

const any_notice_added = tasks.Notify.new()

pub shared port Shared = SharedState<Lab>

// One operator's connection.
pub type CallerId = distinct Int

// One analyzer's connection.
pub type Session { pub readonly name: Word, id: Int }

// The analyzer has dialed in again, so this session no longer speaks for it.
pub data Replaced {}

// What a caller is told while they wait.
pub type Notice = final(Final, analyzer: Word) | recalled(Sample, analyzer: Word, Failure)

type Caller { open_requests: Int = 0, outbox: List<Notice> = [] }

type Request {
  sample: Sample,
  caller: CallerId,
  is_waiting: Bool = true,  // This is false while an analyzer has the sample or its answer is held.
  recalled_from: Word? = none,
}

// A station outlasts its connections, so that an analyzer can't shed its record by dialing again.
type Station { analyzer: Analyzer, session_id: Int? = none }

pub type Lab {
  batch: BatchSize,
  callers: Table<CallerId, Caller> = Table(),
  requests: Table<Ticket, Request> = Table(),
  stations: Table<Word, Station> = Table(),
  last_caller: CallerId = 0,
  last_ticket: Ticket = 0,
  last_session_id: Int = 0,
}

fn Lab.visit_tables(edit self, edit visitor: Visitor) {
  @callers.visit(edit visitor)
  @requests.visit(edit visitor)
  @stations.visit(edit visitor)
}

pub fn Lab.new(batch: BatchSize) -> Lab { Lab { batch } }

pub fn new(batch: BatchSize) -> SharedState<Lab> { shared_state.new(Lab(batch), Lab.visit_tables) }

// ## Operators

pub fn Lab.add_caller(edit self) -> CallerId {
  @last_caller += 1
  @callers.put(@last_caller, Caller {})
  @last_caller
}

// A caller who hangs up gives up their requests.
pub fn Lab.remove_caller(edit self, caller: CallerId) {
  @callers.remove(caller)
  @requests.retain((_, request) => request.caller != caller)
}

// Returns none if the caller or the lab has too many open requests.
pub fn Lab.submit(edit self, edit tx: Tx, caller: CallerId, label: Word) -> Ticket? {
  if @requests.size() >= max_open_requests { return none }
  if @callers.at(caller).open_requests >= max_open_per_caller { return none }

  @callers.at_to_edit(caller).open_requests += 1
  @last_ticket += 1
  @requests.put(@last_ticket, Request { sample: Sample { ticket: @last_ticket, label }, caller })
  tx.wake_all(work_changed)
  @last_ticket
}

// A caller's session waits on this.
pub fn notice_added(caller: CallerId) -> tasks.Notify { any_notice_added.derive(Int(caller)) }

pub fn Lab.has_notices(self, caller: CallerId) -> Bool { not @callers.at(caller).outbox.is_empty() }

pub fn Lab.take_notices(edit self, caller: CallerId) -> List<Notice> {
  replace(edit @callers.at_to_edit(caller).outbox, [])
}

fn Lab.tell(edit self, edit tx: Tx, caller: CallerId, take notice: Notice) {
  @callers.at_to_edit(caller).outbox.push(notice)
  tx.wake_all(notice_added(caller))
}

// ## Analyzers

// A new connection takes over from an older one, which may have died without a word.
pub fn Lab.connect(edit self, edit tx: Tx, name: Word, components: [Component]) -> Session {
  if @stations.has(name) {
    @end_session(edit tx, name)
  } else {
    @stations.put(name, Station { analyzer: Analyzer(components, @batch) })
  }

  @last_session_id += 1
  @stations.at_to_edit(name).session_id = @last_session_id
  tx.log_after_commit("{name} connected")
  Session { name, id: @last_session_id }
}

pub fn Lab.disconnect(edit self, edit tx: Tx, session: Session) {
  if not @is_current(session) { return }
  @end_session(edit tx, session.name)
  tx.log_after_commit("{session.name} disconnected")
}

pub fn Lab.is_current(self, session: Session) -> Bool {
  @stations.at(session.name).session_id == session.id
}

fn Lab.end_session(edit self, edit tx: Tx, name: Word) {
  edit station = @stations.at_to_edit(name)
  station.session_id = none
  for sample in station.analyzer.disconnect() {
    if edit @requests.get_to_edit(sample.ticket) is some(request) { request.is_waiting = true }
  }

  tx.wake_all(work_changed)
}

// The oldest waiting sample that may go to this analyzer.
fn Lab.next_sample(self, name: Word) -> Sample? {
  tickets =
    @requests.keys_where((_, request) => request.is_waiting and request.recalled_from != name)
  @requests.at(try tickets.min()).sample
}

pub fn Lab.has_job_for(self, session: Session) -> Bool {
  waiting = @next_sample(session.name)
  @stations.at(session.name).analyzer.next_job(waiting, is_check_due: false) is not none
}

pub fn Lab.start_job(edit self, session: Session, is_check_due: Bool) -> Job? {
  if not @is_current(session) { fail Replaced {} }

  waiting = @next_sample(session.name)
  job = try @stations.at_to_edit(session.name).analyzer.start_next_job(waiting, is_check_due)
  if job is :sample(sample) { @requests.at_to_edit(sample.ticket).is_waiting = false }
  job
}

pub fn Lab.finish_job(edit self, edit tx: Tx, session: Session, outcome: Outcome) {
  if not @is_current(session) { fail Replaced {} }

  name = session.name
  had_recovered = @stations.at(name).analyzer.has_recovered()
  match @stations.at_to_edit(name).analyzer.finish_job(outcome) {
    :held => {}
    :passed(released) => for final in released { @release(edit tx, final, name) }
    :failed(failure, recalled) => {
      for answer in recalled { @recall(edit tx, answer.sample, name, failure) }
      tx.log_after_commit("{name} failed a check: {failure}, {recalled.size} recalled")
    }
  }

  if not had_recovered and @stations.at(name).analyzer.has_recovered() {
    tx.log_after_commit("{name} is in service")
  }
}

fn Lab.release(edit self, edit tx: Tx, final: Final, analyzer_name: Word) {
  ticket = final.answer.sample.ticket
  caller = @requests.get(ticket)?.caller else return  // The caller has hung up.
  @requests.remove(ticket)
  @callers.at_to_edit(caller).open_requests -= 1
  @tell(edit tx, caller, :final(final, analyzer_name))
}

fn Lab.recall(edit self, edit tx: Tx, sample: Sample, analyzer_name: Word, failure: Failure) {
  edit request = @requests.get_to_edit(sample.ticket) else return  // The caller has hung up.
  request.is_waiting = true
  request.recalled_from = analyzer_name
  @tell(edit tx, request.caller, :recalled(sample, analyzer_name, failure))
  tx.wake_all(work_changed)
}
