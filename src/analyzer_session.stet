// Serves one analyzer's connection. The analyzer has one job at a time.
import shared_state
import server/listener
import ./analyzer { Job, Outcome }
import ./journal
import ./lab { Replaced, Session, Shared }
import ./protocol { BadLine }
import ./sample { Word }
import ./setup { Setup }

// However the connection ends, this is dropped, and that puts its samples back in line.
unique type Link { session: Session } cleanup disconnect(session)

fn disconnect(session: Session) {
  // A stop leaves the lab as a kill would, so that nothing counts against the analyzer's sample.
  if listener.is_stopping() { return }

  shared_state.change(Shared, (lab, tx) => lab.disconnect(edit tx, session))
  journal.save()
}

pub fn serve(edit connection: listener.Connection, name: Word, setup: Setup) {
  link = Link { session: shared_state.change(Shared, (lab, tx) => lab.connect(edit tx, name)) }
  journal.send(edit connection, protocol.format_analyzer_welcome(name, setup.reference))

  // This is caught while `link` is alive, so that the goodbye doesn't wait for its cleanup's save.
  run_jobs(edit connection, link.session, setup) catch BadLine(_) {
    connection.send(protocol.format_goodbye(:bad_line))
  }
}

fn run_jobs(edit connection: listener.Connection, session: Session, setup: Setup) {
  var job_number = 0, check_due_at = Clock.monotonic()
  loop {
    job = wait_for_job(edit connection, session, check_due_at)
    job_number += 1
    journal.send(edit connection, protocol.format_job(job_number, job, setup.reference))
    outcome = wait_for_reply(edit connection, session, job_number, setup) else {
      // A check fails without a reading, or an analyzer could escape by being too far off to read.
      if job is :check { finish_job(session, :unable) }
      fail BadLine {}
    }

    finish_job(session, outcome)
    if job is :check { check_due_at = Clock.monotonic() + setup.options.recheck }
  }
}

fn finish_job(session: Session, outcome: Outcome) {
  shared_state.change(Shared, (lab, tx) => lab.finish_job(edit tx, session, outcome))
  journal.save()  // A failed check has to outlast a kill, even if nobody is told of it.
}

fn wait_for_job(
  edit connection: listener.Connection,
  session: Session,
  check_due_at: MonotonicTime,
) -> Job {
  loop {
    time_left = check_due_at - Clock.monotonic()
    job = shared_state.change(
      Shared,
      (lab, _) => lab.start_job(session, is_check_due: time_left <= 0s),
    )
    if job is some(started) { return started }

    connection.mark_idle()
    woken_by = connection.wait_for_input_or(
      lab.work_changed,
      time_left,
      () => shared_state.read(
        Shared,
        lab => not lab.is_current(session) or lab.has_job_for(session),
      ),
    )
    if woken_by is :input { fail BadLine {} }
  }
}

// Returns none if the analyzer sends a line that isn't a valid reply to this job.
fn wait_for_reply(
  edit connection: listener.Connection,
  session: Session,
  job_number: Int,
  setup: Setup,
) -> Outcome? {
  connection.mark_idle()
  woken_by = connection.wait_for_input_or(
    lab.work_changed,
    setup.options.analysis_timeout,
    () => shared_state.read(Shared, lab => not lab.is_current(session)),
  )
  match woken_by {
    :input => {
      line = connection.read_line(protocol.max_line_size) catch :too_long { return none }
      protocol.parse_reply(line, job_number, setup.reference)
    }
    :condition_met => fail Replaced {}
    :timed_out => fail listener.EndReason.idle
  }
}
