// Runs labs whose analyzers are sound, but where some samples cause trouble wherever they go.
import shared_state { Tx }
import ./analyzer { Job }
import ./desk { Call }
import ./fixtures { cement, good }
import ./lab { Lab, Session }
import ./sample { Ticket }

// What measuring a sample does to an analyzer, every time. A sample's label is its effect's name.
type Effect =
  | harmless
  | cannot_be_read
  | ends_connection
  | ends_connection_at_next_job
  | spoils_next_check

type Count = Int where 1 <= it <= 4
type Effects = List<Effect> where it.size <= 12
type Urgency = [Bool; 12]  // which of the samples are urgent
type Paces = (Count, Count?, Count?)

const all_routine: Urgency = [false; 12]

// `pace` is how many jobs it does in a round. `effects` are those that are still to show.
type Bench { session: Session, pace: Count, job: Job? = none, effects: Set<Effect> = Set() }

fn Bench.wake(edit self, edit lab: Lab) {
  if @job is none { @job = lab.start_job(@session, is_check_due: false) }
}

// Does one job. An analyzer that loses its connection dials in again at once.
fn Bench.work(edit self, edit lab: Lab) {
  var tx = Tx.for_test()
  @wake(edit lab)
  job = @job.take() else lab.start_job(@session, is_check_due: true) else Job.check
  var is_dropped = @effects.has(:ends_connection_at_next_job), outcome = good
  match job {
    :check => if @effects.swap_remove(:spoils_next_check) { outcome = :unable }
    :sample(sample) => {
      effect = Effect.from_name(sample.label) else panic("a label names an effect")
      @effects.add(effect)
      if effect is :cannot_be_read { outcome = :unable }
      if effect is :ends_connection { is_dropped = true }
    }
  }

  if not is_dropped { return lab.finish_job(edit tx, @session, outcome) }
  lab.disconnect(edit tx, @session)
  @session = lab.connect(edit tx, @session.name)
  @effects = Set()
}

type Run {
  lab: Lab,
  caller: Call,
  benches: List<Bench> = [],
  // An idle analyzer takes a job as soon as there is one, and doesn't wait for its round.
  wakes: Bool,
  wake_order: List<Int> = [],
  open: Int = 0,
  unanswered: Set<Ticket> = Set(),  // the harmless samples that have had no final answer
}

// Asks for a sample with each effect. They go on arriving while the first ones are measured.
fn Run.new(effects: Effects, urgency: Urgency, batch: Count, paces: Paces, wakes: Bool) -> Run {
  var lab = Lab(batch, cement), tx = Tx.for_test()
  (caller, _) = lab.sign_in(edit tx, "kiln-1")
  var run = Run { lab, caller, wakes }
  for i, pace in [some(paces.0), paces.1, paces.2].filter_map(each => each) {
    run.benches.push(Bench { session: run.lab.connect(edit tx, "xrf-{i}"), pace })

    run.wake_order.push(i)
  }

  for i, effect in effects {
    ticket = run.lab.submit(edit tx, caller, effect.name, urgency[i]) else panic("the lab has room")
    run.open += 1
    if effect is :harmless { run.unanswered.add(ticket) }
    run.play_round()
  }

  run
}

fn Run.play_round(edit self) {
  for at in 0..@benches.size {
    for _ in 0..@benches[at].pace {
      @benches[at].work(edit @lab)
      if @wakes { @wake_all() }
    }
  }

  for notice in @lab.take_notices(@caller) {
    if notice is not :recalled(_, _, _) { @open -= 1 }
    if notice is :final(checked, _) { @unanswered.swap_remove(checked.answer.sample.ticket) }
  }
}

// As in the relay, those that have waited longest for a sample go first.
fn Run.wake_all(edit self) {
  for at in @wake_order { @benches[at].wake(edit @lab) }
  @wake_order = @wake_order.sorted_by(at => @benches[at].job is some(:sample(_)))
}

fn Run.play_until(edit self, is_done: fn(Run) -> Bool) {
  for _ in 0..400 {
    if is_done(self) { return }
    @play_round()
  }
}

fn Run.keep_one_analyzer(edit self) {
  var tx = Tx.for_test()
  for bench in @benches.split_off(1) { @lab.disconnect(edit tx, bench.session) }
  @wake_order = [0]
}

test "every harmless sample is answered, whatever the others do to analyzers" (
  effects: Effects,
  urgency: Urgency,
  batch: Count,
  paces: Paces,
  wakes: Bool,
) {
  var run = Run(effects, each(all_routine, urgency), batch, paces, wakes)
  run.play_until(now => now.unanswered.is_empty())
  expect run.unanswered.is_empty()
}

// A sample may be kept for an analyzer that hasn't tried it, so that one has to wake and take it.
test "every request comes to an end, once there's only one bad sample or one analyzer" (
  effects: Effects,
  urgency: Urgency,
  batch: Count,
  paces: Paces,
) {
  var run = Run(effects, each(all_routine, urgency), batch, paces, wakes: true)
  run.play_until(now => now.open == 0)

  // Bad samples can each be kept for an analyzer that another keeps busy. See README.md.
  if run.open > 1 {
    run.keep_one_analyzer()
    run.play_until(now => now.open == 0)
  }

  expect run.open == 0
}
