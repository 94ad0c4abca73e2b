// Runs labs whose analyzers are sound, but where some samples cause trouble wherever they go.
import shared_state { Tx }
import ./analyzer { Job }
import ./fixtures { cement, good }
import ./lab { Lab, Session }
import ./sample { Ticket, Word }

// What measuring a sample does to an analyzer, every time. A sample's label is its effect's name.
type Effect = harmless | ends_connection | ends_connection_at_next_job | spoils_next_check

type Count = Int where 1 <= it <= 4
type Effects = List<Effect> where it.size <= 12
type Paces = (Count, Count?, Count?)

// How many requests have ended, and which harmless samples have no answer yet.
type Endings { count: Int = 0, unanswered: Set<Ticket> = Set() }

// `pace` is how many jobs it does in a round. `effects` are those that are still to show.
type Bench { session: Session, pace: Count, job: Job? = none, effects: Set<Effect> = Set() }

fn Bench.wake(edit self, edit lab: Lab) {
  if @job is none { @job = lab.start_job(@session, is_check_due: false) }
}

// Does one job. An analyzer that loses its connection dials in again at once.
fn Bench.work(edit self, edit lab: Lab) {
  var tx = Tx.for_test()
  @wake(edit lab)
  job = @job.take() else lab.start_job(@session, is_check_due: true) else Job.check
  var is_dropped = @effects.has(:ends_connection_at_next_job), outcome = good
  match job {
    :check => if @effects.swap_remove(:spoils_next_check) { outcome = :unable }
    :sample(sample) => {
      effect = Effect.from_name(sample.label) else panic("a label names an effect")
      @effects.add(effect)
      if effect is :ends_connection { is_dropped = true }
    }
  }

  if not is_dropped { return lab.finish_job(edit tx, @session, outcome) }
  lab.disconnect(edit tx, @session)
  @session = lab.connect(edit tx, @session.name, cement.components)
  @effects = Set()
}

// Asks for a sample with each effect, and runs the lab until `is_done`, or for 400 rounds. If
// `wakes`, an idle analyzer takes a job as soon as there is one, and doesn't wait for its turn.
fn run_lab(
  effects: [Effect],
  batch: Count,
  paces: Paces,
  wakes: Bool,
  is_done: fn(Endings) -> Bool,
) -> Endings {
  var lab = Lab(batch), tx = Tx.for_test(), benches = List<Bench>()
  for i, pace in [some(paces.0), paces.1, paces.2].filter_map(each => each) {
    benches.push(Bench { session: lab.connect(edit tx, "xrf-{i}", cement.components), pace })
  }

  // Samples go on arriving while the first ones are measured.
  caller = lab.add_caller()
  var endings = Endings {}
  for round in 0..400 {
    if effects.get(round) is some(effect) {
      ticket = lab.submit(edit tx, caller, effect.name) else panic("the lab has room")
      if effect is :harmless { endings.unanswered.add(ticket) }
    } else if is_done(endings) {
      break
    }

    for at in 0..benches.size {
      for _ in 0..benches[at].pace {
        benches[at].work(edit lab)
        if wakes {
          for edit bench in benches { bench.wake(edit lab) }
        }
      }
    }

    for notice in lab.take_notices(caller) {
      if notice is not :recalled(_, _, _) { endings.count += 1 }
      if notice is :final(final, _) { endings.unanswered.swap_remove(final.answer.sample.ticket) }
    }
  }

  endings
}

test "every harmless sample is answered, whatever the others do to analyzers" (
  effects: Effects,
  batch: Count,
  paces: Paces,
  wakes: Bool,
) {
  endings = run_lab(effects, batch, paces, wakes, so_far => so_far.unanswered.is_empty())
  expect endings.unanswered.is_empty()
}

// A sample may be kept for an analyzer that hasn't tried it, so that one has to wake and take it.
test "every request comes to an end, whatever its sample does to analyzers" (
  effects: Effects,
  batch: Count,
  paces: Paces,
) {
  endings = run_lab(effects, batch, paces, wakes: true, so_far => so_far.count >= effects.size)
  expect endings.count == effects.size
}
