// Runs labs whose analyzers are sound, but where some samples cause trouble wherever they go.
import shared_state { Tx }
import ./analyzer { Job }
import ./fixtures { cement, good }
import ./lab { Lab, Session }
import ./sample { Ticket, Word }

// What measuring a sample does to an analyzer, every time. A sample's label is its effect's name.
type Effect = harmless | ends_connection | ends_connection_at_next_job | spoils_next_check

type Count = Int where 1 <= it <= 4
type Effects = List<Effect> where it.size <= 12

// `pace` is how many jobs it does in a round. `effects` are those that are still to show.
type Bench { session: Session, pace: Count, effects: Set<Effect> = Set() }

// Does one job. An analyzer that loses its connection dials in again at once.
fn Bench.work(edit self, edit lab: Lab) {
  var tx = Tx.for_test()
  job = lab.start_job(@session, is_check_due: not lab.has_job_for(@session)) else Job.check
  var is_dropped = @effects.has(:ends_connection_at_next_job), outcome = good
  match job {
    :check => if @effects.swap_remove(:spoils_next_check) { outcome = :unable }
    :sample(sample) => {
      effect = Effect.from_name(sample.label) else panic("a label names an effect")
      @effects.add(effect)
      if effect is :ends_connection { is_dropped = true }
    }
  }

  if not is_dropped { return lab.finish_job(edit tx, @session, outcome) }
  lab.disconnect(edit tx, @session)
  @session = lab.connect(edit tx, @session.name, cement.components)
  @effects = Set()
}

test "every harmless sample is answered, whatever the others do to analyzers" (
  effects: Effects,
  batch: Count,
  paces: (Count, Count?, Count?),
) {
  var lab = Lab(batch), tx = Tx.for_test(), benches = List<Bench>()
  for i, pace in [some(paces.0), paces.1, paces.2].filter_map(each => each) {
    benches.push(Bench { session: lab.connect(edit tx, "xrf-{i}", cement.components), pace })
  }

  // Samples go on arriving while the first ones are measured.
  caller = lab.add_caller()
  var unanswered = Set<Ticket>()
  for round in 0..400 {
    if effects.get(round) is some(effect) {
      ticket = lab.submit(edit tx, caller, effect.name) else panic("the lab has room")
      if effect is :harmless { unanswered.add(ticket) }
    } else if unanswered.is_empty() {
      break
    }

    for edit bench in benches {
      for _ in 0..bench.pace { bench.work(edit lab) }
    }

    for notice in lab.take_notices(caller) {
      if notice is :final(final, _) { unanswered.swap_remove(final.answer.sample.ticket) }
    }
  }

  expect unanswered.is_empty()
}
