import ./fixtures { cement, far_off, good }

const meal: Sample = Sample { ticket: 1, label: "meal" }
const clinker: Sample = Sample { ticket: 2, label: "clinker" }
const upset: Sample = Sample { ticket: 3, label: "upset", is_urgent: true }

// Offers the sample, and expects the analyzer to be checked in its place.
fn Analyzer.run_check(edit self, waiting: Sample?, outcome: Outcome) -> Verdict {
  expect @start_next_job(waiting, is_check_due: false) == :check
  @finish_job(outcome)
}

fn Analyzer.run_sample(edit self, sample: Sample, outcome: Outcome) -> Answer {
  expect @start_next_job(sample, is_check_due: false) == :sample(sample)
  expect @finish_job(outcome) is :held
  Answer { sample, outcome }
}

fn trusted() -> Analyzer {
  var analyzer = Analyzer(cement.components, batch: 2)
  for _ in 0..3 { expect analyzer.run_check(meal, good) == :passed([]) }
  analyzer
}

test "a full batch is checked, and a pass vouches for it" {
  var analyzer = trusted()
  answers = [analyzer.run_sample(meal, far_off), analyzer.run_sample(clinker, :unable)]
  expect analyzer.run_check(meal, good) == :passed(answers.map(answer => CheckedAnswer { answer }))
  expect analyzer.next_job(none, is_check_due: false) is none
}

test "an urgent answer ends its batch, whatever it is and whatever is waiting" {
  var analyzer = trusted()
  answer = analyzer.run_sample(upset, each(good, :unable))
  waiting = each(none, some(meal), some(Sample { ..upset, ticket: 4 }))
  expect analyzer.run_check(waiting, good) == :passed([CheckedAnswer { answer }])
  _ = analyzer.run_sample(meal, good)
  _ = analyzer.run_sample(clinker, good)
}

test "a failed check recalls the answers since the last good one, and no earlier" {
  var analyzer = trusted()
  _ = analyzer.run_sample(meal, good)
  expect analyzer.run_check(none, good) is :passed([_])

  answer = analyzer.run_sample(clinker, good)
  expect analyzer.run_check(none, each(far_off, :unable)) is :failed(_, recalled)
    and recalled == [answer]
}

test "a failed analyzer rests, and then needs three passes in a row" {
  var analyzer = trusted()
  for passes in [2, 3] {
    expect analyzer.start_next_job(none, is_check_due: true) == :check
    expect analyzer.finish_job(far_off) is :failed(_, [])
    expect analyzer.next_job(meal, is_check_due: false) is none

    // Dialing in again ends the rest, but not the failure.
    expect analyzer.disconnect() == []
    for _ in 0..passes { expect analyzer.run_check(meal, good) == :passed([]) }
  }

  _ = analyzer.run_sample(meal, good)
}

test "a disconnection gives back the samples, and calls for a new opening check" {
  var analyzer = trusted()
  _ = analyzer.run_sample(meal, good)
  expect analyzer.start_next_job(clinker, is_check_due: false) == :sample(clinker)
  expect analyzer.disconnect() == [meal, clinker]
  expect analyzer.run_check(meal, good) == :passed([])
  _ = analyzer.run_sample(meal, good)
}
