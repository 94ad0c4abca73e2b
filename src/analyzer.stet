// One analyzer: what it's given next, and what becomes of its answers.
import ./chart { Chart, Fault, Recent, is_first_fault, is_in_control }
import ./reference { Component, Reading }
import ./sample { Sample }

const passes_to_recover = 3

// The most answers that may lie between two checks.
pub type BatchSize = Int where 1 <= it <= 1000

pub type Job = check | sample(Sample)

// What an analyzer replies. It's `unable` if it couldn't get a reading.
pub type Outcome = measured(Reading) | unable

pub data Answer { sample: Sample, outcome: Outcome }

// An answer that lies between two good checks. Only this module can make one, and no other can
// become final.
pub type CheckedAnswer { pub readonly answer: Answer }

pub type Failure = fault(Fault) | no_reading

pub Failure is Shown {
  fn text(self) -> Text {
    match self {
      :fault(fault) => "{fault.rule.word} {fault.component}"
      :no_reading => "no-reading"
    }
  }
}

pub type Verdict =
  | held
  | passed(batch: List<CheckedAnswer>)
  | failed(Failure, recalled: List<Answer>)

// This is `missing` until the first check on each connection.
type LastCheck = missing | passed | failed

pub type PassCount = Int where 0 <= it <= passes_to_recover

// What's kept of an analyzer through a restart. `readings` has a list for each component.
pub data Record { readings: List<Recent>, passes_needed: PassCount }

// Each component takes its own readings to its new position.
pub fn Record.reordered(self, from: [Component], to: [Component]) -> Record {
  proved require @readings.size == from.size and every component in to { from.has(component) }
  claim result.passes_needed == @passes_needed and result.readings.size == to.size
  claim every i, component in to {
    from.find(component) is some(at) and result.readings[i] == @readings[at]
  }

  positions = to.map(component => from.find(component) else panic("only the order differs"))
  Record { ..self, readings: positions.map(at => @readings[at]) }
}

pub type Analyzer {
  pub readonly chart: Chart,
  pub readonly batch: BatchSize,
  pub readonly job: Job? = none,
  held: List<Answer> = [],
  last_check: LastCheck = :missing,

  // A new analyzer starts out like a failed one, since a restart may have forgotten a failure.
  passes_needed: PassCount = passes_to_recover,
  pub readonly log: ProofOnly<List<Event>> = proof_only([]),
}
  claim @held == unsettled_answers(@log)
  claim (@last_check is :passed) == follows_pass(@log)
  claim @passes_needed == max(3 - passes_in_a_row(@log), 0)

  // It only ever works on a real sample, or has an answer held, while it's trusted.
  claim if @job is some(:sample(_)) or not @held.is_empty() { is_trusted(@log) }

  // At most a batch of answers lies between two checks, counting the one that's being measured.
  claim unsettled_answers(@log).size + Int(@job is some(:sample(_))) <= @batch
  claim every method { @batch == old @batch }

  // Once it has answered an urgent sample, it's given no other before a check.
  claim every i, answer in @held {
    if answer.sample.is_urgent { i == @held.size - 1 and @job is not some(:sample(_)) }
  }

pub fn Analyzer.new(components: [Component], batch: BatchSize) -> Analyzer {
  claim result.log.is_empty() and result.job is none and result.batch == batch
  claim result.chart.series.map(series => series.component) == components
  claim every series in result.chart.series { series.history.is_empty() }

  Analyzer { chart: Chart(components), batch }
}

pub fn Analyzer.record(self) -> Record {
  claim result.passes_needed == max(3 - passes_in_a_row(@log), 0)
  claim result.readings == @chart.readings()

  Record { readings: @chart.readings(), passes_needed: @passes_needed }
}

// It's as if its connection had ended, so it needs a new check before it's given any sample.
pub fn Analyzer.restored(components: [Component], batch: BatchSize, record: Record) -> Analyzer {
  proved require record.readings.size == components.size
  claim result.record() == record and result.batch == batch
  claim result.chart.series.map(series => series.component) == components
  claim not is_trusted(result.log) and result.samples() == []

  Analyzer {
    chart: Chart.restored(components, record.readings),
    batch,
    passes_needed: record.passes_needed,
    log: proof_only([Event.restarted(passes: passes_to_recover - record.passes_needed)]),
  }
}

pub fn Analyzer.has_recovered(self) -> Bool { @passes_needed == 0 }

// Whether its last three checks passed, the latest on this connection.
pub fn Analyzer.is_in_service(self) -> Bool {
  claim result == is_trusted(@log)

  @last_check is :passed and @has_recovered()
}

pub fn Analyzer.held_count(self) -> Size { @held.size }

// An urgent answer ends its batch, so that it needn't wait for any more samples.
fn Analyzer.has_room(self) -> Bool {
  @held.size < @batch and @held.last()?.sample.is_urgent != true
}

// The job to start now, if any. `waiting` is the next sample that this analyzer may be given.
pub fn Analyzer.next_job(self, waiting: Sample?, is_check_due: Bool) -> Job? {
  claim if result is some(:sample(sample)) { is_trusted(@log) and waiting == sample }

  // It has one job at a time, and a check that's due comes before any sample.
  claim if @job is not none { result is none }
  claim if @job is none and is_check_due { result == :check }

  // An urgent answer gets its closing check at once.
  claim if @job is none and @holds_urgent_answer() { result == :check }

  // A free analyzer is never left idle while it has answers held, or could take a sample.
  claim if @job is none and not @held.is_empty() { result is not none }
  claim if @is_ready() and not is_check_due and waiting is some(sample) {
    result == :sample(sample)
  }

  if @job is not none { return none }
  if is_check_due { return :check }
  match @last_check {
    :missing => :check
    :failed => none  // Waiting until a check is due gives the lab time to recalibrate.
    :passed => {
      if not @has_recovered() or not @has_room() { return :check }
      if waiting is some(sample) { return :sample(sample) }
      if @held.is_empty() { none } else { :check }
    }
  }
}

pub fn Analyzer.start_next_job(edit self, waiting: Sample?, is_check_due: Bool) -> Job? {
  claim result == (old self).next_job(waiting, is_check_due)
  claim @job == (result else old @job) and @log == old @log and @chart == old @chart
  claim @samples() == old @samples() + if result is some(:sample(sample)) { [sample] } else { [] }

  job = try @next_job(waiting, is_check_due)
  @job = job
  job
}

// Takes the analyzer's reply to its job.
pub fn Analyzer.finish_job(edit self, outcome: Outcome) -> Verdict {
  require @job is not none
  require if outcome is :measured(reading) { reading.size == @chart.series.size }
  claim @job is none

  // A real sample's answer is held, and doesn't touch the chart.
  claim if old @job is some(:sample(sample)) {
    result is :held
      and @chart == old @chart
      and @log == old @log + [Event.answered(Answer { sample, outcome })]
  }

  // A check passes just when it has a reading, and the chart is in control with that added.
  claim if old @job is some(:check) {
    match outcome {
      :unable => result is :failed(_, _) and @chart == old @chart
      :measured(reading) => result is not :held
        and @chart.series.size == reading.size
        and (result is :passed(_)) == @chart.series.all(series => is_in_control(series))
        and every i, series in @chart.series {
          series.component == (old @chart).series[i].component
            and series.history == (old @chart).series[i].history + [reading[i]]
        }
    }
  }

  // A failure gives the true reason.
  claim if result is :failed(failure, _) {
    match failure {
      :no_reading => outcome is :unable
      :fault(fault) => outcome is :measured(_) and is_first_fault(@chart.series, fault)
    }
  }

  // A pass vouches for the answers since the check before it, which passed too.
  claim if result is :passed(batch) {
    @log == old @log + [Event.passed]
      and batch.map(checked => checked.answer) == unsettled_answers(old @log)
      and (batch.is_empty() or follows_pass(old @log))
  }

  // A failure recalls exactly the answers since the last good check, and ends all trust.
  claim if result is :failed(_, recalled) {
    @log == old @log + [Event.failed]
      and recalled == unsettled_answers(old @log)
      and (recalled.is_empty() or follows_pass(old @log))
      and not is_trusted(@log)
  }

  // It keeps its samples until a check, and then gives up all of them.
  claim match result {
    :held => @samples() == old @samples()
    :passed(batch) =>
      @samples() == [] and batch.map(checked => checked.answer.sample) == old @samples()
    :failed(_, recalled) =>
      @samples() == [] and recalled.map(answer => answer.sample) == old @samples()
  }

  if @job.take() is some(:sample(sample)) {
    answer = Answer { sample, outcome }
    @log = proof_only(@log + [Event.answered(answer)])
    @held.push(answer)
    return :held
  }

  :measured(reading) = outcome else return @fail_check(:no_reading)
  if @chart.check(reading) is some(fault) { return @fail_check(:fault(fault)) }
  @pass_check()
}

fn Analyzer.pass_check(edit self) -> Verdict {
  proved require @job is none

  @log = proof_only(@log + [Event.passed])
  @last_check = :passed
  if @passes_needed > 0 { @passes_needed -= 1 }
  :passed(replace(edit @held, []).map(answer => CheckedAnswer { answer }))
}

fn Analyzer.fail_check(edit self, failure: Failure) -> Verdict {
  proved require @job is none

  @log = proof_only(@log + [Event.failed])
  @last_check = :failed
  @passes_needed = passes_to_recover
  :failed(failure, replace(edit @held, []))
}

// Returns the samples that have to be measured again. Anything may be done to an analyzer while
// it's away, so no later check can vouch for the answers that were held.
pub fn Analyzer.disconnect(edit self) -> List<Sample> {
  claim @log == old @log + [Event.disconnected] and @chart == old @chart and @job is none
  claim result
    == unsettled_answers(old @log).map(answer => answer.sample)
      + if old @job is some(:sample(sample)) { [sample] } else { [] }
  claim result == old @samples() and @samples() == []

  var samples = replace(edit @held, []).map(answer => answer.sample)
  if @job.take() is some(:sample(sample)) { samples.push(sample) }
  @last_check = :missing
  @log = proof_only(@log + [Event.disconnected])
  samples
}

// ## The history that the claims speak of

pub type Event = passed | failed | answered(Answer) | disconnected | restarted(passes: PassCount)

// Whether it's free and trusted, and has room in a batch that no urgent answer has ended.
pub spec fn Analyzer.is_ready(self) -> Bool {
  @job is none
    and is_trusted(@log)
    and unsettled_answers(@log).size < @batch
    and not @holds_urgent_answer()
}

// Whether it has answered an urgent sample, and hasn't been checked or away since.
pub spec fn Analyzer.holds_urgent_answer(self) -> Bool {
  any answer in unsettled_answers(@log) { answer.sample.is_urgent }
}

// Whether it gave this answer while it was trusted, and hasn't been checked or away since.
pub spec fn Analyzer.holds_answer(self, answer: Answer) -> Bool {
  is_trusted(@log) and unsettled_answers(@log).has(answer)
}

// The samples whose answers are held, and the one that's being measured.
pub spec fn Analyzer.samples(self) -> [Sample] {
  @held.map(answer => answer.sample) + if @job is some(:sample(sample)) { [sample] } else { [] }
}

// The answers since the last check or disconnection.
spec fn unsettled_answers(log: [Event]) -> [Answer] {
  some(:answered(answer)) = log.last() else return []
  unsettled_answers(log[..log.size - 1]) + [answer]
}

// Whether there has been a passing check, and nothing but answers since.
spec fn follows_pass(log: [Event]) -> Bool {
  last = log.last() else return false
  match last {
    :passed => true
    :answered(_) => follows_pass(log[..log.size - 1])
    :failed | :disconnected | :restarted(_) => false
  }
}

// The passing checks since the last failed one, on any connection.
spec fn passes_in_a_row(log: [Event]) -> Int {
  claim result >= 0

  last = log.last() else return 0
  match last {
    :passed => passes_in_a_row(log[..log.size - 1]) + 1
    :failed => 0
    :restarted(passes) => passes
    :answered(_) | :disconnected => passes_in_a_row(log[..log.size - 1])
  }
}

spec fn is_trusted(log: [Event]) -> Bool { follows_pass(log) and passes_in_a_row(log) >= 3 }
