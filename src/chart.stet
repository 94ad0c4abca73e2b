// Judges one analyzer's readings of the reference sample by the Westgard rules, each component by
// itself. A failed check or a new connection doesn't reset a chart, so a drift can't hide behind
// one. It starts afresh only at a restart, if there's no data folder or the reference has changed.
import ./reference { Amount, Component }

const longest_rule = 10

pub table Rule | word: Str {
  large_error  | "large-error"
  run          | "run"
  trend        | "trend"
}

pub data Fault { rule: Rule, component: Text }

// As many of one component's latest readings as any rule looks at.
pub type Recent = List<Amount> where it.size <= longest_rule

pub type Chart { pub readonly series: List<Series> }

// One component's readings, oldest first.
pub type Series {
  pub readonly component: Component,
  recent: List<Amount> = [],
  pub readonly history: ProofOnly<List<Amount>> = proof_only([]),
}
  claim @recent == @history.last_items(longest_rule)

pub fn Chart.new(components: [Component]) -> Chart {
  claim result.series.map(series => series.component) == components
  claim every series in result.series { series.history.is_empty() }

  Chart { series: components.map(component => Series { component }) }
}

pub fn Chart.readings(self) -> List<Recent> {
  claim result.size == @series.size
  claim every i, series in @series { result[i] == series.history.last_items(10) }

  @series.map(series => series.recent)
}

pub fn Chart.restored(components: [Component], readings: [Recent]) -> Chart {
  proved require readings.size == components.size
  claim result.series.size == components.size
  claim every i, series in result.series {
    series.component == components[i] and series.history == readings[i]
  }

  Chart {
    series: List.filled_by(components.size, i => Series.restored(components[i], readings[i])),
  }
}

fn Series.restored(component: Component, recent: Recent) -> Series {
  Series { component, recent, history: proof_only(recent) }
}

// Adds a reading of the reference. Returns none if the check passes, and otherwise the fault in the
// first component that has one.
pub fn Chart.check(edit self, reading: [Amount]) -> Fault? {
  require reading.size == @series.size
  claim @series.size == old @series.size
  claim every i, series in @series {
    series.component == (old @series)[i].component
      and series.history == (old @series)[i].history + [reading[i]]
  }

  claim (result is none) == every series in @series { is_in_control(series) }
  claim if result is some(fault) { is_first_fault(@series, fault) }

  // Whatever came before, a reading that's far off in any component doesn't pass.
  claim if result is none {
    every i, series in @series {
      (reading[i].units - series.component.certified.units).abs() <= 3 * series.component.sd.units
    }
  }

  for i, edit series in @series { series.add(reading[i]) }
  for series in @series {
    if series.broken_rule() is some(rule) {
      return Fault { rule, component: series.component.name }
    }
  }

  none
}

fn Series.add(edit self, amount: Amount) {
  @recent.push(amount)
  if @recent.size > longest_rule { @recent.remove(0) }
  @history = proof_only(@history + [amount])
}

fn Series.broken_rule(self) -> Rule? {
  claim (result is none) == is_in_control(self)
  claim result == rule_to_report(self)

  if @ends_beyond(count: 1, sds: 3) { return :large_error }
  if @ends_beyond(count: 2, sds: 2) { return :run }
  if @ends_beyond(count: 4, sds: 1) { return :run }
  if @ends_beyond(count: 10, sds: 0) { return :run }
  if @ends_in_trend(count: 7) { return :trend }
  none
}

// Whether the last `count` readings are all too high, or all too low, by more than `sds` standard
// deviations.
fn Series.ends_beyond(self, count: Size, sds: u8) -> Bool {
  if @recent.size < count { return false }
  certified = @component.certified.units
  limit = @component.sd.units * sds
  last = @recent.last_items(count)
  last.all(amount => amount.units > certified + limit)
    or last.all(amount => amount.units < certified - limit)
}

fn Series.ends_in_trend(self, count: Size) -> Bool {
  if @recent.size < count { return false }
  var rises = true, falls = true
  last = @recent.last_items(count)
  for i in 1..count {
    if last[i] <= last[i - 1] { rises = false }
    if last[i] >= last[i - 1] { falls = false }
  }

  rises or falls
}

// ## What the claims mean by a good check

// These go by every reading that was ever made, and not just the ones that the chart keeps.
pub spec fn is_in_control(series: Series) -> Bool { not (drifts(series, 1) or drifts(series, -1)) }

// So a chart that's restored from its last ten readings judges the next just as it would have.
pub proof fn older_readings_are_ignored(a: Series, b: Series) {
  require a.component == b.component and a.history.last_items(10) == b.history.last_items(10)

  claim rule_to_report(a) == rule_to_report(b)
}

// Whether `fault` names the first component that's out of control, and the rule that it breaks.
pub spec fn is_first_fault(chart: [Series], fault: Fault) -> Bool {
  any at, series in chart {
    series.component.name == fault.component
      and rule_to_report(series) == fault.rule
      and every earlier in 0..at { is_in_control(chart[earlier]) }
  }
}

// If several rules are broken, this is the first of them in README.md's table.
spec fn rule_to_report(series: Series) -> Rule? {
  if has_large_error(series, 1) or has_large_error(series, -1) { return :large_error }
  if has_run(series, 1) or has_run(series, -1) { return :run }
  if has_trend(series, 1) or has_trend(series, -1) { return :trend }
  none
}

// `direction` is 1 for upward and -1 for downward.
spec fn drifts(series: Series, direction: Int) -> Bool {
  has_large_error(series, direction) or has_run(series, direction) or has_trend(series, direction)
}

spec fn has_large_error(series: Series, direction: Int) -> Bool {
  n = series.history.size
  n >= 1 and error(series, n - 1, direction) > 3 * series.component.sd.units
}

spec fn has_run(series: Series, direction: Int) -> Bool {
  n = series.history.size
  sd = series.component.sd.units
  (n >= 2 and every i in n - 2..n { error(series, i, direction) > 2 * sd })
    or (n >= 4 and every i in n - 4..n { error(series, i, direction) > sd })
    or (n >= 10 and every i in n - 10..n { error(series, i, direction) > 0 })
}

spec fn has_trend(series: Series, direction: Int) -> Bool {
  n = series.history.size
  n >= 7 and every i in n - 6..n {
    error(series, i, direction) > error(series, i - 1, direction)
  }
}

spec fn error(series: Series, at: Int, direction: Int) -> Int {
  require 0 <= at < series.history.size

  direction * (series.history[at].units - series.component.certified.units)
}
