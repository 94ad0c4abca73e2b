import ./fixtures { cement }
import ./reference { Millionths }

// Checks readings whose CaO is off by these tenths of a standard deviation. Returns a word for
// each.
fn verdicts(errors: [Int]) -> Text {
  var chart = Chart(cement.components)
  var words = List<Text>()
  for tenths in errors {
    fault = chart.check([Millionths.units(64_000_000 + tenths * 100_000), 21])
    words.push(if fault is some(found) { found.rule.word } else { "ok" })
  }

  words.join(" ")
}

test "each rule, on either side" {
  side = each(1, -1)
  expect verdicts([30, -30, 31].map(n => n * side)) == "ok ok large-error"
  expect verdicts([20, 21, 21, -21].map(n => n * side)) == "ok ok run ok"
  expect verdicts([10, 11, 11, 11, 11].map(n => n * side)) == "ok ok ok ok run"
  expect verdicts(List.filled(11, side)) == "{"ok ".repeat(9)}run run"
  expect verdicts([-3, -2, -1, 0, 1, 2, 3, 3].map(n => n * side)) == "{"ok ".repeat(6)}trend ok"
}

test "an exact reading ends a run, and a tie ends a trend" {
  expect not verdicts(List.filled(9, 1) + [0] + List.filled(9, 1)).contains("run")
  expect not verdicts([-5, -4, -3, -2, -1, -1, 0, 1, 2, 3, 4]).contains("trend")
  expect not verdicts(List.filled(30, 0)).contains("r")
}

test "each component has its own limits, and is charted even when another fails" {
  var chart = Chart(cement.components)
  expect chart.check([64, 22.6]) == Fault { rule: :large_error, component: "SiO2" }
  expect chart.check([64, 21]) is none
  expect chart.check([1_000_000, 19.9]) == Fault { rule: :large_error, component: "CaO" }
  expect chart.check([64, 19.9]) == Fault { rule: :run, component: "SiO2" }
}

// A stretch of readings that starts somewhere and drifts, so that runs and trends are common.
type Stretch { start: Start, slope: Slope, size: StretchSize }
type Start = Int where -32 <= it <= 32
type Slope = Int where -2 <= it <= 2
type StretchSize = Int where 1 <= it <= 11

// Counts how long each pattern has lasted, and keeps no window of readings.
fn model(errors: [Int]) -> Text {
  var words = List<Text>()
  var over = [0; 3], under = [0; 3], rises = 0, falls = 0
  for i, tenths in errors {
    for sds in 0..3 {
      over[sds] = if tenths > 10 * sds { over[sds] + 1 } else { 0 }
      under[sds] = if tenths < -10 * sds { under[sds] + 1 } else { 0 }
    }

    rises = if i > 0 and tenths > errors[i - 1] { rises + 1 } else { 0 }
    falls = if i > 0 and tenths < errors[i - 1] { falls + 1 } else { 0 }
    is_run = [over, under].any(side => side[0] >= 10 or side[1] >= 4 or side[2] >= 2)
    words.push(
      if tenths.abs() > 30 {
        "large-error"
      } else if is_run {
        "run"
      } else if max(rises, falls) >= 6 {
        "trend"
      } else {
        "ok"
      }
    )
  }

  words.join(" ")
}

test "the chart agrees with a model" (stretches: List<Stretch>) {
  errors = stretches.flat_map(part => List.filled_by(part.size, i => part.start + part.slope * i))
  expect verdicts(errors) == model(errors)
}
