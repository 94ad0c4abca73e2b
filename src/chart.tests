import ./chart_model { Streaks, Stretch }
import ./fixtures { cement }
import ./reference { Millionths }

// Checks readings whose CaO is off by these tenths of a standard deviation. Returns a word for
// each.
fn verdicts(errors: [Int]) -> Text {
  var chart = Chart(cement.components)
  var words = List<Text>()
  for tenths in errors {
    fault = chart.check([Millionths.units(64_000_000 + tenths * 100_000), 21])
    words.push(if fault is some(found) { found.rule.word } else { "ok" })
  }

  words.join(" ")
}

test "each rule, on either side" {
  side = each(1, -1)
  expect verdicts([30, -30, 31].map(n => n * side)) == "ok ok large-error"
  expect verdicts([20, 21, 21, -21].map(n => n * side)) == "ok ok run ok"
  expect verdicts([10, 11, 11, 11, 11].map(n => n * side)) == "ok ok ok ok run"
  expect verdicts(List.filled(11, side)) == "{"ok ".repeat(9)}run run"
  expect verdicts([-3, -2, -1, 0, 1, 2, 3, 3].map(n => n * side)) == "{"ok ".repeat(6)}trend ok"
}

test "an exact reading ends a run, and a tie ends a trend" {
  expect not verdicts(List.filled(9, 1) + [0] + List.filled(9, 1)).contains("run")
  expect not verdicts([-5, -4, -3, -2, -1, -1, 0, 1, 2, 3, 4]).contains("trend")
  expect not verdicts(List.filled(30, 0)).contains("r")
}

test "each component has its own limits, and is charted even when another fails" {
  var chart = Chart(cement.components)
  expect chart.check([64, 22.6]) == Fault { rule: :large_error, component: "SiO2" }
  expect chart.check([64, 21]) is none
  expect chart.check([1_000_000, 19.9]) == Fault { rule: :large_error, component: "CaO" }
  expect chart.check([64, 19.9]) == Fault { rule: :run, component: "SiO2" }
}

test "the chart agrees with a model" (stretches: List<Stretch>) {
  errors = stretches.flat_map(stretch => stretch.errors())
  var model = Streaks {}
  expect verdicts(errors) == errors.map(tenths => model.add(tenths)).join(" ")
}
