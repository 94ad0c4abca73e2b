// Where a recalled sample goes next.
import server/scenarios { close, wait }
import ../main { with_relay }
import ./bench { Bench, dial_in }
import ./helpers { raw_mix, receive, send, too_high }

with scenarios

test "a doubtful answer is measured again elsewhere while its caller waits" {
  with_relay(() => {
    _ = send("ann", "measure meal\n")
    var first = dial_in("xrf-1", checks: 3), second = dial_in("xrf-2", checks: 3)
    expect first.heard == "measure 4 meal 1\n" and second.given() is none
    first.reply("meal", too_high)
    expect first.given() == "check"

    (reply, reason) = each(("result 5 {too_high}", "large-error CaO"), ("unable 5", "no-reading"))
    first.say(reply)
    expect first.given() is none
    expect receive("ann") == "recalled 1 meal xrf-1 {reason}\n"
    expect second.listen() == "measure 4 meal 1\n"
    second.work("meal check")
    expect receive("ann") == "final 1 meal xrf-2 {raw_mix}\n"
  })
}

test "in a lab with one analyzer, a recalled sample goes back to it once it has recovered" {
  with_relay(() => {
    var first = dial_in("xrf-1", checks: 3)
    _ = send("ann", "measure meal\n")
    first.reply("meal", too_high)
    first.reply("check", too_high)
    expect receive("ann") == "recalled 1 meal xrf-1 large-error CaO\n"
    expect first.given() is none

    wait(5m)
    first.pass(3)
    first.reply("meal", raw_mix)
    expect receive("ann") == ""
    first.pass(1)
    expect receive("ann") == "final 1 meal xrf-1 {raw_mix}\n"
  })
}

// xrf-2 is busy with `dust`, and xrf-1 has recovered since `meal` was recalled from it.
fn recall_beside_busy_analyzer() -> (Bench, Bench) {
  var first = dial_in("xrf-1", checks: 3)
  _ = send("ann", "measure meal\n")
  var second = dial_in("xrf-2", checks: 3)
  _ = send("ann", "measure dust\n")
  first.reply("meal", too_high)
  first.reply("check", too_high)
  first.redial(checks: 3)
  expect receive("ann") == "recalled 1 meal xrf-1 large-error CaO\n"
  expect first.given() is none and second.given() == "dust"
  (first, second)
}

test "a recalled sample waits for another analyzer that's in service, even a busy one" {
  with_relay(() => {
    var (first, second) = recall_beside_busy_analyzer()
    second.reply("dust", raw_mix)
    second.reply("meal", raw_mix)
    second.pass(1)
    expect receive("ann") == "final 2 dust xrf-2 {raw_mix}\nfinal 1 meal xrf-2 {raw_mix}\n"
    expect first.given() is none
  })
}

test "a recalled sample goes back at once when the other analyzer hangs up" {
  with_relay(() => {
    var (first, _) = recall_beside_busy_analyzer()
    close("xrf-2")
    first.reply("meal", raw_mix)
    first.reply("dust", raw_mix)
    first.pass(1)
    expect receive("ann") == "final 1 meal xrf-1 {raw_mix}\nfinal 2 dust xrf-1 {raw_mix}\n"
  })
}

test "a recalled sample goes back at once when the other leaves service with no samples" {
  with_relay(() => {
    var second = dial_in("xrf-2", checks: 3)
    wait(5m)
    var first = dial_in("xrf-1", checks: 3)
    _ = send("ann", "measure meal\n")
    first.reply("meal", too_high)
    first.reply("check", too_high)
    first.redial(checks: 3)
    expect first.given() is none and second.given() == "check"

    (connection, line) = each(
      ("xrf-2", "result 4 {too_high}"),
      ("xrf-2", "unable 4"),
      ("xrf-2", "nonsense"),
      ("new", "analyzer secret-token-of-xrf-2"),
    )
    _ = send(connection, "{line}\n")
    expect first.given() == "meal"
  })
}
