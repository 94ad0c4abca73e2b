// When an analyzer is checked, and what fails a check.
import server/scenarios { close, wait, write_bytes }
import ../main { with_relay }
import ./bench { dial_in, hold_answer }
import ./helpers { certified, logged, raw_mix, receive, send, too_high, with_lime }

with scenarios

// ## When a check comes

test "an analyzer passes three checks, and then gets samples with checks slipped in" {
  with_relay("--batch 2", () => {
    var first = dial_in("xrf-1", checks: 3)
    expect first.given() is none
    _ = send("ann", "measure meal\nmeasure clinker\nmeasure dust\n")
    expect first.listen() == "measure 4 meal 1\n"
    first.work("meal")
    expect first.heard == "measure 5 clinker 2\n"
    first.jam_on("clinker")
    first.work("check")
    expect first.heard == "measure 7 dust 3\n"
    first.work("dust check")
    expect first.given() is none
  })
}

test "an idle analyzer is checked every five minutes" {
  with_relay(() => {
    var first = dial_in("xrf-1", checks: 3)
    wait(290s)
    expect first.given() is none
    wait(10s)
    expect first.given() == "check"
  })
}

test "a due check comes before the batch is full" {
  with_relay(() => {
    _ = send("ann", "measure meal\nmeasure clinker\n")
    var first = dial_in("xrf-1", checks: 3)
    expect first.heard == "measure 4 meal 1\n"
    wait(6m)
    first.work("meal")
    expect first.given() == "check"
  })
}

test "a failed analyzer gets only the reference until it has passed three checks" {
  with_relay(() => {
    var first = dial_in("xrf-1", checks: 3)
    expect first.given() is none
    wait(5m)
    first.reply("check", too_high)
    _ = send("ann", "measure meal\n")
    expect first.given() is none

    wait(5m)
    first.pass(3)
    expect first.heard == "measure 8 meal 1\n"
  })
}

// ## What fails a check

test "a reading of the reference that's off the scale fails the check" {
  with_relay(() => {
    var first = hold_answer(for_guest: true)
    first.reply("check", with_lime("9.9e37"))
    expect first.heard == "bye bad-line\n"

    first.redial(checks: 1)
    expect first.given() == "check"
    expect receive("ann") == "recalled 1 meal xrf-1 no-reading\n"
  })
}

type Offset = Int where 0 <= it <= 48  // A place in the sound reply, which is this long.

// The reply is a good one with a part replaced, and may be longer than a line can be.
test "whatever an analyzer replies to the reference, the check passes or it fails" (
  cut: (Offset, Offset),
  junk: List<u8>,
  is_too_long: Bool,
) {
  sound = "result 5 {certified}"
  padding = " ".repeat(if is_too_long { 5000 } else { 0 })
  reply = concat([sound[..min(cut.0, cut.1)], junk, sound[max(cut.0, cut.1)..], padding, "\n"])
  with_relay(() => {
    _ = hold_answer(for_guest: true)
    _ = write_bytes("xrf-1", reply, 1s)

    told = receive("ann")
    _ = send("bob", "measure dust\n")
    var again = dial_in("xrf-1", checks: 1, connection: "new")
    if told == "final 1 meal xrf-1 {raw_mix}\n" {
      expect again.heard == "measure 2 dust 2\n"
    } else {
      expect told.starts_with("recalled 1 meal xrf-1 ")
      again.pass(2)
      expect again.heard == "measure 4 meal 1\n"
    }
  })
}

test "a run or a trend that began on an earlier connection recalls an answer" {
  with_relay(() => {
    // Each of these readings of SiO2 would pass by itself.
    (earlier, opening, closing, reason) = each(
      ("20.6 20.6 20.6 20.672 20.672", "20.672", "20.672", "run SiO2"),
      ("20.57 20.58 20.59 20.6 20.61", "20.62", "20.63", "trend SiO2"),
    )
    var first = dial_in("xrf-1", checks: 0)
    for i, silica in earlier.words().list() {
      if i >= 3 { wait(5m) }
      first.reply("check", certified.replace("20.6", silica))
    }

    close("xrf-1")
    _ = send("ann", "measure meal\n")
    first = dial_in("xrf-1", checks: 0)
    first.reply("check", certified.replace("20.6", opening))
    expect first.heard == "measure 2 meal 1\n"
    first.work("meal")
    first.reply("check", certified.replace("20.6", closing))
    expect first.given() is none
    expect receive("ann") == "recalled 1 meal xrf-1 {reason}\n"
  })
}

test "the log tells the lab which analyzer needs attention" {
  with_relay(() => {
    var first = hold_answer(for_guest: true)
    first.reply("check", too_high)
    close("xrf-1")
    wait(1s)
    expect logged("xrf-1") == [
      `"xrf-1" connected`,
      `"xrf-1" is in service`,
      `"xrf-1" failed a check: "large-error CaO", 1 recalled`,
      `"xrf-1" disconnected`,
    ]
  })
}
