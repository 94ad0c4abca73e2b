// An analyzer that passes its checks, but can't measure a sample.
import tasks
import server/scenarios { close }
import ../main { with_either_relay }
import ./bench { ask_beside_busy_analyzer, dial_in }
import ./helpers { call_in, finals_from, logged, receive, send, too_high }

with scenarios

test "a jammed analyzer's samples are recalled, and go to another that's in service" {
  with_either_relay(() => {
    var (first, second) = ask_beside_busy_analyzer("r1 r2 r3 r4 r5 r6 r7")
    for batch in ["r1 r2 r3 r4 r5", "r6 r7"] {
      first.jam_on(batch)
      first.pass(1)
    }

    requests = List.filled_by(7, i => "{i + 2} r{i + 1}")
    expect receive("kiln-1") == requests.map(each => "recalled {each} xrf-1 unable\n").join("")
    expect first.given() is none and logged("unable").size == 7

    second.work("first r1 r2 r3 r4 check r5 r6 r7 check")
    expect receive("kiln-1") == finals_from("xrf-2", ["1 first"] + requests.map(each => each[..]))
  })
}

test "`unable` is final at once if the only other analyzer is resting" {
  with_either_relay(() => {
    var second = dial_in("xrf-2", checks: 0)
    second.reply("check", too_high)
    _ = call_in("kiln-1")
    _ = send("kiln-1", "measure lump\n")
    var first = dial_in("xrf-1", checks: 3)
    first.jam_on("lump")
    first.pass(1)
    expect receive("kiln-1") == "final 1 lump xrf-1 unable\n"
  })
}

test "a sample that's recalled as `unable` goes at once to an idle analyzer, urgent or not" {
  with_either_relay(() => {
    var first = dial_in("xrf-1", checks: 3)
    _ = call_in("kiln-1")
    _ = send("kiln-1", "{each("measure", "urgent")} lump\n")
    var second = dial_in("xrf-2", checks: 3)
    first.jam_on("lump")
    first.pass(1)
    second.work("lump check")
    expect receive("kiln-1") == "recalled 1 lump xrf-1 unable\n" + finals_from("xrf-2", ["1 lump"])
  })
}

test "an `unable` try doesn't count, and the sample goes back when no other is in service" {
  with_either_relay(() => {
    var (first, _) = ask_beside_busy_analyzer("lump")
    expect send("kiln-1", "drop 1\n") == "dropped 1 first\n"
    first.jam_on("lump")
    first.pass(1)
    expect receive("kiln-1") == "recalled 2 lump xrf-1 unable\n" and first.given() is none

    close("xrf-2")
    for told in ["", "", "abandoned 2 lump\n"] {
      expect first.given() == "lump"
      first.redial(checks: 1)
      expect receive("kiln-1") == told
    }
  })
}

test "a failed check doesn't use up the recall as `unable`, and a dropped request gets none" {
  with_either_relay(() => {
    var (first, second) = ask_beside_busy_analyzer("lump clod")
    first.jam_on("lump clod")
    first.reply("check", too_high)
    expect receive("kiln-1").starts_with("recalled 2 lump xrf-1 large-error CaO\n")

    first.redial(checks: 3)
    second.jam_on("first lump clod")
    expect send("kiln-1", "drop 1\ndrop 3\n") == "dropped 1 first\ndropped 3 clod\n"
    second.pass(1)
    expect receive("kiln-1") == "recalled 2 lump xrf-2 unable\n" and first.given() == "lump"
    expect logged("unable") == ["recalled 2 lump: xrf-2 was unable to measure it"]
  })
}

test "if the other analyzer hangs up just as an `unable` is settled, the request ends once" {
  with_either_relay(() => {
    var (first, _) = ask_beside_busy_analyzer("lump")
    _ = send("kiln-1", "drop 1\n")
    first.jam_on("lump")
    simulate(only: [], () => tasks.all(() => first.pass(1), () => close("xrf-2")))

    var told = receive("kiln-1")
    if told == "recalled 2 lump xrf-1 unable\n" {
      first.jam_on("lump")
      first.pass(1)
      told = receive("kiln-1")
    }

    expect told == "final 2 lump xrf-1 unable\n" and first.given() is none
  })
}
