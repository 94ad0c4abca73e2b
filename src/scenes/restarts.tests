// What a stop, a kill or a power cut keeps, and what it forgets.
import server/scenarios { close, count_files_containing, server_log, start }
import ../main { analyzer_tokens, operator_tokens, with_relay, with_saving_relay }
import ./bench { ask_beside_busy_analyzer, dial_in, hold_answer }
import ./helpers {
  Stop, call_again, call_in, certified, finals_from, logged, raw_mix, receive, restart, send,
  send_many, too_high, with_lime,
}

with scenarios

// ## Requests

test "a restart keeps operators' requests and the last ticket, and no answer that was held" {
  with_saving_relay(() => {
    var first = hold_answer()
    first.pass(1)
    expect send("kiln-1", "measure dust\n").ends_with("queued 2 dust\n")
    first.reply("dust", too_high)
    expect first.given() == "check"
    expect send("guest", "measure slag\n") == "queued 3 slag\n"

    restart(each(Stop.all))
    expect call_again("kiln-1") == ["final 1 meal xrf-1 {raw_mix}", "queued 2 dust"]
    first.redial(checks: 1)
    first.reply("dust", raw_mix)
    expect receive("kiln-1") == ""
    first.pass(1)
    expect first.given() is none
    expect send("kiln-1", "measure meal\n") == "final 2 dust xrf-1 {raw_mix}\nqueued 4 meal\n"
  })
}

test "a restart keeps what has counted against a sample, and doesn't count itself" {
  with_saving_relay(() => {
    _ = call_in("kiln-1")
    _ = send("kiln-1", "measure lump\n")
    var first = dial_in("xrf-1", checks: 3)
    for _ in 0..2 {
      expect first.given() == "lump"
      first.redial(checks: 1)
    }

    for stop in Stop.all {
      expect first.given() == "lump"
      restart(stop)
      expect call_again("kiln-1") == ["queued 1 lump"]
      first.redial(checks: 1)
    }

    expect first.given() == "lump"
    close("xrf-1")
    expect receive("kiln-1") == "abandoned 1 lump\n"
    restart(each(Stop.all))
    expect call_again("kiln-1") == ["abandoned 1 lump"]
  })
}

test "a request is still urgent after a restart, and its check comes even if it's dropped" {
  with_saving_relay(() => {
    _ = call_in("kiln-1")
    told = send("kiln-1", "measure meal\nurgent slip\nurgent upset\ndrop 2\n")
    expect told.ends_with("dropped 2 slip\n")
    for _ in 0..each(1, 2) { restart(each(Stop.all)) }
    expect call_again("kiln-1") == ["queued 1 meal", "queued 3 upset"]

    var first = dial_in("xrf-1", checks: 3)
    expect first.given() == "upset" and send("kiln-1", "drop 3\n") == "dropped 3 upset\n"
    first.work("upset check meal check")
    expect receive("kiln-1") == finals_from("xrf-1", ["1 meal"])
  })
}

test "`unable` is recalled in its batch's order, and only once, even across a restart" {
  with_saving_relay(() => {
    var (first, second) = ask_beside_busy_analyzer("meal lump dust")
    first.work("meal")
    first.jam_on("lump")
    first.work("dust check")
    expect receive("kiln-1").lines() == [
      "final 2 meal xrf-1 {raw_mix}",
      "recalled 3 lump xrf-1 unable",
      "final 4 dust xrf-1 {raw_mix}",
    ]

    for _ in 0..each(1, 2) { restart(each(Stop.all)) }
    _ = call_again("kiln-1")
    first.redial(checks: 1)
    second.redial(checks: 1)
    expect first.given() == "first" and second.heard == "measure 2 lump 3\n"
    second.jam_on("lump")
    second.pass(1)
    expect receive("kiln-1") == "final 3 lump xrf-2 unable\n"
  })
}

test "an operator's quota is the same after a restart" {
  set_time_limit(120s)
  with_saving_relay(() => {
    _ = call_in("kiln-1")
    send_many("kiln-1", "measure meal\n".repeat(1000), last: "queued 1000 meal\n")
    var first = dial_in("xrf-1", checks: 3)
    while first.given() is some(label) { first.reply(label, certified) }
    finals = receive("kiln-1").lines().map(line => Text(line))
    expect finals.size == 1000 and send("kiln-1", "measure meal\n") == "busy meal\n"

    restart(:sigterm)
    expect call_again("kiln-1") == finals
    expect send("kiln-1", "measure meal\ndrop 7\nmeasure meal\nmeasure meal\n")
      == "busy meal\ndropped 7 meal\nqueued 1001 meal\nbusy meal\n"
  })
}

test "an operator can't tell what another has kept, before or after a restart" {
  with_saving_relay(() => {
    _ = call_in("kiln-1")
    _ = send("kiln-1", "measure {each("meal", "dust")}\n")
    _ = call_in("kiln-2")
    expect send("kiln-2", "measure meal\n") == "queued 2 meal\n"
    if each(false, true) { _ = send("kiln-1", "drop 1\n") }

    restart(:kill)
    expect call_again("kiln-2") == ["queued 2 meal"]
    expect send("kiln-2", "drop 1\n") == "unknown 1\n"
  })
}

// ## Analyzers

test "a restart doesn't clear a failure" {
  with_saving_relay(() => {
    var first = dial_in("xrf-1", checks: 0)
    first.reply("check", too_high)
    expect first.given() is none
    restart(each(Stop.all))
    _ = send("ann", "measure meal\n")

    // A new analyzer would pass with this reading, but it makes a run with the one that failed.
    first.redial(checks: 0)
    first.reply("check", with_lime("64.45"))
    expect first.given() is none and logged("run CaO").size == 1
    first.redial(checks: 3)
    expect first.heard == "measure 4 meal 1\n"
  })
}

test "a restart keeps an analyzer's chart and its count of passes" {
  with_saving_relay(() => {
    a_little_high = with_lime("64.25")
    var first = dial_in("xrf-1", checks: 0)
    for done in 0..9 {
      if done >= 3 { first.redial(checks: 0) }
      first.reply("check", a_little_high)
    }

    stop = each(Stop.all)
    restart(stop)
    _ = call_in("kiln-1")
    _ = send("kiln-1", "measure meal\n")
    first.redial(checks: 0)
    first.reply("check", a_little_high)
    expect first.given() is none
    expect server_log(0).has(`"xrf-1" failed a check: "run CaO", 0 recalled`)

    // Nobody has been told of that failure.
    if each(false, true) { restart(stop) }
    first.redial(checks: 2)
    expect first.given() == "check"
    restart(:kill)
    first.redial(checks: 1)
    expect first.given() == "meal"
  })
}

// ## Other tokens

test "a name that leaves the tokens keeps its chart or its requests, and no token is saved" {
  with_saving_relay(() => {
    var first = hold_answer()
    start(["ANALYZER_TOKENS=xrf-2:secret-token-of-xrf-2", "OPERATOR_TOKENS=bo:secret-token-of-bo"])
    expect send("gone", "operator secret-token-of-kiln-1\n") == "bye bad-token\n"
    expect call_in("bo") == []

    start([analyzer_tokens, operator_tokens])
    expect call_again("kiln-1") == ["queued 1 meal"]
    first.redial(checks: 1)
    expect first.given() == "meal"
    expect count_files_containing("secret-token") == 0 and count_files_containing("kiln-1") > 0
  })
}

test "a name that has left the tokens has its request measured, and finds the final on its return" {
  with_saving_relay(() => {
    _ = call_in("kiln-1")
    expect send("kiln-1", "measure meal\n") == "queued 1 meal\n"

    start(["OPERATOR_TOKENS=kiln-2:secret-token-of-kiln-2"])
    var first = dial_in("xrf-1", checks: 3)
    expect first.heard == "measure 4 meal 1\n"
    first.work("meal check")
    expect call_in("kiln-2") == []

    start([operator_tokens])
    expect call_again("kiln-1") == ["final 1 meal xrf-1 {raw_mix}"]
  })
}

// ## Without a data folder

test "without --data, a restart forgets the requests, the tickets and the passes" {
  with_relay(() => {
    _ = call_in("kiln-1")
    expect send("kiln-1", "measure meal\nmeasure dust\n") == "queued 1 meal\nqueued 2 dust\n"
    var first = dial_in("xrf-1", checks: 3)
    expect first.given() == "meal"

    restart(:sigterm)
    expect call_again("kiln-1") == []
    expect send("kiln-1", "drop 2\nmeasure slag\n") == "unknown 2\nqueued 1 slag\n"
    first.redial(checks: 3)
    expect first.heard == "measure 4 slag 1\n"
  })
}

test "without --data, an analyzer that had failed needs three passes after a restart, as if new" {
  with_relay(() => {
    var first = dial_in("xrf-1", checks: 0)
    first.reply("check", too_high)
    expect first.given() is none
    restart(:kill)
    _ = send("ann", "measure meal\n")
    first.redial(checks: 0)
    first.reply("check", each(Text(certified), with_lime("64.45")))
    first.pass(2)
    expect first.heard == "measure 4 meal 1\n"
  })
}
