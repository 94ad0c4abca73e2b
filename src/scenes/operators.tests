// Operators who sign in.
import tasks
import server/scenarios { close, wait, write_bytes }
import ../main { with_either_relay }
import ./bench { dial_in, hold_answer }
import ./helpers { call_again, call_in, certified, raw_mix, receive, send, too_high }

with scenarios

test "an operator's requests carry on through a hang-up, and are kept after they end" {
  with_either_relay(() => {
    expect call_in("kiln-1") == []
    expect send("kiln-1", "measure meal\nmeasure dust\n") == "queued 1 meal\nqueued 2 dust\n"
    close("kiln-1")

    var first = dial_in("xrf-1", checks: 3)
    for label in ["meal", "dust", "check"] { first.reply(label, too_high) }
    expect call_in("kiln-1") == ["queued 1 meal", "queued 2 dust"]
    expect receive("kiln-1") == ""
    close("kiln-1")

    var second = dial_in("xrf-2", checks: 3)
    for label in ["meal", "dust"] { second.reply(label, raw_mix) }
    second.pass(1)
    finals = ["final 1 meal xrf-2 {raw_mix}", "final 2 dust xrf-2 {raw_mix}"]
    expect call_in("kiln-1") == finals and call_again("kiln-1") == finals
    expect send("kiln-1", "drop 1\ndrop 1\n") == "dropped 1 meal\nunknown 1\n"
    expect call_again("kiln-1") == finals[1..]
  })
}

test "an operator's requests carry on after a bad line or a timeout" {
  with_either_relay(() => {
    _ = call_in("kiln-1")
    (text, goodbye) = each(
      ("weigh meal\n", "bad-line"),
      ("operator secret-token-of-kiln-2\n", "bad-line"),
      ("x".repeat(5000), "bad-line"),
      ("meas", "timeout"),
    )
    told = send("kiln-1", "measure meal\n{text}")
    wait(2m)
    expect told + receive("kiln-1") == "queued 1 meal\nbye {goodbye}\n"
    expect call_again("kiln-1") == ["queued 1 meal"]
  })
}

test "a second sign-in takes over, and gets the final once" {
  with_either_relay(() => {
    _ = send("old", "operator secret-token-of-kiln-1\nmeasure meal\n")
    expect call_in("kiln-2") == []
    expect call_in("kiln-1") == ["queued 1 meal"]
    reply = write_bytes("old", "", 1s)
    expect reply.bytes() == "bye replaced\n" and reply.is_closed()

    wait(1h)
    var first = dial_in("xrf-1", checks: 3)
    first.reply("meal", raw_mix)
    first.pass(1)
    expect receive("kiln-1") == "final 1 meal xrf-1 {raw_mix}\n" and receive("kiln-2") == ""
  })
}

test "nobody else can drop a request, or tell that it's there" {
  with_either_relay(() => {
    _ = call_in("kiln-1")
    _ = send("kiln-1", "measure meal\n")
    expect send("guest", "measure dust\n") == "queued 2 dust\n"
    has_ended = each(false, true)
    if has_ended {
      var first = dial_in("xrf-1", checks: 3)
      for label in ["meal", "dust", "check"] { first.reply(label, certified) }
    }

    expect call_in("kiln-2") == []
    expect send("kiln-2", "drop 1\ndrop 2\ndrop 9\ndrop 01\n")
      == "unknown 1\nunknown 2\nunknown 9\nbye bad-line\n"
    expect send("stranger", "drop 1\n") == "bye bad-line\n"
    _ = receive("guest")
    expect send("guest", "drop 2\n") == "bye bad-line\n"
    expect call_again("kiln-1")
      == [if has_ended { "final 1 meal xrf-1 {certified}" } else { "queued 1 meal" }]
  })
}

test "a dropped request is given up, whether it's waiting or being measured" {
  with_either_relay(() => {
    _ = call_in("kiln-1")
    _ = send("kiln-1", "measure meal\nmeasure lump\nmeasure dust\n")
    var first = dial_in("xrf-1", checks: 3)
    first.reply("meal", raw_mix)
    expect first.given() == "lump"
    expect send("kiln-1", "drop 2\ndrop 3\n") == "dropped 2 lump\ndropped 3 dust\n"
    first.reply("lump", raw_mix)
    first.reply("check", too_high)
    expect receive("kiln-1") == "recalled 1 meal xrf-1 large-error CaO\n"
  })
}

test "if a request is dropped just as it ends, nothing follows `dropped`" {
  with_either_relay(() => {
    var first = hold_answer()
    (_, told) =
      simulate(only: [], () => tasks.all(() => first.pass(1), () => send("kiln-1", "drop 1\n")))
    expect (told + receive("kiln-1")).trim_prefix("final 1 meal xrf-1 {raw_mix}\n")
      == "dropped 1 meal\n"
    expect call_again("kiln-1") == []
  })
}

test "if an operator signs in twice just as a request ends, the survivor has the final once" {
  with_either_relay(() => {
    var first = hold_answer()
    token = "operator secret-token-of-kiln-1\n"
    (_, a, b) = simulate(
      only: [],
      () => tasks.all(() => first.pass(1), () => send("a", token), () => send("b", token)),
    )
    survivors =
      [a + receive("a"), b + receive("b")].filter(told => not told.ends_with("bye replaced\n"))
    expect survivors.map(told => told.replace("queued 1 meal\n", ""))
      == ["welcome kiln-1 1\nfinal 1 meal xrf-1 {raw_mix}\n"]
  })
}
