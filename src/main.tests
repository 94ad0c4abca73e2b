// These tests run the real main on a simulated network and clock.
import tasks
import server/scenarios { checkpoint, close, run_command, send_sigterm, wait, write_bytes }
import ./scenes/bench { Bench, dial_in, hold_answer }
import ./scenes/helpers {
  ask_for_routine, call_again, call_in, certified, example_reference, finals_from, logged, raw_mix,
  receive, send, send_many, too_high, with_lime,
}

with scenarios

pub const analyzer_tokens = "ANALYZER_TOKENS=xrf-1:secret-token-of-xrf-1,xrf-2:secret-token-of-xrf-2,xrf-3:secret-token-of-xrf-3"

pub const operator_tokens =
  "OPERATOR_TOKENS=kiln-1:secret-token-of-kiln-1,kiln-2:secret-token-of-kiln-2"

// Starts the relay with the example's reference, and runs the scene.
pub fn with_relay(
  options: Str = "",
  tokens: [Str] = [analyzer_tokens, operator_tokens],
  scene: fn(),
) {
  arguments = "--listen 127.0.0.1:8090 --reference reference.json {options}"
  settings = tokens + arguments.words().list()
  scenarios.run(main, settings: settings, files: [("reference.json", example_reference)], scene)
}

pub fn with_saving_relay(options: Str = "", scene: fn()) {
  with_relay("--data lab/data {options}", scene)
}

// Runs the scene both without a data folder and with one.
pub fn with_either_relay(scene: fn()) {
  if each(false, true) { with_saving_relay(scene) } else { with_relay(scene) }
}

test "each request gets a ticket, and a bad line closes the connection" {
  with_relay(() => {
    expect send("ann", "measure meal\nmeasure meal\r\n") == "queued 1 meal\nqueued 2 meal\n"

    reply = write_bytes("ann", "weigh meal\nmeasure meal\n", 1s)
    expect reply.bytes() == "bye bad-line\n"
    expect reply.is_closed()
    expect send("bob", "measure {"x".repeat(5000)}\n") == "bye bad-line\n"
  })
}

test "a client that stalls is dropped, but an operator who is only waiting isn't" {
  with_relay(() => {
    expect send("ann", "measure meal\n") == "queued 1 meal\n"
    expect send("bob", "measure meal\nmeas") == "queued 2 meal\n"
    expect receive("silent") == ""
    wait(5m)
    expect receive("bob") == "bye timeout\n" and receive("silent") == "bye timeout\n"
    expect send("ann", "measure dust\n") == "queued 3 dust\n"
  })
}

test "operators who call at once get different tickets" {
  with_relay(() => {
    replies = simulate(only: [], () => tasks.map_index(3, i => send("caller-{i}", "measure m\n")))
    expect replies.sorted() == ["queued 1 m\n", "queued 2 m\n", "queued 3 m\n"]
  })
}

test "a shutdown tells a waiting operator, and doesn't wait for them" {
  with_relay(() => {
    expect send("ann", "measure meal\n") == "queued 1 meal\n"
    since = checkpoint()
    send_sigterm()
    expect since.exit_codes() == [0]
    expect checkpoint().at - since.at < 1000
    expect receive("ann") == "bye stopping\n"
  })
}

test "an analyzer needs its token" {
  with_relay(() => {
    reply = write_bytes("stranger", "analyzer xrf-1\n", 1s)
    expect reply.bytes() == "bye bad-token\n" and reply.is_closed()
  })
}

test "an analyzer passes three checks, and then gets samples with checks slipped in" {
  with_relay("--batch 2", () => {
    var first = dial_in("xrf-1", checks: 3)
    expect first.given() is none
    _ = send("ann", "measure meal\nmeasure clinker\nmeasure dust\n")
    expect first.listen() == "measure 4 meal 1\n"
    first.work("meal")
    expect first.heard == "measure 5 clinker 2\n"
    first.jam_on("clinker")
    first.work("check")
    expect first.heard == "measure 7 dust 3\n"
    first.work("dust check")
    expect first.given() is none
  })
}

test "an analyzer that breaks the protocol is dropped, and its sample goes to another" {
  with_relay(() => {
    _ = send("ann", "measure meal\n")
    var first = dial_in("xrf-1", checks: 3), second = dial_in("xrf-2", checks: 3)
    expect first.heard == "measure 4 meal 1\n" and second.given() is none

    first.say(each("result 3 {certified}", "result 4 CaO=64", "unable 4 today", "measure meal", ""))
    expect first.heard == "bye bad-line\n"
    expect second.listen() == "measure 4 meal 1\n"
  })
}

test "a reply when there's no job is refused" {
  with_relay(() => {
    var first = dial_in("xrf-1", checks: 3)
    expect first.given() is none
    first.say("result 4 {certified}")
    expect first.heard == "bye bad-line\n"
  })
}

test "a second connection takes over, and a failed analyzer is still failed on it" {
  with_relay(() => {
    _ = send("ann", "measure meal\n")
    var earlier = dial_in("xrf-1", checks: 0, connection: "old")
    if each(true, false) {
      earlier.reply("check", too_high)
      expect earlier.given() is none
    }

    expect dial_in("xrf-1", checks: 3).heard == "measure 4 meal 1\n"
    expect earlier.listen() == "bye replaced\n"
  })
}

test "answers reach their own callers, and only once the closing check has passed" {
  with_relay(() => {
    _ = send("ann", "measure meal\n")
    _ = send("bob", "measure meal\n")
    var first = dial_in("xrf-1", checks: 3)
    expect first.heard == "measure 4 meal 1\n"
    first.reply("meal", "Fe2O3=2.1 Al2O3=3.4 SiO2=13.90 CaO=43.1")
    first.jam_on("meal")
    expect first.given() == "check"
    wait(2m)
    expect receive("ann") == "" and receive("bob") == ""

    first.pass(1)
    expect receive("ann") == "final 1 meal xrf-1 {raw_mix}\n"
    expect receive("bob") == "final 2 meal xrf-1 unable\n"
  })
}

test "a reading of the reference that's off the scale fails the check" {
  with_relay(() => {
    var first = hold_answer(for_guest: true)
    first.reply("check", with_lime("9.9e37"))
    expect first.heard == "bye bad-line\n"

    first.redial(checks: 1)
    expect first.given() == "check"
    expect receive("ann") == "recalled 1 meal xrf-1 no-reading\n"
  })
}

type Offset = Int where 0 <= it <= 48  // A place in the sound reply, which is this long.

// The reply is a good one with a part replaced, and may be longer than a line can be.
test "whatever an analyzer replies to the reference, the check passes or it fails" (
  cut: (Offset, Offset),
  junk: List<u8>,
  is_too_long: Bool,
) {
  sound = "result 5 {certified}"
  padding = " ".repeat(if is_too_long { 5000 } else { 0 })
  reply = concat([sound[..min(cut.0, cut.1)], junk, sound[max(cut.0, cut.1)..], padding, "\n"])
  with_relay(() => {
    _ = hold_answer(for_guest: true)
    _ = write_bytes("xrf-1", reply, 1s)

    told = receive("ann")
    _ = send("bob", "measure dust\n")
    var again = dial_in("xrf-1", checks: 1, connection: "new")
    if told == "final 1 meal xrf-1 {raw_mix}\n" {
      expect again.heard == "measure 2 dust 2\n"
    } else {
      expect told.starts_with("recalled 1 meal xrf-1 ")
      again.pass(2)
      expect again.heard == "measure 4 meal 1\n"
    }
  })
}

test "an answer isn't released by a check on a later connection" {
  with_relay(() => {
    var first = hold_answer(for_guest: true)
    first.redial(checks: 1)
    expect first.heard == "measure 2 meal 1\n"
    expect receive("ann") == ""
  })
}

test "a run or a trend that began on an earlier connection recalls an answer" {
  with_relay(() => {
    // Each of these readings of SiO2 would pass by itself.
    (earlier, opening, closing, reason) = each(
      ("20.6 20.6 20.6 20.672 20.672", "20.672", "20.672", "run SiO2"),
      ("20.57 20.58 20.59 20.6 20.61", "20.62", "20.63", "trend SiO2"),
    )
    var first = dial_in("xrf-1", checks: 0)
    for i, silica in earlier.words().list() {
      if i >= 3 { wait(5m) }
      first.reply("check", certified.replace("20.6", silica))
    }

    close("xrf-1")
    _ = send("ann", "measure meal\n")
    first = dial_in("xrf-1", checks: 0)
    first.reply("check", certified.replace("20.6", opening))
    expect first.heard == "measure 2 meal 1\n"
    first.work("meal")
    first.reply("check", certified.replace("20.6", closing))
    expect first.given() is none
    expect receive("ann") == "recalled 1 meal xrf-1 {reason}\n"
  })
}

test "a caller who hangs up gives up their samples" {
  with_relay(() => {
    _ = send("ann", "measure meal\nmeasure clinker\n")
    var first = dial_in("xrf-1", checks: 3)
    expect first.heard == "measure 4 meal 1\n"
    close("ann")
    expect send("bob", "measure dust\n") == "queued 3 dust\n"

    first.reply("meal", too_high)
    expect first.heard == "measure 5 dust 3\n"
    first.work("dust check")
    expect receive("bob") == "final 3 dust xrf-1 {raw_mix}\n"
  })
}

test "an idle analyzer is checked every five minutes" {
  with_relay(() => {
    var first = dial_in("xrf-1", checks: 3)
    wait(290s)
    expect first.given() is none
    wait(10s)
    expect first.given() == "check"
  })
}

test "a due check comes before the batch is full" {
  with_relay(() => {
    _ = send("ann", "measure meal\nmeasure clinker\n")
    var first = dial_in("xrf-1", checks: 3)
    expect first.heard == "measure 4 meal 1\n"
    wait(6m)
    first.work("meal")
    expect first.given() == "check"
  })
}

test "a failed analyzer gets only the reference until it has passed three checks" {
  with_relay(() => {
    var first = dial_in("xrf-1", checks: 3)
    expect first.given() is none
    wait(5m)
    first.reply("check", too_high)
    _ = send("ann", "measure meal\n")
    expect first.given() is none

    wait(5m)
    first.pass(3)
    expect first.heard == "measure 8 meal 1\n"
  })
}

test "an analyzer that goes silent loses its sample to another" {
  with_relay(() => {
    _ = send("ann", "measure meal\n")
    var first = dial_in("xrf-1", checks: 3)
    expect first.heard == "measure 4 meal 1\n"
    wait(9m)
    var second = dial_in("xrf-2", checks: 3)
    expect second.given() is none

    _ = send("xrf-1", each("", "result 4 CaO="))
    wait(1m)
    expect first.listen() == "bye timeout\n"
    expect second.listen() == "measure 4 meal 1\n"
  })
}

test "the log tells the lab which analyzer needs attention" {
  with_relay(() => {
    var first = hold_answer(for_guest: true)
    first.reply("check", too_high)
    close("xrf-1")
    wait(1s)
    expect logged("xrf-1") == [
      `"xrf-1" connected`,
      `"xrf-1" is in service`,
      `"xrf-1" failed a check: "large-error CaO", 1 recalled`,
      `"xrf-1" disconnected`,
    ]
  })
}

// ## Samples that come back

test "an abandoned request frees a place in its caller's quota" {
  set_time_limit(120s)
  with_relay(() => {
    expect send("ann", "measure lump\n".repeat(1001)).ends_with("queued 1000 lump\nbusy lump\n")

    // Each sample is tried twice, and then goes behind the others.
    var first = dial_in("xrf-1", checks: 3)
    for _ in 0..2000 {
      expect first.given() == "lump"
      first.redial(checks: 1)
    }

    expect first.given() == "lump" and receive("ann") == ""
    close("xrf-1")
    expect receive("ann") == "abandoned 1 lump\n"
    expect send("ann", "measure lump\n".repeat(2)) == "queued 1001 lump\nbusy lump\n"
  })
}

// ## Operators who sign in

test "an operator's requests carry on through a hang-up, and are kept after they end" {
  with_either_relay(() => {
    expect call_in("kiln-1") == []
    expect send("kiln-1", "measure meal\nmeasure dust\n") == "queued 1 meal\nqueued 2 dust\n"
    close("kiln-1")

    var first = dial_in("xrf-1", checks: 3)
    for label in ["meal", "dust", "check"] { first.reply(label, too_high) }
    expect call_in("kiln-1") == ["queued 1 meal", "queued 2 dust"]
    expect receive("kiln-1") == ""
    close("kiln-1")

    var second = dial_in("xrf-2", checks: 3)
    for label in ["meal", "dust"] { second.reply(label, raw_mix) }
    second.pass(1)
    finals = ["final 1 meal xrf-2 {raw_mix}", "final 2 dust xrf-2 {raw_mix}"]
    expect call_in("kiln-1") == finals and call_again("kiln-1") == finals
    expect send("kiln-1", "drop 1\ndrop 1\n") == "dropped 1 meal\nunknown 1\n"
    expect call_again("kiln-1") == finals[1..]
  })
}

test "an operator's requests carry on after a bad line or a timeout" {
  with_either_relay(() => {
    _ = call_in("kiln-1")
    (text, goodbye) = each(
      ("weigh meal\n", "bad-line"),
      ("operator secret-token-of-kiln-2\n", "bad-line"),
      ("x".repeat(5000), "bad-line"),
      ("meas", "timeout"),
    )
    told = send("kiln-1", "measure meal\n{text}")
    wait(2m)
    expect told + receive("kiln-1") == "queued 1 meal\nbye {goodbye}\n"
    expect call_again("kiln-1") == ["queued 1 meal"]
  })
}

test "a second sign-in takes over, and gets the final once" {
  with_either_relay(() => {
    _ = send("old", "operator secret-token-of-kiln-1\nmeasure meal\n")
    expect call_in("kiln-2") == []
    expect call_in("kiln-1") == ["queued 1 meal"]
    reply = write_bytes("old", "", 1s)
    expect reply.bytes() == "bye replaced\n" and reply.is_closed()

    wait(1h)
    var first = dial_in("xrf-1", checks: 3)
    first.reply("meal", raw_mix)
    first.pass(1)
    expect receive("kiln-1") == "final 1 meal xrf-1 {raw_mix}\n" and receive("kiln-2") == ""
  })
}

test "nobody else can drop a request, or tell that it's there" {
  with_either_relay(() => {
    _ = call_in("kiln-1")
    _ = send("kiln-1", "measure meal\n")
    expect send("guest", "measure dust\n") == "queued 2 dust\n"
    has_ended = each(false, true)
    if has_ended {
      var first = dial_in("xrf-1", checks: 3)
      for label in ["meal", "dust", "check"] { first.reply(label, certified) }
    }

    expect call_in("kiln-2") == []
    expect send("kiln-2", "drop 1\ndrop 2\ndrop 9\ndrop 01\n")
      == "unknown 1\nunknown 2\nunknown 9\nbye bad-line\n"
    expect send("stranger", "drop 1\n") == "bye bad-line\n"
    _ = receive("guest")
    expect send("guest", "drop 2\n") == "bye bad-line\n"
    expect call_again("kiln-1")
      == [if has_ended { "final 1 meal xrf-1 {certified}" } else { "queued 1 meal" }]
  })
}

test "a dropped request is given up, whether it's waiting or being measured" {
  with_either_relay(() => {
    _ = call_in("kiln-1")
    _ = send("kiln-1", "measure meal\nmeasure lump\nmeasure dust\n")
    var first = dial_in("xrf-1", checks: 3)
    first.reply("meal", raw_mix)
    expect first.given() == "lump"
    expect send("kiln-1", "drop 2\ndrop 3\n") == "dropped 2 lump\ndropped 3 dust\n"
    first.reply("lump", raw_mix)
    first.reply("check", too_high)
    expect receive("kiln-1") == "recalled 1 meal xrf-1 large-error CaO\n"
  })
}

test "if a request is dropped just as it ends, nothing follows `dropped`" {
  with_either_relay(() => {
    var first = hold_answer()
    (_, told) =
      simulate(only: [], () => tasks.all(() => first.pass(1), () => send("kiln-1", "drop 1\n")))
    expect (told + receive("kiln-1")).trim_prefix("final 1 meal xrf-1 {raw_mix}\n")
      == "dropped 1 meal\n"
    expect call_again("kiln-1") == []
  })
}

test "if an operator signs in twice just as a request ends, the survivor has the final once" {
  with_either_relay(() => {
    var first = hold_answer()
    token = "operator secret-token-of-kiln-1\n"
    (_, a, b) = simulate(
      only: [],
      () => tasks.all(() => first.pass(1), () => send("a", token), () => send("b", token)),
    )
    survivors =
      [a + receive("a"), b + receive("b")].filter(told => not told.ends_with("bye replaced\n"))
    expect survivors.map(told => told.replace("queued 1 meal\n", ""))
      == ["welcome kiln-1 1\nfinal 1 meal xrf-1 {raw_mix}\n"]
  })
}

test "an operator needs their own kind of token" {
  with_either_relay(() => {
    line = each("operator secret-token-of-xrf-1", "analyzer secret-token-of-kiln-1", "operator ")
    reply = write_bytes("stranger", "{line}\nmeasure meal\n", 1s)
    expect reply.bytes() == "bye bad-token\n" and reply.is_closed()
  })
}

test "without OPERATOR_TOKENS, no operator can sign in, and other callers are still served" {
  with_relay(tokens: [analyzer_tokens], () => {
    expect send("ann", "operator secret-token-of-xrf-1\n") == "bye bad-token\n"
    expect send("bob", "measure meal\n") == "queued 1 meal\n"
    var first = dial_in("xrf-1", checks: 3)
    first.work("meal check")
    expect receive("bob") == finals_from("xrf-1", ["1 meal"])
  })
}

// ## Urgent samples

test "an urgent request needs one of its operator's places" {
  set_time_limit(120s)
  with_saving_relay(() => {
    ask_for_routine(1000)
    expect send("kiln-1", "urgent upset\ndrop 7\nurgent upset\n")
      == "busy upset\ndropped 7 r7\nqueued 1001 upset\n"
    var first = dial_in("xrf-1", checks: 3)
    expect first.given() == "upset"
  })
}

// ## Telling cups apart

// The reading of a cup that's like no other.
fn reading_of_cup(ticket: Int) -> Text { raw_mix.replace("CaO=43.1", "CaO={ticket}") }

test "samples with the same label, or the reference's, are told apart by their tickets" {
  with_either_relay(() => {
    expect call_in("kiln-1") == [] and call_in("kiln-2") == []
    expect send("kiln-1", "measure meal\n") == "queued 1 meal\n"
    expect send("kiln-2", "urgent meal\n") == "queued 2 meal\n"
    expect send("guest", "measure meal\n") == "queued 3 meal\n"
    expect send("kiln-1", "measure ref-cement\n") == "queued 4 ref-cement\n"

    var first = dial_in("xrf-1", checks: 3)
    for (line, job, reading) in [
      ("measure 4 meal 2", "meal", reading_of_cup(2)),
      ("measure 5 ref-cement", "check", Text(certified)),
      ("measure 6 meal 1", "meal", reading_of_cup(1)),
      ("measure 7 meal 3", "meal", reading_of_cup(3)),
      ("measure 8 ref-cement 4", "ref-cement", reading_of_cup(4)),
      ("measure 9 ref-cement", "check", Text(certified)),
    ] {
      expect first.heard == "{line}\n"
      first.reply(job, reading)
    }

    expect receive("kiln-1")
      == "final 1 meal xrf-1 {reading_of_cup(1)}\nfinal 4 ref-cement xrf-1 {reading_of_cup(4)}\n"
    expect receive("kiln-2") == "final 2 meal xrf-1 {reading_of_cup(2)}\n"
    expect receive("guest") == "final 3 meal xrf-1 {reading_of_cup(3)}\n"
  })
}

type Asker = kiln_1 | kiln_1_urgently | kiln_2 | guest
type Label = meal | dust | same_as_reference
type Cups = List<(Asker, Label)> where it.size <= 8
type Slip = none_at_all | hangs_up | fails_check
type Slips = List<Slip> where it.size <= 2  // Any more could get a sample abandoned.

// Goes by the job's line alone. It measures the cup in the rack that has the label and ticket, or
// else the reference, and slips at most once.
fn measure_from(edit bench: Bench, rack: Map<Text, Text>, slip: Slip) {
  while bench.given() is some(job) {
    if job != "check" {
      cup = bench.heard.words().list()[2..].join(" ")
      expect rack.has(cup)
      bench.reply(job, rack[cup])
      continue
    }

    match slip {
      :none_at_all => bench.pass(1)
      :hangs_up => return bench.redial(checks: 1)
      :fails_check => {
        bench.reply("check", "CaO=NaN")
        return bench.redial(checks: 3)
      }
    }
  }
}

test "whatever the labels are, each final is the reading of its own request's cup" (
  cups: Cups,
  slips: Slips,
) {
  with_relay(() => {
    expect call_in("kiln-1") == [] and call_in("kiln-2") == []
    var rack = Map<Text, Text>(), finals = Map<Text, List<Text>>()
    for i, (asker, kind) in cups {
      (caller, verb) = match asker {
        :kiln_1 => ("kiln-1", "measure")
        :kiln_1_urgently => ("kiln-1", "urgent")
        :kiln_2 => ("kiln-2", "measure")
        :guest => ("guest", "measure")
      }

      (ticket, label) = (i + 1, if kind is :same_as_reference { "ref-cement" } else { kind.name })
      expect send(caller, "{verb} {label}\n") == "queued {ticket} {label}\n"
      rack["{label} {ticket}"] = reading_of_cup(ticket)
      finals.get_or_insert(caller, []).push("final {ticket} {label} xrf-1 {reading_of_cup(ticket)}")
    }

    var first = dial_in("xrf-1", checks: 3)
    for slip in slips + [Slip.none_at_all] { measure_from(edit first, rack, slip) }
    for caller, lines in finals {
      told = receive(caller).lines().map(line => Text(line))
      expect told.filter(line => not line.starts_with("recalled ")).sorted() == lines
    }
  })
}

// ## A full lab

test "strangers who fill the lab don't keep an operator out" {
  set_time_limit(120s)
  with_saving_relay(() => {
    for i in 1..=10 {
      send_many("stranger-{i}", "measure junk\n".repeat(1000), last: "queued {i * 1000} junk\n")
    }

    _ = call_in("kiln-1")
    expect send("kiln-1", "urgent upset\n") == "queued 10001 upset\n"
    expect send("kiln-1", "measure meal\n") == "queued 10002 meal\n"
    expect send("stranger-11", "measure dust\n") == "busy dust\n"
    expect dial_in("xrf-1", checks: 3).heard == "measure 4 upset 10001\n"
  })
}

// ## What others can see

// Every byte that Bob gets is fixed, refusals included, however Ann's sample varies.
test "an operator can't tell what another's sample is, or how it came out" {
  with_relay(() => {
    label = each("meal", "dust", "ref-cement", "x".repeat(64))
    reply = each("result 4 {certified}", "result 4 {with_lime("-1000000")}", "unable 4")
    _ = send("ann", "measure {label}\n")
    expect send("bob", "measure meal\n") == "queued 2 meal\n"
    var first = dial_in("xrf-1", checks: 3)
    first.say(reply)
    first.work("meal")

    (closing, notice) = each(
      (certified, "final 2 meal xrf-1 {raw_mix}"),
      (too_high, "recalled 2 meal xrf-1 large-error CaO"),
    )
    first.reply("check", closing)
    expect receive("bob") == "{notice}\n"

    // A caller who comes after she has gone takes over nothing of hers.
    close("ann")
    expect send("bob-again", "measure meal\n") == "queued 3 meal\n"
    expect send("bob", "final 1\n") == "bye bad-line\n"
    expect send("bob-again", "analyzer secret-token-of-xrf-2\n") == "bye bad-line\n"
  })
}

test "an operator can't tell what a held or recalled reading was" {
  with_relay(() => {
    _ = send("ann", "measure meal\n")
    var first = dial_in("xrf-1", checks: 3)
    first.say(each("result 4 {raw_mix}", "result 4 {with_lime("0")}", "unable 4"))
    expect send("ann", "measure dust\n") == "queued 2 dust\n"

    first.reply("check", with_lime(each("60", "68", "1000000")))
    expect receive("ann") == "recalled 1 meal xrf-1 large-error CaO\n"
  })
}

test "a wrong token is refused in the same words however close it is, and disturbs nobody" {
  with_relay(() => {
    _ = send("ann", "measure meal\n")
    var first = dial_in("xrf-1", checks: 3)
    expect first.heard == "measure 4 meal 1\n"

    token = "secret-token-of-xrf-1"
    guess = each("", "xrf-1", token[..20], "{token}1", "xrf-1:{token}", token.upper_ascii())
    expect send("stranger", "analyzer {guess}\n") == "bye bad-token\n"
    first.work("meal")
    expect first.given() == "check" and logged("secret-token") == []
  })
}

// ## Starting and stopping

test "a shutdown doesn't wait for an analyzer, or release what's held" {
  with_relay(() => {
    _ = hold_answer(for_guest: true)
    _ = dial_in("xrf-2", checks: 3)

    since = checkpoint()
    send_sigterm()
    expect since.exit_codes() == [0]
    for name in ["ann", "xrf-1", "xrf-2"] { expect receive(name) == "bye stopping\n" }
  })
}

test "the batch size and both timers follow their options, and have the README's defaults" {
  (options, batch, recheck, timeout) =
    each(("", 5, 5m, 10m), ("--batch 1 --recheck 2m --analysis-timeout 3m", 1, 2m, 3m))
  with_relay(options, () => {
    var first = dial_in("xrf-1", checks: 3)
    wait(recheck - 10s)
    expect first.given() is none
    wait(10s)
    expect first.given() == "check"

    _ = send("ann", "measure meal\n".repeat(6))
    first.pass(1)
    for ticket in 1..=batch {
      expect first.heard == "measure {ticket + 4} meal {ticket}\n"
      first.work("meal")
    }

    expect first.given() == "check"
    wait(timeout - 10s)
    expect first.listen() == ""
    wait(10s)
    expect first.listen() == "bye timeout\n"
  })
}

test "a bad setting is refused at startup" {
  with_relay(() => {
    usual = "--listen 127.0.0.1:8091 --reference reference.json"
    (arguments, complaint) = each(
      ("{usual} --batch 0", "--batch"),
      ("{usual} --recheck 0s", "--recheck"),
      ("ANALYZER_TOKENS='xrf 1:secret-token-of-xrf-1' {usual}", "ANALYZER_TOKENS"),
      ("OPERATOR_TOKENS='kiln 1:secret-token-of-kiln-1' {usual}", "OPERATOR_TOKENS"),
      ("OPERATOR_TOKENS=kiln-1:secret-token-of-xrf-1 {usual}", "both"),
      ("--listen 127.0.0.1:8091 --reference missing.json", "missing.json"),
    )
    ended = run_command(arguments)
    expect ended.exit_code == 2 and ended.stderr.contains(complaint)
  })
}

// ## Everyone at once

// Answers jobs up to `last_job`, or until none comes. A sample labeled `7` truly has CaO=7. From
// job `drifts_at` on, every reading is off.
fn work_with_drift(name: Str, drifts_at: Int, last_job: Int) {
  var bench = dial_in(name, checks: 0)
  for number in 1..=last_job {
    job = bench.given() else return
    truth = if job == "check" { Text(certified) } else { with_lime(job) }
    bench.reply(job, if number >= drifts_at { too_high } else { truth })
  }
}

// Returns the `final` lines that an operator gets, without their tickets and analyzers.
fn play_operator(name: Str, labels: [Int]) -> List<Text> {
  var input = send(name, labels.map(label => "measure {label}\n").join(""))
  wait(10s)
  input += receive(name)
  input.lines().filter_map(line => match line.words().list() {
    ["final", _, label, _, lime, _, _, _] => "{label} {lime}"
    else => none
  })
}

test "while an analyzer drifts or hangs up, each caller gets just their own true answers" {
  with_relay("--batch 2", () => {
    (drifts_at, last_job) = each((4, 99), (5, 99), (7, 99), (4, 5), (99, 4), (99, 7))
    (ann, bob, _, _) = simulate(
      only: [],
      () => tasks.all(
        () => play_operator("ann", [1, 2, 3, 4]),
        () => play_operator("bob", [5, 6, 7]),
        () => {
          work_with_drift("xrf-1", drifts_at, last_job)
          close("xrf-1")
        },
        () => work_with_drift("xrf-2", drifts_at: 99, last_job: 99),
      ),
    )
    expect ann.sorted() == [1, 2, 3, 4].map(n => "{n} CaO={n}")
    expect bob.sorted() == [5, 6, 7].map(n => "{n} CaO={n}")
  })
}

test "if an analyzer dials in again just as it sends its closing check, there's one answer" {
  with_relay(() => {
    _ = hold_answer(for_guest: true)
    var (_, again) = simulate(
      only: [],
      () => tasks.all(
        () => send("xrf-1", "result 5 {certified}\n"),
        () => dial_in("xrf-1", checks: 0, connection: "new"),
      ),
    )

    // Either the check came in time, or the sample is measured again.
    told = receive("ann")
    again.pass(1)
    if told.is_empty() {
      expect again.heard == "measure 2 meal 1\n"
      again.reply("meal", with_lime("44"))
      again.pass(1)
      expect receive("ann") == "final 1 meal xrf-1 {with_lime("44")}\n"
    } else {
      expect told == "final 1 meal xrf-1 {raw_mix}\n"
      expect again.given() is none and receive("ann") == ""
    }
  })
}
