// Each caller gets their own sample's answer, and only between two good checks.
import tasks
import server/scenarios { close, wait }
import ../main { with_either_relay, with_relay }
import ./bench { Bench, dial_in, hold_answer }
import ./helpers { call_in, certified, raw_mix, receive, send, too_high, with_lime }

with scenarios

test "answers reach their own callers, and only once the closing check has passed" {
  with_relay(() => {
    _ = send("ann", "measure meal\n")
    _ = send("bob", "measure meal\n")
    var first = dial_in("xrf-1", checks: 3)
    expect first.heard == "measure 4 meal 1\n"
    first.reply("meal", "Fe2O3=2.1 Al2O3=3.4 SiO2=13.90 CaO=43.1")
    first.jam_on("meal")
    expect first.given() == "check"
    wait(2m)
    expect receive("ann") == "" and receive("bob") == ""

    first.pass(1)
    expect receive("ann") == "final 1 meal xrf-1 {raw_mix}\n"
    expect receive("bob") == "final 2 meal xrf-1 unable\n"
  })
}

test "an answer isn't released by a check on a later connection" {
  with_relay(() => {
    var first = hold_answer(for_guest: true)
    first.redial(checks: 1)
    expect first.heard == "measure 2 meal 1\n"
    expect receive("ann") == ""
  })
}

// ## Telling cups apart

// The reading of a cup that's like no other.
fn reading_of_cup(ticket: Int) -> Text { raw_mix.replace("CaO=43.1", "CaO={ticket}") }

test "samples with the same label, or the reference's, are told apart by their tickets" {
  with_either_relay(() => {
    expect call_in("kiln-1") == [] and call_in("kiln-2") == []
    expect send("kiln-1", "measure meal\n") == "queued 1 meal\n"
    expect send("kiln-2", "urgent meal\n") == "queued 2 meal\n"
    expect send("guest", "measure meal\n") == "queued 3 meal\n"
    expect send("kiln-1", "measure ref-cement\n") == "queued 4 ref-cement\n"

    var first = dial_in("xrf-1", checks: 3)
    for (line, job, reading) in [
      ("measure 4 meal 2", "meal", reading_of_cup(2)),
      ("measure 5 ref-cement", "check", Text(certified)),
      ("measure 6 meal 1", "meal", reading_of_cup(1)),
      ("measure 7 meal 3", "meal", reading_of_cup(3)),
      ("measure 8 ref-cement 4", "ref-cement", reading_of_cup(4)),
      ("measure 9 ref-cement", "check", Text(certified)),
    ] {
      expect first.heard == "{line}\n"
      first.reply(job, reading)
    }

    expect receive("kiln-1")
      == "final 1 meal xrf-1 {reading_of_cup(1)}\nfinal 4 ref-cement xrf-1 {reading_of_cup(4)}\n"
    expect receive("kiln-2") == "final 2 meal xrf-1 {reading_of_cup(2)}\n"
    expect receive("guest") == "final 3 meal xrf-1 {reading_of_cup(3)}\n"
  })
}

type Asker = kiln_1 | kiln_1_urgently | kiln_2 | guest
type Label = meal | dust | same_as_reference
type Cups = List<(Asker, Label)> where it.size <= 8
type Slip = none_at_all | hangs_up | fails_check
type Slips = List<Slip> where it.size <= 2  // Any more could get a sample abandoned.

// Goes by the job's line alone. It measures the cup in the rack that has the label and ticket, or
// else the reference, and slips at most once.
fn measure_from(edit bench: Bench, rack: Map<Text, Text>, slip: Slip) {
  while bench.given() is some(job) {
    if job != "check" {
      cup = bench.heard.words().list()[2..].join(" ")
      expect rack.has(cup)
      bench.reply(job, rack[cup])
      continue
    }

    match slip {
      :none_at_all => bench.pass(1)
      :hangs_up => return bench.redial(checks: 1)
      :fails_check => {
        bench.reply("check", "CaO=NaN")
        return bench.redial(checks: 3)
      }
    }
  }
}

test "whatever the labels are, each final is the reading of its own request's cup" (
  cups: Cups,
  slips: Slips,
) {
  with_relay(() => {
    expect call_in("kiln-1") == [] and call_in("kiln-2") == []
    var rack = Map<Text, Text>(), finals = Map<Text, List<Text>>()
    for i, (asker, kind) in cups {
      (caller, verb) = match asker {
        :kiln_1 => ("kiln-1", "measure")
        :kiln_1_urgently => ("kiln-1", "urgent")
        :kiln_2 => ("kiln-2", "measure")
        :guest => ("guest", "measure")
      }

      (ticket, label) = (i + 1, if kind is :same_as_reference { "ref-cement" } else { kind.name })
      expect send(caller, "{verb} {label}\n") == "queued {ticket} {label}\n"
      rack["{label} {ticket}"] = reading_of_cup(ticket)
      finals.get_or_insert(caller, []).push("final {ticket} {label} xrf-1 {reading_of_cup(ticket)}")
    }

    var first = dial_in("xrf-1", checks: 3)
    for slip in slips + [Slip.none_at_all] { measure_from(edit first, rack, slip) }
    for caller, lines in finals {
      told = receive(caller).lines().map(line => Text(line))
      expect told.filter(line => not line.starts_with("recalled ")).sorted() == lines
    }
  })
}

// ## What others can see

// Every byte that Bob gets is fixed, refusals included, however Ann's sample varies.
test "an operator can't tell what another's sample is, or how it came out" {
  with_relay(() => {
    label = each("meal", "dust", "ref-cement", "x".repeat(64))
    reply = each("result 4 {certified}", "result 4 {with_lime("-1000000")}", "unable 4")
    _ = send("ann", "measure {label}\n")
    expect send("bob", "measure meal\n") == "queued 2 meal\n"
    var first = dial_in("xrf-1", checks: 3)
    first.say(reply)
    first.work("meal")

    (closing, notice) = each(
      (certified, "final 2 meal xrf-1 {raw_mix}"),
      (too_high, "recalled 2 meal xrf-1 large-error CaO"),
    )
    first.reply("check", closing)
    expect receive("bob") == "{notice}\n"

    // A caller who comes after she has gone takes over nothing of hers.
    close("ann")
    expect send("bob-again", "measure meal\n") == "queued 3 meal\n"
    expect send("bob", "final 1\n") == "bye bad-line\n"
    expect send("bob-again", "analyzer secret-token-of-xrf-2\n") == "bye bad-line\n"
  })
}

test "an operator can't tell what a held or recalled reading was" {
  with_relay(() => {
    _ = send("ann", "measure meal\n")
    var first = dial_in("xrf-1", checks: 3)
    first.say(each("result 4 {raw_mix}", "result 4 {with_lime("0")}", "unable 4"))
    expect send("ann", "measure dust\n") == "queued 2 dust\n"

    first.reply("check", with_lime(each("60", "68", "1000000")))
    expect receive("ann") == "recalled 1 meal xrf-1 large-error CaO\n"
  })
}

// ## Everyone at once

// Answers jobs up to `last_job`, or until none comes. A sample labeled `7` truly has CaO=7. From
// job `drifts_at` on, every reading is off.
fn work_with_drift(name: Str, drifts_at: Int, last_job: Int) {
  var bench = dial_in(name, checks: 0)
  for number in 1..=last_job {
    job = bench.given() else return
    truth = if job == "check" { Text(certified) } else { with_lime(job) }
    bench.reply(job, if number >= drifts_at { too_high } else { truth })
  }
}

// Returns the `final` lines that an operator gets, without their tickets and analyzers.
fn play_operator(name: Str, labels: [Int]) -> List<Text> {
  var input = send(name, labels.map(label => "measure {label}\n").join(""))
  wait(10s)
  input += receive(name)
  input.lines().filter_map(line => match line.words().list() {
    ["final", _, label, _, lime, _, _, _] => "{label} {lime}"
    else => none
  })
}

test "while an analyzer drifts or hangs up, each caller gets just their own true answers" {
  with_relay("--batch 2", () => {
    (drifts_at, last_job) = each((4, 99), (5, 99), (7, 99), (4, 5), (99, 4), (99, 7))
    (ann, bob, _, _) = simulate(
      only: [],
      () => tasks.all(
        () => play_operator("ann", [1, 2, 3, 4]),
        () => play_operator("bob", [5, 6, 7]),
        () => {
          work_with_drift("xrf-1", drifts_at, last_job)
          close("xrf-1")
        },
        () => work_with_drift("xrf-2", drifts_at: 99, last_job: 99),
      ),
    )
    expect ann.sorted() == [1, 2, 3, 4].map(n => "{n} CaO={n}")
    expect bob.sorted() == [5, 6, 7].map(n => "{n} CaO={n}")
  })
}

test "if an analyzer dials in again just as it sends its closing check, there's one answer" {
  with_relay(() => {
    _ = hold_answer(for_guest: true)
    var (_, again) = simulate(
      only: [],
      () => tasks.all(
        () => send("xrf-1", "result 5 {certified}\n"),
        () => dial_in("xrf-1", checks: 0, connection: "new"),
      ),
    )

    // Either the check came in time, or the sample is measured again.
    told = receive("ann")
    again.pass(1)
    if told.is_empty() {
      expect again.heard == "measure 2 meal 1\n"
      again.reply("meal", with_lime("44"))
      again.pass(1)
      expect receive("ann") == "final 1 meal xrf-1 {with_lime("44")}\n"
    } else {
      expect told == "final 1 meal xrf-1 {raw_mix}\n"
      expect again.given() is none and receive("ann") == ""
    }
  })
}
