// Urgent samples.
import tasks
import server/scenarios { wait }
import ../main { with_either_relay, with_saving_relay }
import ./bench { dial_in }
import ./helpers { ask_for_routine, call_again, call_in, finals_from, receive, send, too_high }

with scenarios

test "an urgent request needs a sign-in and one label" {
  with_either_relay(() => {
    expect send("stranger", "urgent upset\n") == "bye bad-line\n"
    expect send("guest", "measure meal\nurgent upset\n") == "queued 1 meal\nbye bad-line\n"
    expect call_in("kiln-2") == []
    for line in ["urgent", "urgent a b"] {
      expect send("kiln-2", "{line}\n") == "bye bad-line\n"
      expect call_again("kiln-2") == []
    }
  })
}

test "an urgent answer gets its closing check at once" {
  with_either_relay(() => {
    _ = call_in("kiln-1")
    expect send("kiln-1", "urgent upset\nmeasure meal\n") == "queued 1 upset\nqueued 2 meal\n"
    var first = dial_in("xrf-1", checks: 3)
    first.work("upset")
    expect receive("kiln-1") == ""
    first.work("check")
    expect receive("kiln-1") == finals_from("xrf-1", ["1 upset"]) and first.given() == "meal"
  })
}

test "an urgent sample goes ahead of the routine ones, and has its final before they're measured" {
  with_either_relay(() => {
    ask_for_routine(7)
    expect send("kiln-1", "urgent upset\n") == "queued 8 upset\n"
    var first = dial_in("xrf-1", checks: 3)
    first.work("upset check")
    expect receive("kiln-1") == finals_from("xrf-1", ["8 upset"])
    first.work("r1 r2 r3 r4 r5 check r6 r7 check")
    expect first.given() is none
  })
}

test "an urgent sample waits for the job in hand, and for a full batch's check" {
  (options, jobs) = each(("", "r2 upset check"), ("--batch 2", "r2 check upset check"))
  with_saving_relay(options, () => {
    ask_for_routine(4)
    _ = call_in("kiln-2")
    var first = dial_in("xrf-1", checks: 3)
    first.work("r1")
    expect first.given() == "r2" and send("kiln-2", "urgent upset\n") == "queued 5 upset\n"
    first.work(jobs)
    expect receive("kiln-1") == finals_from("xrf-1", ["1 r1", "2 r2"])
    expect receive("kiln-2") == finals_from("xrf-1", ["5 upset"])
    first.work("r3 r4 check")
    expect first.given() is none
  })
}

test "an urgent sample waits for a check that's due" {
  with_either_relay(() => {
    ask_for_routine(2)
    var first = dial_in("xrf-1", checks: 3)
    _ = send("kiln-1", "urgent upset\n")
    wait(6m)
    first.work("r1 check upset check r2 check")
  })
}

test "urgent samples go in the order that they were asked for, each with its own check" {
  with_either_relay(() => {
    expect call_in("kiln-1") == [] and call_in("kiln-2") == []
    expect send("kiln-1", "measure meal\n") == "queued 1 meal\n"
    expect send("kiln-2", "urgent u1\n") == "queued 2 u1\n"
    expect send("kiln-1", "urgent u2\n") == "queued 3 u2\n"
    var first = dial_in("xrf-1", checks: 3)
    expect first.heard == "measure 4 u1 2\n"
    first.jam_on("u1")
    first.work("check u2 check meal check")
    expect receive("kiln-2") == "final 2 u1 xrf-1 unable\n" and first.given() is none
  })
}

test "urgent requests that arrive at once go first, in the order of their tickets" {
  with_either_relay(() => {
    ask_for_routine(2)
    _ = call_in("kiln-2")
    var first = dial_in("xrf-1", checks: 3)
    replies = simulate(
      only: [],
      () => tasks.map(["kiln-1", "kiln-2"], name => send(name, "urgent for-{name}\n")),
    )
    ["queued", "3", earlier, "queued", "4", later] =
      replies.sorted().join("").words().list() else panic("they were told {replies}")
    first.work("r1 {earlier} check {later} check r2 check")
  })
}

// ## Those that come back

test "a recalled urgent sample is still urgent" {
  with_either_relay(() => {
    _ = call_in("kiln-1")
    _ = send("kiln-1", "measure meal\nurgent upset\n")
    var first = dial_in("xrf-1", checks: 3)
    first.work("upset")
    first.reply("check", too_high)
    expect receive("kiln-1") == "recalled 2 upset xrf-1 large-error CaO\n"

    var second = dial_in("xrf-2", checks: 3)
    second.work("upset check meal check")
    expect receive("kiln-1") == finals_from("xrf-2", ["2 upset", "1 meal"])
  })
}

test "urgent samples that hang both analyzers don't keep a routine one from its answer" {
  with_either_relay(() => {
    _ = call_in("kiln-1")
    _ = send("kiln-1", "measure meal\nurgent lump\nurgent clod\n")
    var first = dial_in("xrf-1", checks: 3), second = dial_in("xrf-2", checks: 3)
    for _ in 0..3 {
      expect first.given() == "lump" and second.given() == "clod"
      first.redial(checks: 1)
      second.redial(checks: 1)
    }

    first.work("meal check")
    expect receive("kiln-1") == finals_from("xrf-1", ["1 meal"])
  })
}

test "a faulty analyzer doesn't cost an urgent sample its priority at another" {
  with_either_relay(() => {
    _ = call_in("kiln-1")
    _ = send("kiln-1", "measure r1\nmeasure r2\nmeasure r3\n")
    var second = dial_in("xrf-2", checks: 3)
    _ = send("kiln-1", "urgent upset\n")
    var first = dial_in("xrf-1", checks: 3)
    for _ in 0..3 {
      expect first.given() == "upset"
      first.redial(checks: 1)
    }

    expect first.given() == "r2"
    second.work("r1 check upset check")
    expect receive("kiln-1") == finals_from("xrf-2", ["1 r1", "4 upset"])
  })
}

test "with one analyzer, an urgent sample stays first until it's abandoned" {
  with_either_relay(() => {
    _ = call_in("kiln-1")
    _ = send("kiln-1", "measure meal\nurgent lump\nurgent upset\n")
    var first = dial_in("xrf-1", checks: 3)
    for _ in 0..3 {
      expect first.given() == "lump"
      first.redial(checks: 1)
    }

    first.work("upset check meal check")
    expect receive("kiln-1") == "abandoned 2 lump\n" + finals_from("xrf-1", ["3 upset", "1 meal"])
  })
}
