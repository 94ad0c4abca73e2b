// Which tries count against a sample, and when it's abandoned.
import tasks
import server/scenarios { close, wait }
import ../main { with_relay }
import ./bench { dial_in }
import ./helpers { certified, finals_from, logged, raw_mix, receive, send, too_high }

with scenarios

test "a sample that always hangs the analyzer doesn't keep others from their answers" {
  with_relay("--batch 2", () => {
    _ = send("ann", "measure meal\n")
    _ = send("bob", "measure lump\n")
    _ = send("cy", "measure dust\n")
    for attempt in 0..3 {
      var first = dial_in("xrf-1", checks: 0, connection: "attempt-{attempt}")
      while first.given() is some(job) and job != "lump" { first.work(job) }
      wait(10m)
      expect first.listen() == "bye timeout\n"
    }

    expect receive("ann") == finals_from("xrf-1", ["1 meal"])
    expect receive("cy") == finals_from("xrf-1", ["3 dust"])
    expect receive("bob") == "abandoned 2 lump\n"
  })
}

test "a sample that hangs the analyzer is abandoned at its third try" {
  with_relay(() => {
    _ = send("ann", "measure meal\nmeasure lump\nmeasure dust\n")
    var first = dial_in("xrf-1", checks: 3)
    for jobs in ["meal", "meal", "dust check meal check"] {
      for label in jobs.words() { first.reply(label, certified) }
      expect first.given() == "lump"
      wait(10m)
      expect first.listen() == "bye timeout\n"
      first.redial(checks: 1)
    }

    expect receive("ann").lines()
      == ["final 3 dust xrf-1 {certified}", "final 1 meal xrf-1 {certified}", "abandoned 2 lump"]
    expect first.given() is none
    expect logged("abandoned") == ["abandoned 2 lump"]
  })
}

test "a sample that spoils the next check is abandoned, and those that took its blame aren't" {
  with_relay(() => {
    _ = send("ann", "measure meal\nmeasure lump\nmeasure dust\n")
    var first = dial_in("xrf-1", checks: 3)
    for jobs in [
      "meal lump dust",
      "meal lump dust",
      "meal check lump",
      "dust check lump",
      "lump",
    ] {
      for label in jobs.words() { first.reply(label, certified) }
      first.reply("check", too_high)
      wait(5m)
      first.pass(3)
    }

    recalls = ["1 meal", "2 lump", "3 dust"].map(each => "recalled {each} xrf-1 large-error CaO\n")
    expect receive("ann")
      == recalls.join("").repeat(2)
        + "final 1 meal xrf-1 {certified}\n{recalls[1]}final 3 dust xrf-1 {certified}\n"
        + "{recalls[1]}{recalls[1]}abandoned 2 lump\n"
    expect first.given() is none
  })
}

test "tries on different analyzers add up, and asking again starts afresh" {
  with_relay(() => {
    var first = dial_in("xrf-1", checks: 3)
    _ = send("ann", "measure lump\n")
    var second = dial_in("xrf-2", checks: 3)
    expect first.given() == "lump"
    first.redial(checks: 1)
    second.reply("lump", "CaO=NaN")
    second.redial(checks: 1)
    expect first.given() == "lump" and receive("ann") == ""
    close("xrf-1")
    expect receive("ann") == "abandoned 1 lump\n" and second.given() is none

    expect send("ann", "measure lump\n") == "queued 2 lump\n"
    for told in ["", "", "abandoned 2 lump\n"] {
      second.reply("lump", "CaO=NaN")
      second.redial(checks: 1)
      expect receive("ann") == told
    }
  })
}

test "a faulty analyzer can't throw away a sample that another in service hasn't tried" {
  with_relay(() => {
    var second = dial_in("xrf-2", checks: 3)
    _ = send("ann", "measure meal\nmeasure dust\n")
    var first = dial_in("xrf-1", checks: 3)
    for done in 0..5 {
      if done > 0 { first.redial(checks: 1) }
      first.reply("dust", "CaO=NaN")
    }

    expect receive("ann") == ""
    for label in ["meal", "dust"] {
      second.reply(label, raw_mix)
      second.pass(1)
    }

    expect receive("ann") == "final 1 meal xrf-2 {raw_mix}\nfinal 2 dust xrf-2 {raw_mix}\n"
  })
}

test "a try counts once, however it ends" {
  with_relay(() => {
    _ = send("ann", "measure lump\n")
    ending = each("hung up", "replaced", "hung up on the check", "garbled the check")
    var first = dial_in("xrf-1", checks: 3)
    for told in ["", "", "abandoned 1 lump\n"] {
      expect first.given() == "lump"
      if ending.ends_with("check") { first.reply("lump", raw_mix) }
      if ending == "garbled the check" {
        first.reply("check", "CaO=NaN")
        first.redial(checks: 3)
        expect receive("ann") == "recalled 1 lump xrf-1 no-reading\n{told}"
        continue
      }

      if ending == "replaced" {
        _ = send("new", "analyzer secret-token-of-xrf-1\n")
        close("new")
      }

      first.redial(checks: 1)
      expect receive("ann") == told
    }
  })
}

// README.md gives this as a known limit.
test "two bad samples can each be kept for the analyzer that's busy with the other" {
  with_relay(() => {
    var first = dial_in("xrf-1", checks: 3)
    _ = send("ann", "measure lump\nmeasure clod\n")
    var second = dial_in("xrf-2", checks: 3)
    for _ in 0..10 {
      expect first.given() == "lump" and second.given() == "clod"
      first.redial(checks: 1)
      second.redial(checks: 1)
    }

    expect receive("ann") == ""
    close("xrf-2")
    first.redial(checks: 1)
    expect first.given() == "clod"
    close("xrf-1")
    expect receive("ann") == "abandoned 1 lump\nabandoned 2 clod\n"
  })
}

test "if a third try counts just as the other analyzer hangs up, the request ends once" {
  with_relay(() => {
    var first = dial_in("xrf-1", checks: 3)
    _ = send("ann", "measure lump\n")
    for _ in 0..2 { first.redial(checks: 1) }
    first.reply("lump", raw_mix)
    _ = dial_in("xrf-2", checks: 3)
    simulate(only: [], () => tasks.all(() => first.reply("check", too_high), () => close("xrf-2")))

    // If xrf-2 was still in service, and hadn't been given it yet, the sample is still in line.
    var told = receive("ann")
    first.redial(checks: 3)
    if first.given() == "lump" { first.redial(checks: 1) }
    told += receive("ann")
    expect told == "recalled 1 lump xrf-1 large-error CaO\nabandoned 1 lump\n"
    expect first.given() is none
  })
}

test "two analyzers don't pass a bad sample to and fro while a third stands idle" {
  with_relay(() => {
    var benches = ["xrf-1", "xrf-2", "xrf-3"].map(name => dial_in(name, checks: 3))
    _ = send("ann", "measure lump\n")
    for edit bench in benches {
      expect bench.given() == "lump"
      bench.redial(checks: 1)
    }

    expect receive("ann") == "abandoned 1 lump\n"
  })
}
