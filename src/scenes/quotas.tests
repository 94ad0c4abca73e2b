// The places that a caller and the lab have.
import server/scenarios { close }
import ../main { with_relay, with_saving_relay }
import ./bench { dial_in }
import ./helpers { ask_for_routine, call_in, receive, send, send_many }

with scenarios

test "an abandoned request frees a place in its caller's quota" {
  set_time_limit(120s)
  with_relay(() => {
    expect send("ann", "measure lump\n".repeat(1001)).ends_with("queued 1000 lump\nbusy lump\n")

    // Each sample is tried twice, and then goes behind the others.
    var first = dial_in("xrf-1", checks: 3)
    for _ in 0..2000 {
      expect first.given() == "lump"
      first.redial(checks: 1)
    }

    expect first.given() == "lump" and receive("ann") == ""
    close("xrf-1")
    expect receive("ann") == "abandoned 1 lump\n"
    expect send("ann", "measure lump\n".repeat(2)) == "queued 1001 lump\nbusy lump\n"
  })
}

test "an urgent request needs one of its operator's places" {
  set_time_limit(120s)
  with_saving_relay(() => {
    ask_for_routine(1000)
    expect send("kiln-1", "urgent upset\ndrop 7\nurgent upset\n")
      == "busy upset\ndropped 7 r7\nqueued 1001 upset\n"
    var first = dial_in("xrf-1", checks: 3)
    expect first.given() == "upset"
  })
}

test "strangers who fill the lab don't keep an operator out" {
  set_time_limit(120s)
  with_saving_relay(() => {
    for i in 1..=10 {
      send_many("stranger-{i}", "measure junk\n".repeat(1000), last: "queued {i * 1000} junk\n")
    }

    _ = call_in("kiln-1")
    expect send("kiln-1", "urgent upset\n") == "queued 10001 upset\n"
    expect send("kiln-1", "measure meal\n") == "queued 10002 meal\n"
    expect send("stranger-11", "measure dust\n") == "busy dust\n"
    expect dial_in("xrf-1", checks: 3).heard == "measure 4 upset 10001\n"
  })
}
