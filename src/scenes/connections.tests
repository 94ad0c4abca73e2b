// How connections begin and end.
import net
import tasks
import server/scenarios { close, wait, write_bytes }
import ../main {
  analyzer_tokens, operator_tokens, with_either_relay, with_relay, with_saving_relay,
}
import ./bench { dial_in }
import ./helpers {
  call_again, call_in, certified, finals_from, logged, raw_mix, receive, send, too_high,
}

with scenarios

// ## Callers

test "each request gets a ticket, and a bad line closes the connection" {
  with_relay(() => {
    expect send("ann", "measure meal\nmeasure meal\r\n") == "queued 1 meal\nqueued 2 meal\n"

    reply = write_bytes("ann", "weigh meal\nmeasure meal\n", 1s)
    expect reply.bytes() == "bye bad-line\n"
    expect reply.is_closed()
    expect send("bob", "measure {"x".repeat(5000)}\n") == "bye bad-line\n"
  })
}

test "a client that stalls is dropped, but an operator who is only waiting isn't" {
  with_relay(() => {
    expect send("ann", "measure meal\n") == "queued 1 meal\n"
    expect send("bob", "measure meal\nmeas") == "queued 2 meal\n"
    expect receive("silent") == ""
    wait(5m)
    expect receive("bob") == "bye timeout\n" and receive("silent") == "bye timeout\n"
    expect send("ann", "measure dust\n") == "queued 3 dust\n"
  })
}

test "operators who call at once get different tickets" {
  with_relay(() => {
    replies = simulate(only: [], () => tasks.map_index(3, i => send("caller-{i}", "measure m\n")))
    expect replies.sorted() == ["queued 1 m\n", "queued 2 m\n", "queued 3 m\n"]
  })
}

test "a caller who hangs up gives up their samples" {
  with_relay(() => {
    _ = send("ann", "measure meal\nmeasure clinker\n")
    var first = dial_in("xrf-1", checks: 3)
    expect first.heard == "measure 4 meal 1\n"
    close("ann")
    expect send("bob", "measure dust\n") == "queued 3 dust\n"

    first.reply("meal", too_high)
    expect first.heard == "measure 5 dust 3\n"
    first.work("dust check")
    expect receive("bob") == "final 3 dust xrf-1 {raw_mix}\n"
  })
}

test "a line may be 4096 bytes, and no more" {
  with_saving_relay(() => {
    _ = call_in("kiln-1")
    expect send("kiln-1", "{"measure meal".pad_end(4096)}\n") == "queued 1 meal\n"
    expect send("kiln-1", "{"measure dust".pad_end(4097)}\n") == "bye bad-line\n"
    expect call_again("kiln-1") == ["queued 1 meal"]
  })
}

// Sends text on a new connection and closes its sending side. Returns all that comes back.
fn send_and_finish(text: Str) -> Text {
  socket = net.connect("127.0.0.1", scenarios.port)
  socket.add(text)
  Net.shutdown(socket)

  var told = List<u8>()
  while socket.next() is some(bytes) { told.extend(bytes) }
  told.utf8_lossy()
}

test "closing the sending side is hanging up, so only an operator's request carries on" {
  with_saving_relay(() => {
    expect send_and_finish("measure meal\n") == "queued 1 meal\n"
    expect send_and_finish("operator secret-token-of-kiln-1\nmeasure dust\n")
      == "welcome kiln-1 0\nqueued 2 dust\n"

    var first = dial_in("xrf-1", checks: 3)
    expect first.heard == "measure 4 dust 2\n"
    first.work("dust check")
    expect first.given() is none
    expect call_in("kiln-1") == ["final 2 dust xrf-1 {raw_mix}"]
  })
}

// ## Tokens

test "an analyzer needs its token" {
  with_relay(() => {
    reply = write_bytes("stranger", "analyzer xrf-1\n", 1s)
    expect reply.bytes() == "bye bad-token\n" and reply.is_closed()
  })
}

test "an operator needs their own kind of token" {
  with_either_relay(() => {
    line = each("operator secret-token-of-xrf-1", "analyzer secret-token-of-kiln-1", "operator ")
    reply = write_bytes("stranger", "{line}\nmeasure meal\n", 1s)
    expect reply.bytes() == "bye bad-token\n" and reply.is_closed()
  })
}

test "without OPERATOR_TOKENS, no operator can sign in, and other callers are still served" {
  with_relay(tokens: [analyzer_tokens], () => {
    expect send("ann", "operator secret-token-of-xrf-1\n") == "bye bad-token\n"
    expect send("bob", "measure meal\n") == "queued 1 meal\n"
    var first = dial_in("xrf-1", checks: 3)
    first.work("meal check")
    expect receive("bob") == finals_from("xrf-1", ["1 meal"])
  })
}

test "a wrong token is refused in the same words however close it is, and disturbs nobody" {
  with_relay(() => {
    _ = send("ann", "measure meal\n")
    var first = dial_in("xrf-1", checks: 3)
    expect first.heard == "measure 4 meal 1\n"

    token = "secret-token-of-xrf-1"
    guess = each("", "xrf-1", token[..20], "{token}1", "xrf-1:{token}", token.upper_ascii())
    expect send("stranger", "analyzer {guess}\n") == "bye bad-token\n"
    first.work("meal")
    expect first.given() == "check" and logged("secret-token") == []
  })
}

test "an operator and an analyzer may have the same name" {
  operators = "{operator_tokens},xrf-1:token-of-the-namesake"
  with_relay("--data lab/data", tokens: [analyzer_tokens, operators], () => {
    expect send("namesake", "operator token-of-the-namesake\nmeasure meal\n")
      == "welcome xrf-1 0\nqueued 1 meal\n"
    var first = dial_in("xrf-1", checks: 3)
    first.work("meal check")
    expect receive("namesake") == finals_from("xrf-1", ["1 meal"]) and first.given() is none
  })
}

// ## Analyzers

test "an analyzer that breaks the protocol is dropped, and its sample goes to another" {
  with_relay(() => {
    _ = send("ann", "measure meal\n")
    var first = dial_in("xrf-1", checks: 3), second = dial_in("xrf-2", checks: 3)
    expect first.heard == "measure 4 meal 1\n" and second.given() is none

    first.say(each("result 3 {certified}", "result 4 CaO=64", "unable 4 today", "measure meal", ""))
    expect first.heard == "bye bad-line\n"
    expect second.listen() == "measure 4 meal 1\n"
  })
}

test "a reply when there's no job is refused" {
  with_relay(() => {
    var first = dial_in("xrf-1", checks: 3)
    expect first.given() is none
    first.say("result 4 {certified}")
    expect first.heard == "bye bad-line\n"
  })
}

test "a second connection takes over, and a failed analyzer is still failed on it" {
  with_relay(() => {
    _ = send("ann", "measure meal\n")
    var earlier = dial_in("xrf-1", checks: 0, connection: "old")
    if each(true, false) {
      earlier.reply("check", too_high)
      expect earlier.given() is none
    }

    expect dial_in("xrf-1", checks: 3).heard == "measure 4 meal 1\n"
    expect earlier.listen() == "bye replaced\n"
  })
}

test "an analyzer that goes silent loses its sample to another" {
  with_relay(() => {
    _ = send("ann", "measure meal\n")
    var first = dial_in("xrf-1", checks: 3)
    expect first.heard == "measure 4 meal 1\n"
    wait(9m)
    var second = dial_in("xrf-2", checks: 3)
    expect second.given() is none

    _ = send("xrf-1", each("", "result 4 CaO="))
    wait(1m)
    expect first.listen() == "bye timeout\n"
    expect second.listen() == "measure 4 meal 1\n"
  })
}
