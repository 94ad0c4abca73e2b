// These tests run the real main on a simulated network and clock.
import tasks
import server/scenarios { checkpoint, send_sigterm, write_bytes }

with scenarios

fn with_relay(scene: fn()) {
  scenarios.run(main, settings: ["--listen", "127.0.0.1:8090"], scene)
}

// Sends text on the named connection, which stays open, and returns what arrives within a second.
fn send(connection: Str, text: Str) -> Text {
  write_bytes(connection, text, 1s).bytes().utf8_lossy()
}

fn receive(connection: Str) -> Text { send(connection, "") }

test "each request gets a ticket, and a bad line closes the connection" {
  with_relay(() => {
    expect send("ann", "measure meal\nmeasure meal\r\n") == "queued 1 meal\nqueued 2 meal\n"

    reply = write_bytes("ann", "weigh meal\nmeasure meal\n", 1s)
    expect reply.bytes() == "bye bad-line\n"
    expect reply.is_closed()
    expect send("bob", "measure {"x".repeat(5000)}\n") == "bye bad-line\n"
  })
}

test "operators who call at once get different tickets" {
  with_relay(() => {
    replies = simulate(only: [], () => tasks.map_index(3, i => send("caller-{i}", "measure m\n")))
    expect replies.sorted() == ["queued 1 m\n", "queued 2 m\n", "queued 3 m\n"]
  })
}

test "a shutdown tells a waiting operator, and doesn't wait for them" {
  with_relay(() => {
    expect send("ann", "measure meal\n") == "queued 1 meal\n"
    since = checkpoint()
    send_sigterm()
    expect since.exit_codes() == [0]
    expect checkpoint().at - since.at < 1000
    expect receive("ann") == "bye stopping\n"
  })
}
