// Serves one operator's connection. One who hasn't signed in is a guest.
import shared_state
import server/listener
import ./desk { Call }
import ./journal
import ./lab { Shared }
import ./protocol { BadLine, Command }
import ./reference { Reference }
import ./sample { Sample, Word }

// However the connection ends, this is dropped, and that gives up a guest's requests.
unique type Link { call: Call } cleanup hang_up(call)

fn hang_up(call: Call) { shared_state.change(Shared, (lab, _) => lab.hang_up(call)) }

pub fn serve_guest(edit connection: listener.Connection, first_line: [u8], reference: Reference) {
  link = Link { call: shared_state.change(Shared, (lab, _) => lab.add_guest()) }
  serve(edit connection, link.call, copy first_line, reference)
}

pub fn serve_operator(edit connection: listener.Connection, name: Word, reference: Reference) {
  (call, kept) = shared_state.change(Shared, (lab, tx) => lab.sign_in(edit tx, name))
  link = Link { call }
  journal.send(edit connection, protocol.format_operator_welcome(name, kept))
  serve(edit connection, link.call, first_line: none, reference: reference)
}

fn serve(
  edit connection: listener.Connection,
  call: Call,
  take first_line: List<u8>?,
  reference: Reference,
) {
  connection.idle_timeout = forever  // A caller may wait for hours. TCP keepalive drops a dead one.
  run_commands(edit connection, call, first_line, reference) catch BadLine(_) {
    connection.send(protocol.format_goodbye(:bad_line))
  }
}

fn run_commands(
  edit connection: listener.Connection,
  call: Call,
  take first_line: List<u8>?,
  reference: Reference,
) {
  loop {
    line = first_line.take() else send_notices_until_line(edit connection, call, reference)
    command = protocol.parse_command(line) else fail BadLine {}
    if command.needs_sign_in() and call.caller is :guest(_) { fail BadLine {} }
    journal.send(edit connection, run_command(call, command, reference))
  }
}

fn send_notices_until_line(
  edit connection: listener.Connection,
  call: Call,
  reference: Reference,
) -> List<u8> {
  loop {
    notices = shared_state.change(Shared, (lab, _) => lab.take_notices(call))
    if not notices.is_empty() {
      journal.send(edit connection, protocol.format_notices(notices, reference))
    }

    connection.mark_idle()
    return connection.read_line_or(
      protocol.max_line_size,
      desk.news_for(call.caller),
      () => shared_state.read(Shared, lab => lab.has_news(call)),
    ) else continue
  }
}

// Returns the reply.
fn run_command(call: Call, command: Command, reference: Reference) -> Text {
  match command {
    :measure(label, is_urgent) => {
      ticket = shared_state.change(Shared, (lab, tx) => lab.submit(edit tx, call, label, is_urgent))
        else return protocol.format_busy(label)
      protocol.format_queued(Sample { ticket, label, is_urgent })
    }
    :drop(ticket) => {
      (notices, dropped) =
        shared_state.change(Shared, (lab, _) => (lab.take_notices(call), lab.drop(call, ticket)))
      earlier = protocol.format_notices(notices, reference)
      sample = dropped else return earlier + protocol.format_unknown(ticket)
      earlier + protocol.format_dropped(sample)
    }
  }
}
