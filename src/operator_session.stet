// Serves one operator's connection.
import shared_state
import server/listener
import ./desk { CallerId }
import ./lab { Shared }
import ./protocol { Command }
import ./reference { Reference }

// However the connection ends, this is dropped, and that gives up the caller's requests.
unique type Call { caller: CallerId } cleanup hang_up(caller)

fn hang_up(caller: CallerId) {
  shared_state.change(Shared, (lab, _) => lab.remove_caller(caller))
}

pub fn serve(edit connection: listener.Connection, first_line: [u8], reference: Reference) {
  call = Call { caller: shared_state.change(Shared, (lab, _) => lab.add_caller()) }
  connection.idle_timeout = forever  // A caller may wait for hours. TCP keepalive drops a dead one.
  var line = copy first_line
  loop {
    // A bad line closes the connection, since the client may be speaking some other protocol.
    command = protocol.parse_command(line) else return connection.send("bye bad-line\n")
    connection.send(run_command(call.caller, command))
    line = send_notices_until_line(edit connection, call.caller, reference)
  }
}

fn send_notices_until_line(
  edit connection: listener.Connection,
  caller: CallerId,
  reference: Reference,
) -> List<u8> {
  loop {
    for notice in shared_state.change(Shared, (lab, _) => lab.take_notices(caller)) {
      connection.send(protocol.format_notice(notice, reference))
    }

    connection.mark_idle()
    return connection.read_line_or(
      protocol.max_line_size,
      desk.notice_added(caller),
      () => shared_state.read(Shared, lab => lab.has_notices(caller)),
    ) else continue
  }
}

// Returns the reply.
fn run_command(caller: CallerId, command: Command) -> Text {
  match command {
    :measure(label) => {
      ticket = shared_state.change(Shared, (lab, tx) => lab.submit(edit tx, caller, label))
        else return "busy {label}\n"
      "queued {ticket} {label}\n"
    }
  }
}
