// Serves one operator's connection.
import shared_state
import server/listener
import ./lab { CallerId, Shared }
import ./protocol { Command }

// However the connection ends, this is dropped, and that gives up the caller's requests.
unique type Call { caller: CallerId } cleanup hang_up(caller)

fn hang_up(caller: CallerId) {
  shared_state.change(Shared, (lab, _) => lab.remove_caller(caller))
}

pub fn serve(edit connection: listener.Connection, first_line: [u8]) {
  call = Call { caller: shared_state.change(Shared, (lab, _) => lab.add_caller()) }
  var line = copy first_line
  loop {
    // A bad line closes the connection, since the client may be speaking some other protocol.
    command = protocol.parse_command(line) else return connection.send("bye bad-line\n")
    connection.send(run_command(call.caller, command))
    connection.mark_idle()
    line = connection.read_line(protocol.max_line_size)
  }
}

// Returns the reply.
fn run_command(caller: CallerId, command: Command) -> Text {
  match command {
    :measure(label) => {
      ticket = shared_state.change(Shared, (lab, tx) => lab.submit(edit tx, caller, label))
        else return "busy {label}\n"
      "queued {ticket} {label}\n"
    }
  }
}
