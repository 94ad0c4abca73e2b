// How a connection begins and ends.
import net
import tasks
import server/auth_throttle
import server/config
import server/listener
import ./analyzer_session
import ./lab { Replaced }
import ./operator_session
import ./protocol { Goodbye }
import ./sample { Word }
import ./setup { Setup }

pub const options: listener.Options = listener.Options {
  shutdown_timeout: 4s,
  read_timeout: 60s,
  request_read_timeout: 60s,
  files_per_connection: 0,
  limits: tasks.Limits { cpu: :per_slice(10s), memory: 32 << 20 },
}

pub fn handle_connection(edit connection: listener.Connection, setup: Setup) {
  connection.mark_idle()
  line = connection.read_line(protocol.max_line_size)
  serve(edit connection, line, setup) catch Replaced(_) {
    connection.send(protocol.format_goodbye(:replaced))
  }
}

fn serve(edit connection: listener.Connection, first_line: [u8], setup: Setup) {
  match protocol.parse_sign_in(first_line) {
    some(:analyzer(token)) => {
      name = identify(edit connection, token, setup.analyzer_tokens) else return
      analyzer_session.serve(edit connection, name, setup)
    }
    some(:operator(token)) => {
      name = identify(edit connection, token, setup.operator_tokens) else return
      operator_session.serve_operator(edit connection, name, setup.reference)
    }
    none => operator_session.serve_guest(edit connection, first_line, setup.reference)
  }
}

// Returns the token's name, or else says goodbye.
fn identify(edit connection: listener.Connection, token: Str, tokens: config.Tokens) -> Word? {
  match auth_throttle.verify_token_text(connection.socket, token, tokens) {
    :valid(owner) => return Word.of(owner) else panic("the names were checked at startup")
    :invalid => connection.send(protocol.format_goodbye(:bad_token))
    :try_later => connection.send(protocol.format_goodbye(:try_later))
  }

  none
}

// The listener calls this whenever a connection ends, unless handle_connection returned normally.
pub fn send_goodbye(socket: net.Conn, reason: listener.EndReason) {
  goodbye: Goodbye = match reason {
    :full => :full
    :idle => :timeout
    :draining => :stopping
    :too_long => :bad_line
    :stopped(_) | :closed | :aborted => return
  }

  _ = Net.write(socket, protocol.format_goodbye(goodbye))
}
