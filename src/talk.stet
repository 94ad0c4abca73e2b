// How a connection begins and ends.
import net
import tasks
import server/listener
import ./analyzer_session
import ./operator_session
import ./protocol
import ./setup { Setup }

pub const options: listener.Options = listener.Options {
  shutdown_timeout: 4s,
  read_timeout: 60s,
  request_read_timeout: 60s,
  files_per_connection: 0,
  limits: tasks.Limits { cpu: :per_slice(10s), memory: 32 << 20 },
}

pub fn handle_connection(edit connection: listener.Connection, setup: Setup) {
  connection.mark_idle()
  line = connection.read_line(protocol.max_line_size)
  if protocol.parse_sign_in(line) is some(token) {
    analyzer_session.serve(edit connection, token, setup)
  } else {
    operator_session.serve(edit connection, line, setup.reference)
  }
}

// The listener calls this whenever a connection ends, unless handle_connection returned normally.
pub fn send_goodbye(socket: net.Conn, reason: listener.EndReason) {
  goodbye = match reason {
    :full => "bye full\n"
    :idle => "bye timeout\n"
    :draining => "bye stopping\n"
    :too_long => "bye bad-line\n"
    :stopped(_) | :closed | :aborted => return
  }

  _ = Net.write(socket, goodbye)
}
