// relay --listen HOST:PORT --reference FILE
//
// Passes operators' samples to analyzers, and holds each answer until the checks on both sides of
// it have passed. README.md has the protocol.
import tasks
import server/listener
import ./lab { Lab, Shared }
import ./setup { read_setup }
import ./talk

// The exit code is 2 for a bad setting, and 1 for any other failure.
fn main() {
  setup = read_setup()
  address = setup.options.listen
  with Shared = Lab(setup.options.batch, setup.reference).into_shared() {
    has_listened = listener.serve(
      address.host,
      address.port,
      talk.options,
      port => Console.line("listening on {address.line_with_port(port)}"),
      connection => talk.handle_connection(edit connection, setup),
      talk.send_goodbye,
    )
    if not has_listened { tasks.quit(1) }
  }
}
