// relay --listen HOST:PORT
//
// Passes operators' samples to analyzers, and holds each answer until the checks on both sides of
// it have passed. README.md has the protocol.
import cli
import net
import tasks
import server/listener
import ./lab { Shared }
import ./talk

data Options is cli.Cli {
  listen: net.Address,  // where analyzers and operators connect
}

// The exit code is 2 for a bad setting, and 1 for any other failure.
fn main() {
  options = cli.read<Options>("relay")
  address = options.listen
  with Shared = lab.new() {
    has_listened = listener.serve(
      address.host,
      address.port,
      talk.options,
      port => Console.line("listening on {address.line_with_port(port)}"),
      connection => talk.handle_connection(edit connection),
      talk.send_goodbye,
    )
    if not has_listened { tasks.quit(1) }
  }
}
