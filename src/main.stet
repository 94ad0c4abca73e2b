// relay --listen HOST:PORT --reference FILE [--data DIR]
//
// Passes operators' samples to analyzers, and holds each answer until the checks on both sides of
// it have passed. README.md has the protocol.
import tasks
import server/config
import server/listener
import server/wal
import ./journal { Journal }
import ./lab { Lab, Shared }
import ./saved { Saved }
import ./setup { Setup, read_setup }
import ./talk

// The exit code is 2 for a bad setting, and 1 for any other failure.
fn main() {
  setup = read_setup()
  (batch, address) = (setup.options.batch, setup.options.listen)
  folder = setup.options.data else {
    with Shared = Lab(batch, setup.reference).into_shared(), Journal = journal.NoFolder {} {
      return serve(setup)
    }
  }

  var saved = Saved()
  var log = journal.open(folder.path(), edit saved)
  restored = Lab(batch, setup.reference, saved)
  _ = take saved  // It would otherwise hold a second copy of every request for the whole run.

  // A start that can't listen mustn't get as far as clearing the charts for a new reference.
  config.reserve_port(address.host, address.port) catch e { fail config.exit_error(1, "{e}") }
  if restored.has_new_reference {
    Log.line("reference changed, so every analyzer starts as new")
  }

  with Shared = restored.into_shared(), wal.Wal = edit log {
    with Journal = journal.InFolder {} { journal.run(folder.path(), () => serve(setup)) }
  }
}

fn serve(setup: Setup) {
  address = setup.options.listen
  has_listened = listener.serve(
    address.host,
    address.port,
    talk.options,
    port => Console.line("listening on {address.line_with_port(port)}"),
    connection => talk.handle_connection(edit connection, setup),
    talk.send_goodbye,
  )
  if not has_listened { tasks.quit(1) }
}
