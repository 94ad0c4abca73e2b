// What the scenes share, apart from bench.tests' analyzer and main.tests' ways to start the relay.
import json
import server/scenarios {
  close, kill, power_loss, run_command, send_sigterm, server_log, start, write_bytes,
  write_bytes_until, write_file,
}

import ../reference { Reference }

// ## Readings

pub const example_reference: Str = embed "../../reference.json"

// These two are readings of the example's reference. The second is 4 sd off in CaO.
pub const certified = "CaO=64.2 SiO2=20.6 Al2O3=5.1 Fe2O3=3.05"
pub const too_high = "CaO=64.6 SiO2=20.6 Al2O3=5.1 Fe2O3=3.05"

// A reading of a real sample.
pub const raw_mix = "CaO=43.1 SiO2=13.9 Al2O3=3.4 Fe2O3=2.1"

// A reading that has the certified amount of everything else.
pub fn with_lime(amount: Str) -> Text { certified.replace("CaO=64.2", "CaO={amount}") }

// ## Connections

// Sends text on the named connection, which stays open, and returns what arrives within a second.
pub fn send(connection: Str, text: Str) -> Text {
  write_bytes(connection, text, 1s).bytes().utf8_lossy()
}

pub fn receive(connection: Str) -> Text { send(connection, "") }

// For more lines than the relay can answer in a second. Expects its replies to end in `last`.
pub fn send_many(connection: Str, lines: Str, last: Str) {
  told = write_bytes_until(connection, lines, 1m, reply => reply.contains(last))
  expect told.bytes().ends_with(last)
}

// ## Operators

// Signs in on a connection of that name. Returns the list that follows the welcome.
pub fn call_in(name: Str) -> List<Text> {
  lines = send(name, "operator secret-token-of-{name}\n").lines()
  expect lines.first() == "welcome {name} {lines.size - 1}"
  lines[1..].map(line => Text(line))
}

pub fn call_again(name: Str) -> List<Text> {
  close(name)
  call_in(name)
}

// Asks for the routine samples `r1`, `r2` and so on, as kiln-1's first requests.
pub fn ask_for_routine(count: Int) {
  expect call_in("kiln-1") == []
  lines = List.filled_by(count, i => "measure r{i + 1}\n").join("")
  send_many("kiln-1", lines, last: "queued {count} r{count}\n")
}

// The `final` lines of requests that `Bench.work` answered. Each is given as a ticket and a label.
pub fn finals_from(name: Str, requests: [Str]) -> Text {
  requests.map(request => "final {request} {name} {raw_mix}\n").join("")
}

// ## The relay's machine

pub type Stop = sigterm | kill | power_loss

pub fn restart(stop: Stop) {
  match stop {
    :sigterm => send_sigterm()
    :kill => kill()
    :power_loss => power_loss()
  }

  start([])
}

// Runs another relay on the same folder, and returns what it complains of as it exits with code 1.
pub fn refusal_to_start(port: Int = 8091, reference: Str = "reference.json") -> Text {
  ended = run_command("--listen 127.0.0.1:{port} --reference {reference} --data lab/data")
  expect ended.exit_code == 1 and ended.stdout == ""
  ended.stderr
}

// Gives the next start this reference, with its components in reverse order.
pub fn write_reversed(reference_text: Str) {
  var reference = json.decode_strict<Reference>(reference_text)
  reference.components = reference.components.reversed()
  write_file("reference.json", json.encode(reference))
}

// The lines of the log that have these words, from all of the relay's runs.
pub fn logged(words: Str) -> List<Text> { server_log(0).filter(line => line.contains(words)) }
