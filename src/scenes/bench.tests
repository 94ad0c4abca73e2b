// How a scene plays an analyzer. A job goes by its sample's label, or is called `check`.
import json
import server/scenarios { close, read_file }
import ../reference { Reference }
import ./helpers { call_in, certified, raw_mix, receive, send }

// An analyzer's end of one connection.
pub type Bench {
  name: Text,
  connection: Text,
  job_number: Int = 1,
  pub readonly heard: Text,  // What the relay has sent since the welcome, or since the last reply.
}

// Dials in, and passes this many checks. The connection has the analyzer's name unless it's given
// another.
pub fn dial_in(name: Str, checks: Int, connection: Str? = none) -> Bench {
  line = connection else name
  (welcome, rest) = send(line, "analyzer secret-token-of-{name}\n").cut('\n')
  expect welcome == "welcome {name} {component_names()}" and rest == "measure 1 ref-cement\n"

  var bench = Bench { name, connection: line, heard: rest else "" }
  bench.pass(checks)
  bench
}

fn component_names() -> Text {
  text = read_file("reference.json") else panic("every scene has a reference")
  json.decode_strict<Reference>(text).components.map(component => component.name).join(" ")
}

// Ends its connection, and passes this many checks on a new one.
pub fn Bench.redial(edit self, checks: Int) {
  close(@connection)
  self = dial_in(@name, checks, @connection)
}

// Waits a second, and returns just what's new.
pub fn Bench.listen(edit self) -> Text {
  text = receive(@connection)
  @heard += text
  text
}

// The job that it has to answer, if any. It must have been sent nothing else.
pub fn Bench.given(edit self) -> Text? {
  if @heard.is_empty() and @listen().is_empty() { return none }
  if @heard == "measure {@job_number} ref-cement\n" { return "check" }

  [_, _, label, ticket] = @heard.words().list() else panic("{@name} was sent {@heard}")
  expect @heard == "measure {@job_number} {label} {ticket}\n"
  label
}

// Sends any line at all as its reply.
pub fn Bench.say(edit self, line: Str) {
  @heard = send(@connection, "{line}\n")
  @job_number += 1
}

pub fn Bench.reply(edit self, job: Str, reading: Str) {
  expect @given() == job
  @say("result {@job_number} {reading}")
}

pub fn Bench.pass(edit self, checks: Int) {
  for _ in 0..checks { @reply("check", certified) }
}

// Answers each of these jobs in turn, as a sound analyzer would.
pub fn Bench.work(edit self, jobs: Str) {
  for job in jobs.words() {
    @reply(job, if job == "check" { certified } else { raw_mix })
  }
}

// Replies `unable` to each of these jobs in turn.
pub fn Bench.jam_on(edit self, jobs: Str) {
  for job in jobs.words() {
    expect @given() == job
    @say("unable {@job_number}")
  }
}

// xrf-1 has answered `meal`, and has been asked for the closing check. The request is kiln-1's, or
// else that of a guest on the connection `ann`.
pub fn hold_answer(for_guest: Bool = false) -> Bench {
  if not for_guest { _ = call_in("kiln-1") }
  _ = send(if for_guest { "ann" } else { "kiln-1" }, "measure meal\n")
  var first = dial_in("xrf-1", checks: 3)
  first.reply("meal", raw_mix)
  expect first.given() == "check"
  first
}

// xrf-2 is measuring kiln-1's `first`. Then kiln-1 asks for these samples, and xrf-1 dials in.
pub fn ask_beside_busy_analyzer(labels: Str) -> (Bench, Bench) {
  _ = call_in("kiln-1")
  _ = send("kiln-1", "measure first\n")
  var second = dial_in("xrf-2", checks: 3)
  expect second.given() == "first"
  for label in labels.words() {
    expect send("kiln-1", "measure {label}\n").starts_with("queued ")
  }

  (dial_in("xrf-1", checks: 3), second)
}
