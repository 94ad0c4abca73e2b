// Runs the built relay on real sockets at its largest: a full lab of 10,000 requests, the largest
// batch, and the longest names and readings. First one analyzer drifts, and two others take over.
// Then an analyzer works alone, and one sample spoils it at every try. Next the lab is filled by
// operators who sign in, and its work outlasts a kill and a stop. Then half of it is urgent. Last,
// guests and operators each fill it at once, and an analyzer jams on a whole batch.
import exec
import io
import net
import settings
import tasks
import server/listener

const operator_count = 10
const requests_each = 1000
const batch = 1000
const lowest_label = 100_000
const certified = -900_000
const components: List<Text> = List.filled_by(40, i => i.zero_pad(64))

fn write_reference() {
  items = components.map(name => "\{\"name\":\"{name}\",\"certified\":{certified}.000001,\"sd\":1}")
  io.save("reference.json", "\{\"name\":\"ref\",\"components\":[{items.join(",")}]}")
}

fn reading(amount: Int) -> Text { components.map(name => "{name}={amount}.000001").join(" ") }

// A sample's label is a number, and it truly has minus that much of everything.
fn true_amount(label: Str) -> Int { -(label.to_int() else panic("unknown label {label}")) }

// Requests are made in the order of their labels.
fn ticket_of(label: Str) -> Int { -true_amount(label) - lowest_label + 1 }

fn dial(port: net.Port) -> listener.Connection {
  listener.wrap_outgoing(net.connect("127.0.0.1", port).into_id(), 60s)
}

fn next_line(edit connection: listener.Connection) -> Text {
  connection.read_line(8192).utf8_lossy()
}

type Operator {
  connection: listener.Connection,
  unanswered: Set<Text> = Set(),
  recalls: Int = 0,
  abandoned: List<Text> = [],
}

fn Operator.submit_all(edit self, first_label: Int, verb: Str) {
  for i in 0..requests_each { @unanswered.add((first_label + i).zero_pad(64)) }
  for label in @unanswered { @connection.send("{verb} {label}\n") }
  for _ in 0..requests_each {
    if not next_line(edit @connection).starts_with("queued ") { panic("a sample wasn't queued") }
  }
}

fn expect_busy(edit connection: listener.Connection) {
  connection.send("measure extra\n")
  if next_line(edit connection) != "busy extra" { panic("a quota wasn't kept") }
}

fn Operator.collect_answers(edit self) {
  while not @unanswered.is_empty() {
    line = next_line(edit @connection)
    match line.words().list() {
      ["recalled", _, _, "xrf-1", "large-error", _] => @recalls += 1
      ["final", _, label, _, ..]
        if line.ends_with(" {reading(true_amount(label))}") => if not @unanswered.swap_remove(
          label
        ) {
          panic("an answer came twice, or to the wrong caller")
        }
      ["abandoned", _, label] if @unanswered.has(label) => {
        @unanswered.swap_remove(label)
        @abandoned.push(label)
      }
      else => panic("an operator was sent {line}")
    }
  }
}

// Answers jobs until the relay stops. From the job that `drifts_at` picks by its number and label,
// it reads 4 too high, and then it leaves after its next check.
fn play_analyzer(port: net.Port, name: Str, drifts_at: fn(Int, Str) -> Bool) {
  var connection = dial(port), has_drifted = false
  connection.send("analyzer secret-token-of-{name}\n")
  if not next_line(edit connection).starts_with("welcome ") { panic("{name} wasn't let in") }
  loop {
    line = next_line(edit connection)
    if line == "bye stopping" { return }
    ["measure", job, label, ..] = line.words().list() else panic("{name} was sent {line}")
    cup = if label == "ref" { Text(label) } else { "{label} {ticket_of(label)}" }
    if line != "measure {job} {cup}" { panic("{name} was sent {line}") }
    if job.to_int() is some(number) and drifts_at(number, label) { has_drifted = true }
    amount = if label == "ref" { certified } else { true_amount(label) }
    connection.send("result {job} {reading(amount + if has_drifted { 4 } else { 0 })}\n")
    if has_drifted and label == "ref" { return connection.flush() }
  }
}

fn start_relay(port: net.Port, options: [Text] = []) -> exec.Child {
  program = Env.get("PROGRAM") else panic("PROGRAM isn't set")
  usual: List<Text> = [
    "--listen",
    "127.0.0.1:{port}",
    "--reference",
    "reference.json",
    "--batch",
    "{batch}",
  ]
  command = exec.any_program(program, usual + options)
  tokens = exec.EnvVar {
    name: "ANALYZER_TOKENS",
    value: "xrf-1:secret-token-of-xrf-1,xrf-2:secret-token-of-xrf-2,xrf-3:secret-token-of-xrf-3",
  }

  var kilns: Setting = "kiln-0:secret-token-of-kiln-0"
  others: List<Literal> = ["1", "2", "3", "4", "5", "6", "7", "8", "9"]
  for i in others { kilns = "{kilns},kiln-{i}:secret-token-of-kiln-{i}" }
  operator_tokens = exec.EnvVar { name: "OPERATOR_TOKENS", value: kilns }

  :started(server) = exec.start(command, exec.Start {
    output: :pipe,
    error: :inherit,
    settings: [tokens, operator_tokens],
  }) else panic("the relay didn't start")

  if Exec.stream(server, :output)?.next() is none { panic("the relay didn't start") }
  server
}

fn stop_relay(server: exec.Child) {
  if exec.stop(server, :term, 10s) is not :exited(0) { panic("the relay didn't stop cleanly") }
}

// Returns the list of kept requests.
fn Operator.sign_in(edit self, port: net.Port, kiln: Int, kept: Int) -> List<Text> {
  @connection = dial(port)
  @connection.send("operator secret-token-of-kiln-{kiln}\n")
  welcome = next_line(edit @connection)
  if welcome != "welcome kiln-{kiln} {kept}" { panic("an operator was sent {welcome}") }
  var list = List<Text>()
  for _ in 0..kept { list.push(next_line(edit @connection)) }
  list
}

// The operators from number `urgent_from` on ask urgently.
fn fill_lab(
  port: net.Port,
  signs_in: Bool = false,
  urgent_from: Int = operator_count,
  first_label: Int = lowest_label,
) -> List<Operator> {
  var operators = List.filled_by(operator_count, _ => Operator { connection: dial(port) })
  for i, edit operator in operators {
    if signs_in { _ = operator.sign_in(port, kiln: i, kept: 0) }
    verb = if i >= urgent_from { "urgent" } else { "measure" }
    operator.submit_all(first_label: first_label + i * requests_each, verb: verb)
    expect_busy(edit operator.connection)
  }

  var latecomer = dial(port)
  expect_busy(edit latecomer)
  operators
}

fn expect_endings(edit operators: [Operator], recalls: Int, abandoned: [Text]) {
  tasks.each(edit operators, (_, operator) => operator.collect_answers())
  recalled = operators.sum(operator => operator.recalls)
  if recalled != recalls { panic("{recalled} answers were recalled") }
  given_up = operators.flat_map(operator => operator.abandoned)
  if given_up != abandoned { panic("these were abandoned: {given_up}") }
}

fn replace_drifting_analyzer(port: net.Port) {
  server = start_relay(port)
  var operators = fill_lab(port)

  // Its first batch is released, and all of its second is recalled.
  play_analyzer(port, "xrf-1", (job, _) => job == batch + batch / 2)
  tasks.all(
    () => {
      expect_endings(edit operators, recalls: batch, abandoned: [])
      stop_relay(server)
    },
    () => {
      _ = tasks.map(["xrf-2", "xrf-3"], name => play_analyzer(port, name, (_, _) => false))
    },
  )
}

// The bad sample is the last of the first batch. All of that is recalled twice, and then it alone.
fn abandon_bad_sample(port: net.Port) {
  server = start_relay(port)
  var operators = fill_lab(port)
  bad = (lowest_label + batch - 1).zero_pad(64)
  tasks.all(
    () => {
      expect_endings(edit operators, recalls: 2 * batch + 1, abandoned: [bad])
      stop_relay(server)
    },
    () => {
      for _ in 0..3 { play_analyzer(port, "xrf-1", (_, label) => label == bad) }
    },
  )
}

// The ticket and label of each request that this operator made in `fill_lab`.
fn requests_of(kiln: Int) -> List<(Int, Text)> {
  first = kiln * requests_each
  List.filled_by(requests_each, i => (first + i + 1, (lowest_label + first + i).zero_pad(64)))
}

fn keep_work_through_restarts(port: net.Port) {
  saving: List<Text> = ["--data", "lab"]
  var server = start_relay(port, saving)
  var operators = fill_lab(port, signs_in: true)
  _ = exec.stop(server, :kill, 10s)

  server = start_relay(port, saving)
  for i, edit operator in operators {
    queued = requests_of(i).map(((ticket, label)) => "queued {ticket} {label}")
    if operator.sign_in(port, i, requests_each) != queued { panic("the kill lost a request") }
  }

  tasks.all(
    () => {
      expect_endings(edit operators, recalls: 0, abandoned: [])
      stop_relay(server)
    },
    () => play_analyzer(port, "xrf-1", (_, _) => false),
  )

  server = start_relay(port, saving)
  for i, edit operator in operators {
    finals = requests_of(i)
      .map(((ticket, label)) => "final {ticket} {label} xrf-1 {reading(true_amount(label))}")
    if operator.sign_in(port, i, requests_each) != finals { panic("the stop lost an ending") }
    expect_busy(edit operator.connection)
    for (ticket, label) in requests_of(i) {
      operator.connection.send("drop {ticket}\n")
      if next_line(edit operator.connection) != "dropped {ticket} {label}" {
        panic("a drop failed")
      }
    }
  }

  stop_relay(server)
  server = start_relay(port, saving)
  stop_relay(server)
  size = io.list_names("lab").map(name => io.read("lab/{name}").size).sum()
  if size > 200_000 { panic("with no request kept, the folder has {size} bytes") }
}

// The later half of the requests are urgent, so each of those is measured and checked first.
fn put_urgent_samples_first(port: net.Port) {
  half = operator_count / 2
  var jobs: List<Text> = ["ref", "ref", "ref"]
  for kiln in half..operator_count {
    for (_, label) in requests_of(kiln) { jobs += [label, "ref"] }
  }

  for kiln in 0..half {
    jobs += requests_of(kiln).map(((_, label)) => label) + ["ref"]
  }

  server = start_relay(port)
  var operators = fill_lab(port, signs_in: true, urgent_from: half)
  tasks.all(
    () => {
      expect_endings(edit operators, recalls: 0, abandoned: [])
      stop_relay(server)
    },
    () => play_analyzer(port, "xrf-1", (job, label) => {
      if jobs.get(job - 1) != label { panic("job {job} was {label}") }
      false
    }),
  )
}

// Dials in and passes three checks, so that its next job is a sample.
fn qualify(port: net.Port, name: Str) -> listener.Connection {
  var connection = dial(port)
  connection.send("analyzer secret-token-of-{name}\n")
  _ = next_line(edit connection)
  for job in 1..=3 {
    expect_line(edit connection, "measure {job} ref")
    connection.send("result {job} {reading(certified)}\n")
  }

  connection
}

fn expect_line(edit connection: listener.Connection, expected: Str) {
  line = next_line(edit connection)
  if line != expected { panic("{line} came in place of {expected}") }
}

// xrf-2 is busy with the first guest's first sample, and xrf-1 jams on a batch of those that
// follow.
fn jam_in_twice_full_lab(port: net.Port) {
  server = start_relay(port, ["--data", "twice-full"])
  var guests = fill_lab(port)
  _ = fill_lab(port, signs_in: true, first_label: lowest_label + operator_count * requests_each)

  requests = requests_of(0) + requests_of(1)
  var sound = qualify(port, "xrf-2")
  expect_line(edit sound, "measure 4 {requests[0].1} 1")

  var jammed = qualify(port, "xrf-1")
  for i, (ticket, label) in requests[1..=batch] {
    expect_line(edit jammed, "measure {i + 4} {label} {ticket}")
    jammed.send("unable {i + 4}\n")
  }

  expect_line(edit jammed, "measure {batch + 4} ref")
  jammed.send("result {batch + 4} {reading(certified)}\n")
  jammed.flush()
  for (ticket, label) in requests[1..=batch] {
    edit guest = guests[(ticket - 1) / requests_each]
    expect_line(edit guest.connection, "recalled {ticket} {label} xrf-1 unable")
  }

  sound.send("result 4 {reading(true_amount(requests[0].1))}\n")
  expect_line(edit sound, "measure 5 {requests[1].1} 2")
  stop_relay(server)
}

fn main() {
  port = settings.port("PORT") else panic("PORT isn't set")
  write_reference()
  replace_drifting_analyzer(port)
  abandon_bad_sample(port)
  keep_work_through_restarts(port)
  put_urgent_samples_first(port)
  jam_in_twice_full_lab(port)
}
