// Runs the built relay on real sockets at its largest: a full lab of 10,000 requests, the largest
// batch, and the longest names and readings. First one analyzer drifts, and two others take over.
// Then an analyzer works alone, and one sample spoils it at every try. Next the lab is filled by
// operators who sign in, and its work outlasts a kill and a stop. Then half of it is urgent. Last,
// guests and operators each fill it at once, and an analyzer jams on a whole batch.
import exec
import io
import net
import settings
import tasks
import server/listener

const operator_count = 10
const requests_each = 1000
const batch = 1000
const certified = -900_000
const components: List<Text> = List.filled_by(40, i => i.zero_pad(64))

// ## Samples and readings

fn write_reference() {
  items = components.map(name => "\{\"name\":\"{name}\",\"certified\":{certified}.000001,\"sd\":1}")
  io.save("reference.json", "\{\"name\":\"ref\",\"components\":[{items.join(",")}]}")
}

fn reading(amount: Int) -> Text { components.map(name => "{name}={amount}.000001").join(" ") }

// Requests are made in the order of their labels, so a ticket says what its label must be.
fn label_of(ticket: Int) -> Text { (100_000 + ticket).zero_pad(64) }

// A sample's label is a number, and it truly has minus that much of everything.
fn true_amount(label: Str) -> Int { -parse_number(label) }

fn parse_number(word: Str) -> Int { word.to_int() else panic("{word} isn't a number") }

// The tickets of one operator's requests. Operators are numbered from 0, in the order that they
// ask.
fn tickets_of(operator: Int) -> List<Int> {
  List.filled_by(requests_each, i => operator * requests_each + i + 1)
}

// ## Connections

fn dial(port: net.Port) -> listener.Connection {
  listener.wrap_outgoing(net.connect("127.0.0.1", port).into_id(), 60s)
}

fn next_line(edit connection: listener.Connection) -> Text {
  connection.read_line(8192).utf8_lossy()
}

fn expect_line(edit connection: listener.Connection, expected: Str) {
  line = next_line(edit connection)
  if line != expected { panic("{line} came in place of {expected}") }
}

// ## Operators

type Operator {
  connection: listener.Connection,
  unanswered: Set<Text> = Set(),
  recalls: Int = 0,
  abandoned: List<Text> = [],
}

// Expects `kept` as its list.
fn Operator.sign_in(edit self, port: net.Port, kiln: Int, kept: [Text]) {
  @connection = dial(port)
  @connection.send("operator secret-token-of-kiln-{kiln}\n")
  expect_line(edit @connection, "welcome kiln-{kiln} {kept.size}")
  for line in kept { expect_line(edit @connection, line) }
}

fn Operator.submit_all(edit self, tickets: [Int], verb: Str) {
  for ticket in tickets {
    @unanswered.add(label_of(ticket))
    @connection.send("{verb} {label_of(ticket)}\n")
  }

  for ticket in tickets {
    expect_line(edit @connection, "queued {ticket} {label_of(ticket)}")
  }
}

fn expect_busy(edit connection: listener.Connection) {
  connection.send("measure extra\n")
  expect_line(edit connection, "busy extra")
}

fn Operator.collect_answers(edit self) {
  while not @unanswered.is_empty() {
    line = next_line(edit @connection)
    match line.words().list() {
      ["recalled", _, _, "xrf-1", "large-error", _] => @recalls += 1
      ["final", _, label, _, ..] if line.ends_with(" {reading(true_amount(label))}") => @end(label)
      ["abandoned", _, label] => {
        @end(label)
        @abandoned.push(label)
      }
      else => panic("an operator was sent {line}")
    }
  }
}

fn Operator.end(edit self, label: Str) {
  if not @unanswered.swap_remove(label) { panic("an ending came twice, or to the wrong caller") }
}

// The operators from number `urgent_from` on ask urgently. `earlier` is how many have asked before.
fn fill_lab(
  port: net.Port,
  signs_in: Bool = false,
  urgent_from: Int = operator_count,
  earlier: Int = 0,
) -> List<Operator> {
  var operators = List.filled_by(operator_count, _ => Operator { connection: dial(port) })
  for i, edit operator in operators {
    if signs_in { operator.sign_in(port, kiln: i, kept: []) }
    verb = if i >= urgent_from { "urgent" } else { "measure" }
    operator.submit_all(tickets_of(earlier + i), verb)
    expect_busy(edit operator.connection)
  }

  var latecomer = dial(port)
  expect_busy(edit latecomer)
  operators
}

fn expect_endings(edit operators: [Operator], recalls: Int, abandoned: [Text]) {
  tasks.each(edit operators, (_, operator) => operator.collect_answers())
  recalled = operators.sum(operator => operator.recalls)
  if recalled != recalls { panic("{recalled} answers were recalled") }
  given_up = operators.flat_map(operator => operator.abandoned)
  if given_up != abandoned { panic("these were abandoned: {given_up}") }
}

// ## Analyzers

// Dials in and passes three checks, so that job 4 is a sample if one is waiting.
fn qualify(port: net.Port, name: Str) -> listener.Connection {
  var connection = dial(port)
  connection.send("analyzer secret-token-of-{name}\n")
  expect_line(edit connection, "welcome {name} {components.join(" ")}")
  for job in 1..=3 { pass_check(edit connection, job) }
  connection
}

fn pass_check(edit connection: listener.Connection, job: Int) {
  expect_line(edit connection, "measure {job} ref")
  connection.send("result {job} {reading(certified)}\n")
  connection.flush()
}

fn sample_job(job: Int, ticket: Int) -> Text { "measure {job} {label_of(ticket)} {ticket}" }

// Qualifies, and answers jobs until the relay stops. From the job that `drifts_at` picks by its
// number and label, it reads 4 too high, and then it leaves after its next check.
fn play_analyzer(port: net.Port, name: Str, drifts_at: fn(Int, Str) -> Bool) {
  var connection = qualify(port, name), job = 4, has_drifted = false
  loop {
    line = next_line(edit connection)
    label = match line.words().list() {
      ["bye", "stopping"] => return
      _ if line == "measure {job} ref" => "ref"
      [_, _, label, ticket] if line == sample_job(job, parse_number(ticket)) => label
      else => panic("{name} was sent {line}")
    }

    if drifts_at(job, label) { has_drifted = true }
    amount = if label == "ref" { certified } else { true_amount(label) }
    connection.send("result {job} {reading(amount + if has_drifted { 4 } else { 0 })}\n")
    if has_drifted and label == "ref" { return connection.flush() }
    job += 1
  }
}

// ## The relay

fn start_relay(port: net.Port, options: [Text] = []) -> exec.Child {
  program = Env.get("PROGRAM") else panic("PROGRAM isn't set")
  usual: List<Text> = [
    "--listen",
    "127.0.0.1:{port}",
    "--reference",
    "reference.json",
    "--batch",
    "{batch}",
  ]
  command = exec.any_program(program, usual + options)
  tokens = exec.EnvVar {
    name: "ANALYZER_TOKENS",
    value: "xrf-1:secret-token-of-xrf-1,xrf-2:secret-token-of-xrf-2,xrf-3:secret-token-of-xrf-3",
  }

  var kilns: Setting = "kiln-0:secret-token-of-kiln-0"
  others: List<Literal> = ["1", "2", "3", "4", "5", "6", "7", "8", "9"]
  for i in others { kilns = "{kilns},kiln-{i}:secret-token-of-kiln-{i}" }
  operator_tokens = exec.EnvVar { name: "OPERATOR_TOKENS", value: kilns }

  :started(server) = exec.start(command, exec.Start {
    output: :pipe,
    error: :inherit,
    settings: [tokens, operator_tokens],
  }) else panic("the relay didn't start")

  if Exec.stream(server, :output)?.next() is none { panic("the relay didn't start") }
  server
}

fn stop_relay(server: exec.Child) {
  if exec.stop(server, :term, 10s) is not :exited(0) { panic("the relay didn't stop cleanly") }
}

// ## Scenes

fn replace_drifting_analyzer(port: net.Port) {
  server = start_relay(port)
  var operators = fill_lab(port)

  // Its first batch is released, and all of its second is recalled.
  play_analyzer(port, "xrf-1", (job, _) => job == batch + batch / 2)
  tasks.all(
    () => {
      expect_endings(edit operators, recalls: batch, abandoned: [])
      stop_relay(server)
    },
    () => {
      _ = tasks.map(["xrf-2", "xrf-3"], name => play_analyzer(port, name, (_, _) => false))
    },
  )
}

// The bad sample is the last of the first batch. All of that is recalled twice, and then it alone.
fn abandon_bad_sample(port: net.Port) {
  server = start_relay(port)
  var operators = fill_lab(port)
  bad = label_of(batch)
  tasks.all(
    () => {
      expect_endings(edit operators, recalls: 2 * batch + 1, abandoned: [bad])
      stop_relay(server)
    },
    () => {
      for _ in 0..3 { play_analyzer(port, "xrf-1", (_, label) => label == bad) }
    },
  )
}

fn keep_work_through_restarts(port: net.Port) {
  saving: List<Text> = ["--data", "lab"]
  var server = start_relay(port, saving)
  var operators = fill_lab(port, signs_in: true)
  _ = exec.stop(server, :kill, 10s)

  server = start_relay(port, saving)
  for i, edit operator in operators {
    operator.sign_in(port, i, tickets_of(i).map(ticket => "queued {ticket} {label_of(ticket)}"))
  }

  tasks.all(
    () => {
      expect_endings(edit operators, recalls: 0, abandoned: [])
      stop_relay(server)
    },
    () => play_analyzer(port, "xrf-1", (_, _) => false),
  )

  server = start_relay(port, saving)
  for i, edit operator in operators {
    finals = tickets_of(i).map(ticket => {
      label = label_of(ticket)
      "final {ticket} {label} xrf-1 {reading(true_amount(label))}"
    })

    operator.sign_in(port, i, finals)
    expect_busy(edit operator.connection)
    for ticket in tickets_of(i) {
      operator.connection.send("drop {ticket}\n")
      expect_line(edit operator.connection, "dropped {ticket} {label_of(ticket)}")
    }
  }

  stop_relay(server)
  server = start_relay(port, saving)
  stop_relay(server)
  size = io.list_names("lab").map(name => io.read("lab/{name}").size).sum()
  if size > 200_000 { panic("with no request kept, the folder has {size} bytes") }
}

// The later half of the requests are urgent, so each of those is measured and checked first.
fn put_urgent_samples_first(port: net.Port) {
  half = operator_count / 2
  var jobs = List<Text>()  // from job 4 on
  for kiln in half..operator_count {
    for ticket in tickets_of(kiln) { jobs += [label_of(ticket), "ref"] }
  }

  for kiln in 0..half { jobs += tickets_of(kiln).map(label_of) + ["ref"] }

  server = start_relay(port)
  var operators = fill_lab(port, signs_in: true, urgent_from: half)
  tasks.all(
    () => {
      expect_endings(edit operators, recalls: 0, abandoned: [])
      stop_relay(server)
    },
    () => play_analyzer(port, "xrf-1", (job, label) => {
      if jobs.get(job - 4) != label { panic("job {job} was {label}") }
      false
    }),
  )
}

// xrf-2 is busy with the first guest's first sample, and xrf-1 jams on a batch of those that
// follow.
fn jam_in_twice_full_lab(port: net.Port) {
  server = start_relay(port, ["--data", "twice-full"])
  var guests = fill_lab(port)
  _ = fill_lab(port, signs_in: true, earlier: operator_count)

  var sound = qualify(port, "xrf-2")
  expect_line(edit sound, sample_job(4, ticket: 1))

  var jammed = qualify(port, "xrf-1")
  tickets = List.filled_by(batch, i => i + 2)
  for i, ticket in tickets {
    expect_line(edit jammed, sample_job(i + 4, ticket))
    jammed.send("unable {i + 4}\n")
  }

  pass_check(edit jammed, batch + 4)
  for ticket in tickets {
    edit guest = guests[(ticket - 1) / requests_each]
    expect_line(edit guest.connection, "recalled {ticket} {label_of(ticket)} xrf-1 unable")
  }

  sound.send("result 4 {reading(true_amount(label_of(1)))}\n")
  expect_line(edit sound, sample_job(5, ticket: 2))
  stop_relay(server)
}

fn main() {
  port = settings.port("PORT") else panic("PORT isn't set")
  write_reference()
  replace_drifting_analyzer(port)
  abandon_bad_sample(port)
  keep_work_through_restarts(port)
  put_urgent_samples_first(port)
  jam_in_twice_full_lab(port)
}
