// The lines that the relay reads and writes.
import ./analyzer { Job, Outcome }
import ./notice { Notice }
import ./reference { Reference, is_reading_of }
import ./request { Kept }
import ./sample { Sample, Ticket, Word }

pub const max_line_size = 4096

// ## How a connection begins and ends

// A connection's first line may sign in with a token.
pub type SignIn = analyzer(token: Text) | operator(token: Text)

pub fn parse_sign_in(line: [u8]) -> SignIn? {
  match (try line.utf8()).cut(' ') {
    ("analyzer", some(token)) => :analyzer(token)
    ("operator", some(token)) => :operator(token)
    else => none
  }
}

// The client sent a line that it may not send just now. That ends its connection, since it may be
// speaking some other protocol.
pub data BadLine {}

// Why the relay closes a connection.
pub table Goodbye | word: Str {
  bad_line        | "bad-line"
  bad_token       | "bad-token"
  try_later       | "try-later"
  replaced        | "replaced"
  timeout         | "timeout"
  full            | "full"
  stopping        | "stopping"
}

pub fn format_goodbye(goodbye: Goodbye) -> Text { "bye {goodbye.word}\n" }

expect format_goodbye(:try_later) == "bye try-later\n" and format_goodbye(:full) == "bye full\n"

// ## Operators

pub type Command = measure(label: Word, is_urgent: Bool) | drop(Ticket)

pub fn Command.needs_sign_in(self) -> Bool { self is not :measure(_, false) }

pub fn parse_command(line: [u8]) -> Command? {
  match (try line.utf8()).words().list() {
    ["measure", label] => :measure(try Word.of(label), is_urgent: false)
    ["urgent", label] => :measure(try Word.of(label), is_urgent: true)
    ["drop", ticket] => :drop(try parse_ticket(ticket))
    else => none
  }
}

fn parse_ticket(word: Str) -> Ticket? {
  if word.size > 18 or word.starts_with("0") or not word.bytes.all(byte => byte.is_digit()) {
    return none
  }

  Ticket(try word.to_int())
}

expect parse_command("measure kiln-2/09:00") == :measure("kiln-2/09:00", is_urgent: false)
expect parse_command(each("", "measure", "measure a b", "measure a=1", "measure \x1b[2J")) is none
expect parse_command("measure {"x".repeat(64)}") is not none
expect parse_command("measure {"x".repeat(65)}") is none
expect parse_command("urgent kiln-2/09:00") == :measure("kiln-2/09:00", is_urgent: true)
expect parse_command("urgent{each("", " a b", " a=1", " {"x".repeat(65)}")}") is none
expect parse_command("drop {"9".repeat(18)}") == :drop(999_999_999_999_999_999)
expect parse_command("drop {each("", "0", "01", "+1", "-1", "1.0", "1 2", "1".repeat(19))}") is none

pub fn format_operator_welcome(name: Word, kept: [Kept]) -> Text {
  "welcome {name} {kept.size}\n{kept.map(format_kept).join("")}"
}

pub fn format_queued(sample: Sample) -> Text { "queued {sample.ticket} {sample.label}\n" }

pub fn format_busy(label: Word) -> Text { "busy {label}\n" }

pub fn format_dropped(sample: Sample) -> Text { "dropped {sample.ticket} {sample.label}\n" }

pub fn format_unknown(ticket: Ticket) -> Text { "unknown {ticket}\n" }

pub fn format_kept(kept: Kept) -> Text {
  match kept {
    :open(request) => format_queued(request.sample)
    :ended(ending) => ending.line
  }
}

pub fn format_notices(notices: [Notice], reference: Reference) -> Text {
  notices.map(notice => format_notice(notice, reference)).join("")
}

pub fn format_notice(notice: Notice, reference: Reference) -> Text {
  match notice {
    :final(checked, analyzer_name) => {
      sample = checked.answer.sample
      fields = match checked.answer.outcome {
        :measured(reading) => reference.format_reading(reading)
        :unable => "unable"
      }

      "final {sample.ticket} {sample.label} {analyzer_name} {fields}\n"
    }
    :recalled(sample, analyzer_name, reason) =>
      "recalled {sample.ticket} {sample.label} {analyzer_name} {reason}\n"
    :abandoned(sample) => "abandoned {sample.ticket} {sample.label}\n"
  }
}

// ## Analyzers

pub fn format_analyzer_welcome(name: Word, reference: Reference) -> Text {
  "welcome {name} {reference.components.map(component => component.name).join(" ")}\n"
}

// Labels needn't be unique, and may be the reference's name, so it's the ticket that says which cup
// is meant. A check has none.
pub fn format_job(job_number: Int, job: Job, reference: Reference) -> Text {
  match job {
    :check => "measure {job_number} {reference.name}\n"
    :sample(sample) => "measure {job_number} {sample.label} {sample.ticket}\n"
  }
}

// A reply has to give its job's number, so that a repeated one can't be taken for the next job's.
pub fn parse_reply(line: [u8], job_number: Int, reference: Reference) -> Outcome? {
  claim if result is some(outcome) {
    line.utf8() is some(text)
      and text.words().list() is [verb, number, ..]
      and number == "{job_number}"
      and match outcome {
        :measured(reading) => verb == "result"
          and is_reading_of(reference.components, text.words().list()[2..], reading)
        :unable => verb == "unable"
      }
  }

  words = (try line.utf8()).words().list()
  if words.get(1) != "{job_number}" { return none }
  match words {
    ["result", _, ..] => :measured(try reference.parse_reading(words[2..]))
    ["unable", _] => :unable
    else => none
  }
}
