// The lines that the relay reads and writes.
import ./sample { Word }

pub const max_line_size = 4096

// What an operator may send.
pub type Command = measure(label: Word)

pub fn parse_command(line: [u8]) -> Command? {
  match (try line.utf8()).words().list() {
    ["measure", label] => :measure(try Word.of(label))
    else => none
  }
}

expect parse_command("measure kiln-2/09:00") == :measure("kiln-2/09:00")
expect parse_command(each("", "measure", "measure a b", "measure a=1", "measure \x1b[2J")) is none
expect parse_command("measure {"x".repeat(64)}") is not none
expect parse_command("measure {"x".repeat(65)}") is none
