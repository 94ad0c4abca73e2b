// What an operator asks to have measured.

// A sample's label, or the name of an analyzer, an operator, the reference or a component. It's one
// word that's safe to pass on in a line.
pub type Word = Text
  where 1 <= it.size <= 64 and it.bytes.all(byte => byte is '!'..='~' and byte != '='),
    "must be 1 to 64 printable ASCII characters, with no space or equals sign"

// The relay's number for one request. Two requests may have the same label.
pub type Ticket = distinct Int

pub data Sample { ticket: Ticket, label: Word, is_urgent: Bool = false }
