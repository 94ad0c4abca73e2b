// What outlasts a restart. It's saved as a series of rows, each of which replaces any earlier row
// about the same thing.
import ./analyzer { Record }
import ./reference { Reference }
import ./request { Kept }
import ./sample { Ticket, Word }

pub type Row =
  | reference(Reference)
  | last_ticket(Ticket)
  | kept(Kept)
  | not_kept(Ticket)
  | analyzer(name: Word, record: Record)

// What the rows so far add up to. The analyzers' records go with `reference`.
pub type Saved {
  pub readonly reference: Reference? = none,
  pub readonly last_ticket: Ticket = 0,
  pub readonly kept: Map<Ticket, Kept> = Map(),
  pub readonly records: Map<Word, Record> = Map(),
}
  claim every ticket, kept in @kept {
    kept.sample().ticket == ticket and ticket <= @last_ticket and kept.is_valid()
  }
  claim every _, record in @records { @reference?.components.size == record.readings.size }

pub fn Saved.new() -> Saved {
  claim result.kept.is_empty() and result.records.is_empty()

  Saved {}
}

// Returns false if no relay could have saved this row here.
pub fn Saved.add(edit self, take row: Row) -> Bool {
  match take row {
    :reference(reference) if @reference is none => @reference = reference
    :last_ticket(ticket) if ticket >= @last_ticket => @last_ticket = ticket
    :kept(kept) if kept.sample().ticket <= @last_ticket and kept.is_valid() =>
      @kept[kept.sample().ticket] = kept
    :not_kept(ticket) => _ = @kept.swap_remove(ticket)
    :analyzer(name, record) if @reference?.components.size == record.readings.size =>
      @records[name] = record
    else => return false
  }

  true
}
