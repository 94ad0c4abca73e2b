// One request, and the rules that decide its turn in line and when it has had enough tries.
import ./analyzer { Outcome }
import ./sample { Sample, Word }

// Whom a request belongs to: one connection that hasn't signed in, or an operator's name.
pub type CallerId = guest(call_id: Int) | operator(name: Word)

// The analyzer that samples go to or come from, and the others that are in service just now.
pub data Roster { analyzer_name: Word, others_in_service: List<Word> }

pub fn Roster.is_alone(self) -> Bool { @others_in_service.is_empty() }

// A request that's open.
pub data Request {
  sample: Sample,
  caller: CallerId,
  place: Int,            // Its place in line, unless it jumps the line. The lowest goes first.
  tries: Int = 0,        // How many times it has been handed to an analyzer.
  holder: Word? = none,  // The analyzer that has the sample, or whose answer for it is held.
  recalled_from: Word? = none,
  tries_against: Int = 0,       // How many of its tries have counted against it.
  counted_on: List<Word> = [],  // The analyzers that those were on.
  was_recalled_as_unable: Bool = false,
}

// If a sample comes back once, that's put down to its analyzer. If it comes back again, the sample
// itself may be the cause, and it mustn't go on holding up the others.
pub fn Request.is_suspect(self) -> Bool { @tries >= 2 }

// An urgent sample goes ahead of the routine ones. But after three tries against it, it's only kept
// for an analyzer that it hasn't failed on, and it mustn't go on holding up those that it has.
fn Request.jumps_line_at(self, analyzer_name: Word) -> Bool {
  @sample.is_urgent and not (@tries_against >= 3 and @counted_on.has(analyzer_name))
}

// The lowest goes to this analyzer first.
pub fn Request.rank_at(self, analyzer_name: Word) -> (Int, Int) {
  if @jumps_line_at(analyzer_name) { (0, Int(@sample.ticket)) } else { (1, @place) }
}

// The analyzers that its tries were on may be to blame, so any other in service gets its chance.
pub fn Request.is_hopeless(self, roster: Roster) -> Bool {
  @tries_against >= 3 and roster.others_in_service.all(name => @counted_on.has(name))
}

// Either the cup or the analyzer may be to blame for `unable`, so the sample gets one more try if
// there's another analyzer in service.
pub fn Request.needs_another_try(self, outcome: Outcome, roster: Roster) -> Bool {
  outcome is :unable and not roster.is_alone() and not @was_recalled_as_unable
}

// An operator's request that has ended. It has the very line, since the reference may change.
pub data Ending { sample: Sample, caller: CallerId, line: Text }

// What's kept of an operator's request. Which analyzer has it just now is no part of that.
pub type Kept = open(Request) | ended(Ending)

pub fn Kept.sample(self) -> Sample {
  match self {
    :open(request) => request.sample
    :ended(ending) => ending.sample
  }
}

pub fn Kept.caller(self) -> CallerId {
  match self {
    :open(request) => request.caller
    :ended(ending) => ending.caller
  }
}

// Whether a desk could have kept this.
pub fn Kept.is_valid(self) -> Bool {
  @caller() is :operator(_) and match self {
    :open(request) => request.holder is none
      and 0 <= request.tries_against <= request.tries
      and (request.tries > 0 or request.recalled_from is none)
    :ended(_) => true
  }
}

// ## What the claims mean by the order of the line

// Urgent samples go first, in the order that they were asked for, and the rest go by their places.
pub spec fn Request.is_ahead_of(self, other: Request, analyzer_name: Word) -> Bool {
  match (@has_priority_at(analyzer_name), other.has_priority_at(analyzer_name)) {
    (true, true) => @sample.ticket < other.sample.ticket
    (true, false) => true
    (false, true) => false
    (false, false) => @place < other.place
  }
}

spec fn Request.has_priority_at(self, analyzer_name: Word) -> Bool {
  @sample.is_urgent and (@tries_against < 3 or not @counted_on.has(analyzer_name))
}
