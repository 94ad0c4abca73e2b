// What becomes of a sample, as its caller hears of it.
import ./analyzer { CheckedAnswer, Failure }
import ./sample { Sample, Ticket, Word }

// Why an answer is recalled. It's `unable` if the check passed, but the answer had no reading.
pub type Reason = failed_check(Failure) | unable

pub Reason is Shown {
  fn text(self) -> Text {
    match self {
      :failed_check(failure) => "{failure}"
      :unable => "unable"
    }
  }
}

// Why a sample comes back from an analyzer. Its caller is told only of a recall.
pub type Setback = recalled(Reason) | disconnected

// What a caller is told while they wait.
pub type Notice =
  | final(CheckedAnswer, analyzer: Word)
  | recalled(Sample, analyzer: Word, Reason)
  | abandoned(Sample)

pub fn Notice.sample(self) -> Sample {
  match self {
    :final(checked, _) => checked.answer.sample
    :recalled(sample, _, _) | :abandoned(sample) => sample
  }
}

pub spec fn Notice.ends(self, ticket: Ticket) -> Bool {
  self is not :recalled(_, _, _) and @sample().ticket == ticket
}
