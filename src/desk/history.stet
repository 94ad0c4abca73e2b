// The terms in which claims speak of one desk: what was asked for, what's in line and what callers
// have been told. None of this runs.
part of desk

// The last two fields are as they were when this run began.
pub data Order {
  sample: Sample,
  caller: CallerId,
  recalled_from: Word? = none,
  was_recalled_as_unable: Bool = false,
}

spec fn Desk.was_ordered_by(self, caller: CallerId, sample: Sample) -> Bool {
  @orders.get(sample.ticket) is some(order) and order.sample == sample and order.caller == caller
}

pub spec fn Desk.was_ordered(self, sample: Sample) -> Bool {
  @orders.get(sample.ticket) is some(order) and order.sample == sample
}

spec fn Desk.is_open_or_ended(self, ticket: Ticket) -> Bool {
  @open.requests.has(ticket) or @endings.has(ticket)
}

pub spec fn Desk.request(self, ticket: Ticket) -> Request? { @open.requests.get(ticket) }

spec fn Desk.is_in_line(self, ticket: Ticket) -> Bool {
  @open.requests.get(ticket) is some(request) and request.holder is none
}

// Whether this ticket's sample is in line, and may go to this analyzer.
pub spec fn Desk.is_waiting_for(self, ticket: Ticket, analyzer_name: Word, is_alone: Bool) -> Bool {
  @is_in_line(ticket) and if @open.requests.get(ticket)?.recalled_from == analyzer_name { is_alone }
}

// Whether this request may go to this analyzer, and no other that may is ahead of it.
pub spec fn Desk.is_first_for(self, first: Request, analyzer_name: Word, is_alone: Bool) -> Bool {
  @request(first.sample.ticket) == first
    and @is_waiting_for(first.sample.ticket, analyzer_name, is_alone)
    and every ticket: Ticket {
      if @is_waiting_for(ticket, analyzer_name, is_alone) and @request(ticket) is some(other) {
        not other.is_ahead_of(first, analyzer_name)
      }
    }
}

// Whether every other request has an earlier place than this one.
spec fn Desk.is_last(self, last: Request) -> Bool {
  every ticket: Ticket {
    if ticket != last.sample.ticket and @request(ticket) is some(other) { other.place < last.place }
  }
}

// What a caller's sessions have taken to send or missed, or none if the desk doesn't know them.
pub spec fn Desk.taken_by(self, caller: CallerId) -> [Notice]? {
  account = try @callers.get(caller)
  account.taken
}

// All that a caller has been told, whether or not it has left the outbox.
pub spec fn Desk.notices_for(self, caller: CallerId) -> [Notice] {
  account = @callers.get(caller) else return []
  account.notices()
}

spec fn Account.notices(self) -> [Notice] { @taken + @outbox }

spec fn ending_count(notices: [Notice], ticket: Ticket) -> Int {
  notices.count(notice => notice.ends(ticket))
}

spec fn unable_recall_count(notices: [Notice], ticket: Ticket) -> Int {
  notices.count(notice => notice is :recalled(sample, _, :unable) and sample.ticket == ticket)
}

// Whether no notice is about a request that an earlier one has ended.
spec fn is_quiet_after_endings(notices: [Notice]) -> Bool {
  last = notices.last() else return true
  earlier = notices[..notices.size - 1]
  ending_count(earlier, last.sample().ticket) == 0 and is_quiet_after_endings(earlier)
}

spec fn last_recalled_from(notices: [Notice], ticket: Ticket) -> Word? {
  claim result is none or any notice in notices { notice.sample().ticket == ticket }

  last = notices.last() else return none
  if last is :recalled(sample, analyzer_name, _) and sample.ticket == ticket {
    return analyzer_name
  }

  last_recalled_from(notices[..notices.size - 1], ticket)
}
