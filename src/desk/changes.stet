// What each change to the desk has to do, for the claims here and in the lab. None of this runs.
part of desk

// ## What becomes of some samples' requests, while all the others stay as they were

// It keeps its place in line through its first try, and goes to the back at each later one.
pub spec fn is_handed_out(before: Desk, after: Desk, ticket: Ticket, analyzer_name: Word) -> Bool {
  before.request(ticket) is some(was)
    and after.request(ticket) is some(now)
    and now == Request { ..was, holder: analyzer_name, tries: was.tries + 1, place: now.place }
    and (if was.tries < 1 { now.place == was.place } else { after.is_last(now) })
    and every other: Ticket {
      other == ticket or after.request(other) == before.request(other)
    }
}

// Each goes back in line, and its caller is told if it was recalled. Then a try counts against the
// `counted` one, and its caller is told if that ends it. Nobody is told anything else.
pub spec fn are_back(
  before: Desk,
  after: Desk,
  samples: [Sample],
  roster: Roster,
  setback: Setback,
  counted: Sample?,
) -> Bool {
  has_requests = every ticket: Ticket {
    if before.request(ticket) is some(was) {
      recalled_from = if setback is :disconnected {
        was.recalled_from
      } else {
        some(roster.analyzer_name)
      }

      back = if has_ticket(samples, ticket) {
        Request { ..was, holder: none, recalled_from }
      } else {
        was
      }

      if counted?.ticket == ticket {
        is_counted(back, after.request(ticket), roster)
      } else {
        after.request(ticket) == back
      }
    } else {
      after.request(ticket) is none
    }
  }

  has_requests and every caller: CallerId {
    recalls = if setback is :recalled(reason) {
      samples
        .filter(sample => before.request(sample.ticket)?.caller == caller)
        .map(sample => Notice.recalled(sample, roster.analyzer_name, reason))
    } else {
      []
    }

    ending = if counted is some(sample)
        and before.request(sample.ticket)?.caller == caller
        and after.request(sample.ticket) is none {
      [Notice.abandoned(sample)]
    } else {
      []
    }

    after.notices_for(caller) == before.notices_for(caller) + recalls + ending
  }
}

// One more try counts against the request. It ends just if that's the third or later, and one has
// counted on every analyzer in service.
spec fn is_counted(was: Request, after: Request?, roster: Roster) -> Bool {
  gives_up = was.tries_against + 1 >= 3 and every other in roster.others_in_service {
    other == roster.analyzer_name or was.counted_on.has(other)
  }

  now = after else return gives_up
  not gives_up
    and now == Request { ..was, tries_against: now.tries_against, counted_on: now.counted_on }
    and now.tries_against == was.tries_against + 1
    and every name: Word {
      now.counted_on.has(name) == (name == roster.analyzer_name or was.counted_on.has(name))
    }
}

// Each is closed, or else goes back in line with nothing counted against it. Its caller is told
// which, in the batch's order, and nobody is told anything else.
pub spec fn are_settled(before: Desk, after: Desk, batch: [CheckedAnswer], roster: Roster) -> Bool {
  has_requests = every ticket: Ticket {
    if every checked in batch { checked.answer.sample.ticket != ticket } {
      after.request(ticket) == before.request(ticket)
    } else if any checked in batch {
      checked.answer.sample.ticket == ticket and gets_unable_recall(before, checked, roster)
    } {
      after.request(ticket)
        == back_in_line(before.request(ticket), roster.analyzer_name, :recalled(:unable))
    } else {
      after.request(ticket) is none
    }
  }

  has_requests and every caller: CallerId {
    told = batch
      .filter(checked => before.request(checked.answer.sample.ticket)?.caller == caller)
      .map(checked => if gets_unable_recall(before, checked, roster) {
        Notice.recalled(checked.answer.sample, roster.analyzer_name, :unable)
      } else {
        Notice.final(checked, roster.analyzer_name)
      })

    after.notices_for(caller) == before.notices_for(caller) + told
  }
}

// Whether the answer is `unable`, another analyzer is in service, and it's the first such time.
spec fn gets_unable_recall(desk: Desk, checked: CheckedAnswer, roster: Roster) -> Bool {
  checked.answer.outcome is :unable
    and not roster.others_in_service.is_empty()
    and desk.request(checked.answer.sample.ticket)?.was_recalled_as_unable == false
}

spec fn back_in_line(request: Request?, analyzer_name: Word, setback: Setback) -> Request? {
  was = try request
  Request {
    ..was,
    holder: none,
    recalled_from: if setback is :disconnected { was.recalled_from } else { some(analyzer_name) },
    was_recalled_as_unable: was.was_recalled_as_unable or setback == :recalled(:unable),
  }
}

spec fn has_ticket(samples: [Sample], ticket: Ticket) -> Bool {
  any sample in samples { sample.ticket == ticket }
}

// ## What becomes of callers

pub spec fn adds_guest(before: Desk, after: Desk, call: Call) -> Bool {
  call.caller is :guest(_)
    and after.is_current(call)
    and before.taken_by(call.caller) is none
    and after.taken_by(call.caller) == []
}

// The call is one that was never current before, and it's sent no notice of what came before it.
pub spec fn signs_in(before: Desk, after: Desk, name: Word, call: Call) -> Bool {
  call.caller == :operator(name)
    and after.is_current(call)
    and call.id > before.last_call_id
    and after.taken_by(call.caller) == after.notices_for(call.caller)
    and changes_no_other_caller(before, after, call.caller)
}

// A call that has been replaced changes nothing as it ends.
pub spec fn hangs_up(before: Desk, after: Desk, call: Call) -> Bool {
  if not before.is_current(call) { return identical(after, before) }
  changes_no_other_caller(before, after, call.caller)
    and not after.is_current(call)
    and if call.caller is :guest(_) { after.taken_by(call.caller) is none }
}

// A request is dropped just if it's kept for this caller, and all the others stay as they were.
pub spec fn drops(
  before: Desk,
  after: Desk,
  caller: CallerId,
  ticket: Ticket,
  reply: Sample?,
) -> Bool {
  is_theirs = before.kept(ticket)?.caller() == caller
  sample = reply else return not is_theirs and identical(after, before)
  is_theirs
    and before.kept(ticket)?.sample() == sample
    and after.kept(ticket) is none
    and after.request(ticket) is none
    and every other: Ticket {
      other == ticket
        or (after.kept(other) == before.kept(other)
          and after.request(other) == before.request(other))
    }
}

// Each kept request is still kept for the same operator, and any ending is the same. No ticket that
// was given before, and wasn't kept, is kept now.
pub spec fn keeps_requests(before: Desk, after: Desk) -> Bool {
  every ticket: Ticket {
    if before.kept(ticket) is some(was) {
      after.kept(ticket) is some(now)
        and now.caller() == was.caller()
        and now.sample() == was.sample()
        and if was is :ended(_) { now == was }
    } else {
      ticket > before.last_ticket or after.kept(ticket) is none
    }
  }
}

// A ticket is unsaved if it was before, if it's new, or if what's kept of it has changed.
pub spec fn marks_changes(before: Desk, after: Desk) -> Bool {
  every ticket: Ticket {
    if before.unsaved.has(ticket)
        or before.last_ticket < ticket <= after.last_ticket
        or after.kept(ticket) != before.kept(ticket) {
      after.unsaved.has(ticket)
    }
  }
}

// It has just the requests that were saved, and any that's open is back in line.
pub spec fn Desk.is_restored_from(self, saved: Saved) -> Bool {
  @last_ticket == saved.last_ticket and every ticket: Ticket {
    @kept(ticket) == saved.kept.get(ticket)
      and if @request(ticket) is some(request) { saved.kept.get(ticket) == :open(request) }
  }
}

// The list has all that's kept for this caller, and nothing else.
pub spec fn Desk.lists_kept(self, caller: CallerId, list: [Kept]) -> Bool {
  is_theirs = every item in list {
    item.caller() == caller and @kept(item.sample().ticket) == item
  }

  is_theirs and every ticket: Ticket {
    if @kept(ticket) is some(item) and item.caller() == caller { list.has(item) }
  }
}

// A request is refused only at a quota, and no guest's request counts toward an operator's.
// Otherwise it gets a new ticket, and a place behind all the others.
pub spec fn takes_order(
  before: Desk,
  after: Desk,
  caller: CallerId,
  label: Word,
  is_urgent: Bool,
  reply: Ticket?,
) -> Bool {
  account = before.callers.get(caller)
  counted = match caller {
    :guest(_) => before.open.requests.size()
    :operator(_) => before.open.signed_in_tickets.size()
  }

  is_full = counted >= 10_000 or (account is some(found) and found.places_taken >= 1000)
  ticket = reply else return is_full and identical(after, before)
  sample = Sample { ticket, label, is_urgent }
  not is_full
    and not before.orders.has(ticket)
    and after.orders == before.orders.with_entry(ticket, Order { sample, caller })
    and after.request(ticket) is some(request)
    and request == Request { sample, caller, place: request.place }
    and after.is_last(request)
}

// The notices are all those that the caller hadn't had yet, in order.
pub spec fn takes_all_notices(
  before: Desk,
  after: Desk,
  caller: CallerId,
  notices: [Notice],
) -> Bool {
  before.taken_by(caller) is some(taken)
    and taken + notices == before.notices_for(caller)
    and after.taken_by(caller) == taken + notices
}

pub spec fn changes_no_other_caller(before: Desk, after: Desk, caller: CallerId) -> Bool {
  every other: CallerId {
    other == caller or identical(after.callers.get(other), before.callers.get(other))
  }
}

// Nobody has been hung up on or replaced, and no notice has left a connected caller's outbox.
pub spec fn keeps_callers(before: Desk, after: Desk) -> Bool {
  every caller: CallerId {
    if before.callers.get(caller)?.call_id is some(id) {
      after.callers.get(caller)?.call_id == id and after.taken_by(caller) == before.taken_by(caller)
    }
  }
}
