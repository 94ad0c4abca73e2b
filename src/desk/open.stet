// The open requests. They're only added and removed here, so that their count stays right.
part of desk

type OpenRequests {
  requests: Table<Ticket, Request> = Table(),

  // How many are operators'. Their quota needs this at each new request, and counting them then
  // would take a pass over the whole lab.
  signed_in_count: Int = 0,

  // Which those are. A proof can't follow `Table.count`, so the claims count these instead.
  signed_in_tickets: ProofOnly<SpecSet<Ticket>> = proof_only(SpecSet<Ticket>()),
}

fn OpenRequests.add(edit self, take request: Request) {
  ticket = request.sample.ticket
  if request.caller is :operator(_) {
    @signed_in_count += 1
    @signed_in_tickets = proof_only(@signed_in_tickets.with_key(ticket))
  }

  @requests.put(ticket, request)
}

// Does nothing if the request isn't open.
fn OpenRequests.remove(edit self, ticket: Ticket) {
  if @requests.get(ticket)?.caller is some(:operator(_)) {
    @signed_in_count -= 1
    @signed_in_tickets = proof_only(@signed_in_tickets.without(ticket))
  }

  @requests.remove(ticket)
}

fn OpenRequests.remove_all_of_guest(edit self, caller: CallerId) {
  proved require caller is :guest(_)
  claim every ticket: Ticket {
    @requests.get(ticket)
      == if (old @requests).get(ticket)?.caller == caller {
        none
      } else {
        (old @requests).get(ticket)
      }
  }

  // A proof can't follow `Table.retain`.
  tickets = @requests.keys_where((_, request) => request.caller == caller)
  prove every each in tickets { @requests.get(each)?.caller == caller }
  prove every each: Ticket {
    if @requests.get(each)?.caller == caller { tickets.has(each) }
  }

  for done, ticket in tickets {
    invariant every each: Ticket {
      @requests.get(each)
        == if tickets[..done].has(each) { none } else { (old @requests).get(each) }
    }

    @requests.remove(ticket)
  }
}
