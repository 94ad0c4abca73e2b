// What's kept for operators until they drop it.
part of desk

pub fn Desk.kept(self, ticket: Ticket) -> Kept? {
  claim if @endings.get(ticket) is some(ending) { result == :ended(ending) }
  claim if @open.requests.get(ticket) is some(request) and request.caller is :operator(_) {
    result is some(:open(kept)) and Request { ..kept, holder: request.holder } == request
  }

  if @endings.get(ticket) is some(ending) { return :ended(ending) }
  request = try @open.requests.get(ticket)
  if request.caller is :guest(_) { none } else { :open(Request { ..request, holder: none }) }
}

// Returns none if the ticket isn't kept for this caller.
pub fn Desk.drop(edit self, caller: CallerId, ticket: Ticket) -> Sample? {
  proved require not @has_notices(caller)
  claim drops(old self, self, caller, ticket, result)

  kept = try @kept(ticket)
  if kept.caller() != caller { return none }

  @open.remove(ticket)
  @endings.remove(ticket)
  @unsaved.push(ticket)
  @callers.at_to_edit(caller).places_taken -= 1
  kept.sample()
}

pub fn Desk.kept_for(self, name: Word) -> List<Kept> {
  claim @lists_kept(:operator(name), result)

  caller = CallerId.operator(name)
  open = @open.requests.keys_where((_, request) => request.caller == caller)
  ended = @endings.keys_where((_, ending) => ending.caller == caller)
  prove every ticket in open { @open.requests.get(ticket)?.caller == caller }
  prove every ticket in ended { @endings.get(ticket)?.caller == caller }
  prove every ticket: Ticket {
    if @open.requests.get(ticket)?.caller == caller { open.has(ticket) }
  }

  prove every ticket: Ticket {
    if @endings.get(ticket)?.caller == caller { ended.has(ticket) }
  }

  tickets = (open + ended).sorted()
  prove every ticket: Ticket { tickets.has(ticket) == (@kept(ticket)?.caller() == caller) }

  tickets.map(ticket => @kept(ticket) else panic("all of an operator's requests are kept"))
}
