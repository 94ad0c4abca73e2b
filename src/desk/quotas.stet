// Taking a new request, if there's a place for it.
part of desk

pub const max_open_requests = 10_000
pub const places_per_caller = 1000

// Returns none if the caller or the lab has no place left. Anyone can be a guest, so guests'
// requests take no place from an operator.
pub fn Desk.submit(edit self, caller: CallerId, label: Word, is_urgent: Bool) -> Ticket? {
  claim takes_order(old self, self, caller, label, is_urgent, result)

  counted = if caller is :operator(_) { @open.signed_in_count } else { @open.requests.size() }
  if counted >= max_open_requests { return none }
  if @callers.at(caller).places_taken >= places_per_caller { return none }

  @callers.at_to_edit(caller).places_taken += 1
  @last_ticket += 1
  @unsaved.push(@last_ticket)
  @last_place += 1
  asked = Sample { ticket: @last_ticket, label, is_urgent }
  @orders = proof_only(@orders.with_entry(@last_ticket, Order { sample: asked, caller }))
  @open.add(Request { sample: asked, caller, place: @last_place })
  @last_ticket
}
