// Starting from what was saved, and noting what has to be saved next.
part of desk

pub fn Desk.new(reference: Reference, saved: Saved) -> Desk {
  claim result.reference.value == reference and result.is_restored_from(saved)

  var desk = Desk { reference: Frozen.of(reference), last_ticket: saved.last_ticket }
  for _, kept in saved.kept {
    invariant desk.last_ticket == saved.last_ticket and desk.reference.value == reference
    invariant every ticket: Ticket {
      desk.kept(ticket) == (if _rest.has(ticket) { none } else { saved.kept.get(ticket) })
        and if desk.request(ticket) is some(request) { desk.kept(ticket) == :open(request) }
    }

    invariant every ticket: Ticket {
      if _rest.has(ticket) { not desk.orders.has(ticket) }
    }

    invariant every caller: CallerId { desk.notices_for(caller) == [] }

    desk.restore(kept)
  }

  desk
}

fn Desk.restore(edit self, kept: Kept) {
  proved require kept.is_valid() and kept.sample().ticket <= @last_ticket
  proved require not @orders.has(kept.sample().ticket) and not @endings.has(kept.sample().ticket)
  proved require every caller: CallerId { @notices_for(caller) == [] }

  sample = kept.sample()
  @callers.get_or_insert(kept.caller(), Account {}).places_taken += 1
  match kept {
    :open(request) => {
      spec order = Order {
        sample,
        caller: request.caller,
        recalled_from: request.recalled_from,
        was_recalled_as_unable: request.was_recalled_as_unable,
      }

      @orders = proof_only(@orders.with_entry(sample.ticket, order))
      @open.add(request)
      @last_place = max(@last_place, request.place)
    }
    :ended(ending) => @endings.put(sample.ticket, ending)
  }
}

// Call this before changing an open request. A guest's isn't saved.
fn Desk.mark_unsaved(edit self, ticket: Ticket) {
  claim identical(self, Desk { ..old self, unsaved: @unsaved })
  claim @kept(ticket) is not some(:open(_)) or @unsaved.has(ticket)

  if @open.requests.get(ticket)?.caller is some(:operator(_)) { @unsaved.push(ticket) }
}

pub fn Desk.mark_saved(edit self) { @unsaved.clear() }

pub fn Desk.kept_tickets(self) -> List<Ticket> {
  @open.requests.keys_where((_, request) => request.caller is :operator(_)) + @endings.keys()
}

pub fn Desk.saved_row(self, ticket: Ticket) -> Row {
  if @kept(ticket) is some(kept) { :kept(kept) } else { :not_kept(ticket) }
}
