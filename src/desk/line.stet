// Which sample an analyzer gets next.
part of desk

// The first request in line that may go to this analyzer. One that was last recalled from it may go
// back only if no other is in service.
pub fn Desk.next_request(self, roster: Roster) -> Request? {
  claim if result is some(request) {
    @is_first_for(request, roster.analyzer_name, roster.others_in_service.is_empty())
  }

  claim every ticket: Ticket {
    if @is_waiting_for(ticket, roster.analyzer_name, roster.others_in_service.is_empty()) {
      result is not none
    }
  }

  analyzer_name = roster.analyzer_name
  is_alone = roster.is_alone()
  tickets = @open.requests.keys_where(
    (_, request) => request.holder is none and (is_alone or request.recalled_from != analyzer_name)
  )
  prove every ticket in tickets { @is_waiting_for(ticket, analyzer_name, is_alone) }
  prove every ticket: Ticket {
    if @is_waiting_for(ticket, analyzer_name, is_alone) { tickets.has(ticket) }
  }

  @open.requests.at(try tickets.min_by(ticket => @open.requests.at(ticket).rank_at(analyzer_name)))
}

pub fn Desk.hand_out(edit self, ticket: Ticket, analyzer_name: Word) {
  proved require @is_in_line(ticket)
  claim is_handed_out(old self, self, ticket, analyzer_name)

  @mark_unsaved(ticket)
  edit request = @open.requests.at_to_edit(ticket)
  request.holder = analyzer_name
  request.tries += 1

  // If this try goes wrong too, the samples that are waiting now go first.
  if request.is_suspect() {
    @last_place += 1
    request.place = @last_place
  }
}
