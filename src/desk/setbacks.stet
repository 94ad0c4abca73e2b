// Putting samples back in line, and giving up on one that keeps coming back. A sample that its
// caller has given up is passed over.
part of desk

// Takes back all of an analyzer's samples, which are in the order that it was given them, and
// counts a try against the last. So it isn't for a recall as `unable`, which doesn't count.
pub fn Desk.take_back(edit self, edit tx: Tx, samples: [Sample], roster: Roster, setback: Setback) {
  proved require every sample in samples { @was_ordered(sample) }
  proved require setback != :recalled(:unable)
  claim are_back(old self, self, samples, roster, setback, counted: samples.last())

  for done, sample in samples {
    invariant are_back(old self, self, samples[..done], roster, setback, counted: none)
    invariant keeps_requests(old self, self) and marks_changes(old self, self)
    invariant @last_ticket == old @last_ticket

    @put_back(edit tx, sample, roster.analyzer_name, setback)
  }

  if samples.last() is some(last) { @count_try(edit tx, last, roster) }
}

fn Desk.put_back(edit self, edit tx: Tx, sample: Sample, analyzer_name: Word, setback: Setback) {
  proved require @was_ordered(sample)
  proved require setback != :recalled(:unable)
    or @request(sample.ticket)?.was_recalled_as_unable != true
  claim every ticket: Ticket {
    was = (old self).request(ticket)
    @request(ticket)
      == if ticket == sample.ticket { back_in_line(was, analyzer_name, setback) } else { was }
  }

  claim every caller: CallerId {
    is_theirs = (old self).request(sample.ticket)?.caller == caller
    @notices_for(caller)
      == (old self).notices_for(caller)
        + if is_theirs and setback is :recalled(reason) {
          [Notice.recalled(sample, analyzer_name, reason)]
        } else {
          []
        }
  }

  @mark_unsaved(sample.ticket)
  edit request = @open.requests.get_to_edit(sample.ticket) else return
  request.holder = none
  :recalled(reason) = setback else return
  request.recalled_from = analyzer_name
  if reason is :unable { request.was_recalled_as_unable = true }
  @callers.at_to_edit(request.caller).tell(:recalled(sample, analyzer_name, reason))
  tx.wake_all(news_for(request.caller))
  prove every other: Ticket {
    other == sample.ticket or @open.requests.get(other) == (old @open).requests.get(other)
  }
}

fn Desk.count_try(edit self, edit tx: Tx, sample: Sample, roster: Roster) {
  proved require @was_ordered(sample)

  // The list of samples is empty, so it makes no difference which setback this names.
  claim are_back(old self, self, [], roster, :disconnected, counted: sample)

  @mark_unsaved(sample.ticket)
  edit request = @open.requests.get_to_edit(sample.ticket) else return
  request.tries_against += 1
  request.counted_on.push_unique(roster.analyzer_name)
  prove request.is_hopeless(roster)
    == ((old self).request(sample.ticket) is some(was) and is_counted(was, none, roster))
  if not request.is_hopeless(roster) { return }

  @end_request(edit tx, sample.ticket, :abandoned(sample))
  tx.log_after_commit("abandoned {sample.ticket} {sample.label}")
}
