// What becomes of a batch that has passed its check, and how a request ends.
part of desk

// Makes each answer final, or recalls it as `unable`. Returns whether any sample went back in line.
// A sample that has been given up is passed over.
pub fn Desk.settle_batch(edit self, edit tx: Tx, batch: [CheckedAnswer], roster: Roster) -> Bool {
  proved require every checked in batch { @was_ordered(checked.answer.sample) }
  proved require batch.all_distinct(checked => checked.answer.sample.ticket)
  claim are_settled(old self, self, batch, roster)
  claim result == any checked in batch { gets_unable_recall(old self, checked, roster) }

  // It follows that these are the only endings, and that none of them should have been a recall.
  claim every caller: CallerId {
    every notice in @notices_for(caller) {
      (old self).notices_for(caller).has(notice)
        or notice is :recalled(_, _, _)
        or (notice is :final(checked, name)
          and name == roster.analyzer_name
          and batch.has(checked)
          and (old self).request(checked.answer.sample.ticket) is not none
          and not gets_unable_recall(old self, checked, roster))
    }
  }

  var has_recalled = false
  for done, checked in batch {
    invariant are_settled(old self, self, batch[..done], roster)
    invariant has_recalled
      == any earlier in batch[..done] { gets_unable_recall(old self, earlier, roster) }
    invariant keeps_requests(old self, self) and marks_changes(old self, self)
    invariant @last_ticket == old @last_ticket

    spec ticket = checked.answer.sample.ticket
    prove every earlier in batch[..done] { earlier.answer.sample.ticket != ticket }
    prove @request(ticket) == (old self).request(ticket)
    prove batch[..done + 1] == batch[..done] + [checked]
    prove gets_unable_recall(self, checked, roster) == gets_unable_recall(old self, checked, roster)
    if @settle(edit tx, checked, roster) { has_recalled = true }
    prove @request(ticket)
      == if gets_unable_recall(old self, checked, roster) {
        back_in_line((old self).request(ticket), roster.analyzer_name, :recalled(:unable))
      } else {
        none
      }
  }

  has_recalled
}

// Returns whether the sample went back in line.
fn Desk.settle(edit self, edit tx: Tx, checked: CheckedAnswer, roster: Roster) -> Bool {
  proved require @was_ordered(checked.answer.sample)
  claim are_settled(old self, self, [checked], roster)
  claim result == gets_unable_recall(old self, checked, roster)

  sample = checked.answer.sample
  request = @open.requests.get(sample.ticket) else return false
  if not request.needs_another_try(checked.answer.outcome, roster) {
    @end_request(edit tx, sample.ticket, :final(checked, roster.analyzer_name))
    return false
  }

  @put_back(edit tx, sample, roster.analyzer_name, :recalled(:unable))
  tx.log_after_commit(
    "recalled {sample.ticket} {sample.label}: {roster.analyzer_name} was unable to measure it"
  )
  true
}

fn Desk.end_request(edit self, edit tx: Tx, ticket: Ticket, take ending: Notice) {
  proved require ending.ends(ticket) and @was_ordered(ending.sample())
  claim every other: Ticket {
    @request(other) == if other == ticket { none } else { (old self).request(other) }
  }

  claim every caller: CallerId {
    is_theirs = (old self).request(ticket)?.caller == caller
    @notices_for(caller) == (old self).notices_for(caller) + if is_theirs { [ending] } else { [] }
  }

  // An operator's ending is kept in the very words of its notice.
  claim if (old self).request(ticket)?.caller is some(:operator(_)) {
    @endings.get(ticket)?.line == protocol.format_notice(ending, @reference.value)
  }

  @mark_unsaved(ticket)
  caller = @open.requests.get(ticket)?.caller else return
  @open.remove(ticket)
  edit account = @callers.at_to_edit(caller)
  match caller {
    :guest(_) => account.places_taken -= 1
    :operator(_) => {
      line = protocol.format_notice(ending, @reference.value)
      @endings.put(ticket, Ending { sample: ending.sample(), caller, line })
    }
  }

  account.tell(ending)
  prove every other: Ticket {
    other == ticket
      or (@open.requests.get(other) == (old @open).requests.get(other)
        and @endings.get(other) == (old @endings).get(other))
  }

  tx.wake_all(news_for(caller))
}
