// Callers' connections, and the notices that are on their way to them.
part of desk

const any_news = tasks.Notify.new()

// One connection of a caller.
pub type Call { pub readonly caller: CallerId, pub readonly id: Int }

// What the desk holds for one caller.
type Account {
  call_id: Int? = none,  // An operator has none while they're away.
  places_taken: Int = 0,
  outbox: List<Notice> = [],
  taken: ProofOnly<List<Notice>> = proof_only([]),  // The notices that were sent or missed.
}

// An operator who's away misses the notice, and finds any ending in their next list.
fn Account.tell(edit self, take notice: Notice) {
  claim @notices() == (old self).notices() + [notice] and @call_id == old @call_id
  claim every ticket: Ticket {
    ending_count(@notices(), ticket)
      == ending_count((old self).notices(), ticket) + Int(notice.ends(ticket))
  }

  claim if @call_id is none {
    @outbox == []
  } else {
    @taken == old @taken and @outbox == old @outbox + [notice]
  }

  @outbox.push(notice)
  if @call_id is none { _ = @empty_outbox() }
}

fn Account.empty_outbox(edit self) -> List<Notice> {
  @taken = proof_only(@taken + @outbox)
  replace(edit @outbox, [])
}

pub fn Desk.add_guest(edit self) -> Call {
  claim adds_guest(old self, self, result)

  @last_call_id += 1
  @callers.put(:guest(@last_call_id), Account { call_id: @last_call_id })
  Call { caller: :guest(@last_call_id), id: @last_call_id }
}

// A new connection takes over from an older one, which may have died without a word.
pub fn Desk.sign_in(edit self, edit tx: Tx, name: Word) -> Call {
  claim signs_in(old self, self, name, result)

  caller = CallerId.operator(name)
  @last_call_id += 1
  edit account = @callers.get_or_insert(caller, Account {})
  account.call_id = @last_call_id
  _ = account.empty_outbox()
  tx.wake_all(news_for(caller))
  Call { caller, id: @last_call_id }
}

pub fn Desk.is_current(self, call: Call) -> Bool { @callers.get(call.caller)?.call_id == call.id }

// A guest gives up their requests, and an operator's carry on.
pub fn Desk.hang_up(edit self, call: Call) {
  claim hangs_up(old self, self, call)

  if not @is_current(call) { return }
  match call.caller {
    :guest(_) => {
      @callers.remove(call.caller)
      @open.remove_all_of_guest(call.caller)
    }
    :operator(_) => {
      edit account = @callers.at_to_edit(call.caller)
      account.call_id = none
      _ = account.empty_outbox()
    }
  }
}

// A caller's session waits on this, for a notice or to be replaced.
pub fn news_for(caller: CallerId) -> tasks.Notify {
  match caller {
    :guest(id) => any_news.derive(id)
    :operator(name) => any_news.derive_from_text(name)
  }
}

pub fn Desk.has_notices(self, caller: CallerId) -> Bool {
  not @callers.at(caller).outbox.is_empty()
}

pub fn Desk.take_notices(edit self, caller: CallerId) -> List<Notice> {
  claim changes_no_other_caller(old self, self, caller)
  claim takes_all_notices(old self, self, caller, result)
  claim not @has_notices(caller)
  claim @callers.get(caller)?.call_id == (old @callers).get(caller)?.call_id

  @callers.at_to_edit(caller).empty_outbox()
}
