// The state that all connections share. Nothing here waits.
import shared_state { SharedState, Table, Visitor }
import ./sample { Sample, Ticket, Word }

pub const max_open_requests = 10_000
pub const max_open_per_caller = 1000

pub shared port Shared = SharedState<Lab>

// One operator's connection.
pub type CallerId = distinct Int

type Caller { open_requests: Int = 0 }
type Request { sample: Sample, caller: CallerId }

pub type Lab {
  callers: Table<CallerId, Caller> = Table(),
  requests: Table<Ticket, Request> = Table(),
  last_caller: CallerId = 0,
  last_ticket: Ticket = 0,
}

fn Lab.visit_tables(edit self, edit visitor: Visitor) {
  @callers.visit(edit visitor)
  @requests.visit(edit visitor)
}

pub fn new() -> SharedState<Lab> { shared_state.new(Lab {}, Lab.visit_tables) }

// ## Operators

pub fn Lab.add_caller(edit self) -> CallerId {
  @last_caller += 1
  @callers.put(@last_caller, Caller {})
  @last_caller
}

// A caller who hangs up gives up their requests.
pub fn Lab.remove_caller(edit self, caller: CallerId) {
  @callers.remove(caller)
  @requests.retain((_, request) => request.caller != caller)
}

// Returns none if the caller or the lab has too many open requests.
pub fn Lab.submit(edit self, caller: CallerId, label: Word) -> Ticket? {
  if @requests.size() >= max_open_requests { return none }
  if @callers.at(caller).open_requests >= max_open_per_caller { return none }

  @callers.at_to_edit(caller).open_requests += 1
  @last_ticket += 1
  @requests.put(@last_ticket, Request { sample: Sample { ticket: @last_ticket, label }, caller })
  @last_ticket
}
