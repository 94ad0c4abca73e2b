// Runs generated days in the lab beside a model that's written from README.md and NOTES.md.
import shared_state { Tx }
import ./analyzer { Job, Outcome }
import ./chart_model { Streaks, Stretch }
import ./desk { Call }
import ./fixtures { cement }
import ./lab { Lab, Session }
import ./notice { Notice }
import ./protocol
import ./reference { Millionths, Reference }
import ./request { CallerId }
import ./sample { Ticket, Word }
import ./saved { Row, Saved }

const batch = 3
const names: List<Word> = ["xrf-1", "xrf-2", "xrf-3"]
const operator_names: List<Word> = ["kiln-1", "kiln-2"]

type Index = Int where 0 <= it < 3
type Kiln = Int where 0 <= it < 2
type Age = Int where 0 <= it <= 11  // How many tickets ago one was given.
type Count = Int where 1 <= it <= 5
type Oxide = lime | silica
type Mishap = hang_up_on_sample | hang_up_on_check | fail_check

type Step =
  | submit(Index, Count)
  | hang_up(Index)
  | sign_in(Kiln)
  | ask(Kiln, Count, then_leaves: Bool)
  | ask_urgently(Kiln, Count)
  | drop(Kiln, Age)
  | dial(Index)
  | disconnect(Index)
  | work(Index, Count)
  | drift(Index)
  | creep(Index, Oxide, Stretch, redials_after: Count?)
  | jam(Index)
  | jam_on_samples(Index, Count)
  | relapse(Index, Count, Mishap)
  | recheck(Index)
  | restart(after_checkpoint: Bool, reorders: Bool)

// How far off an analyzer reads each component, in tenths of a standard deviation.
type Condition = off_by([Int; 2]) | jammed

const sound: Condition = :off_by([0, 0])
const drifted: Condition = :off_by([40, 0])

// What the model knows of an analyzer.
type Bench {
  session: Session? = none,
  job: Job? = none,
  last_given: Ticket? = none,
  was_given_urgent: Bool = false,  // since its last check
  passes_in_a_row: Int = 0,
  charts: [Streaks; 2] = [Streaks {}, Streaks {}],
  has_opening_check: Bool = false,
  is_resting: Bool = false,
  since_good_check: List<(Ticket, Outcome)> = [],
}

fn Bench.is_in_service(self) -> Bool { @has_opening_check and @passes_in_a_row >= 3 }

// Returns the reason, if the check fails.
fn Bench.judge(edit self, condition: Condition, reference: Reference) -> Text? {
  :off_by(errors) = condition else return "no-reading"
  var faults = List<Text>()
  for component in reference.components {
    oxide = Int(if component.name == "CaO" { Oxide.lime } else { :silica })
    word = @charts[oxide].add(errors[oxide])
    if word != "ok" { faults.push("{word} {component.name}") }
  }

  faults.first()
}

type Order {
  caller: CallerId,
  is_urgent: Bool,
  tries: Int = 0,
  bench: Int? = none,
  recalled_from: Int? = none,
  against: List<Int> = [],  // the bench of each try that has counted against it
  unable_recalls: Int = 0,
}

type Day {
  lab: Lab,
  rows: List<Row>,  // what the lab has saved
  guests: List<Call>,
  reference: Reference = cement,
  operators: List<Call?> = [none, none],
  benches: List<Bench> = List.filled(3, Bench {}),
  orders: Map<Ticket, Order> = Map(),              // in line, before any jumps it
  endings: Map<Ticket, (CallerId, Text)> = Map(),  // the lines that are kept for operators
  last_ticket: Ticket = 0,
  expected: List<(CallerId, Text)> = [],
  measurements: Int = 0,
}

// The caller's open and kept requests, in ticket order.
fn Day.tickets_of(self, caller: CallerId) -> List<Ticket> {
  open = @orders.keys().filter(ticket => @orders[ticket].caller == caller)
  (open + @endings.keys().filter(ticket => @endings[ticket].0 == caller)).sorted()
}

fn Day.submit(edit self, call: Call, is_urgent: Bool = false) {
  var tx = Tx.for_test()
  reply = @lab.submit(edit tx, call, "meal", is_urgent)
  expect (reply is none) == (@tickets_of(call.caller).size >= 1000)
  ticket = reply else return
  @last_ticket += 1
  expect ticket == @last_ticket
  @orders[ticket] = Order { caller: call.caller, is_urgent }
}

// Any earlier call of that operator's ends after this one has taken over.
fn Day.sign_in(edit self, at: Kiln) -> Call {
  var tx = Tx.for_test()
  (call, kept) = @lab.sign_in(edit tx, operator_names[at])
  expect kept.map(protocol.format_kept)
    == @tickets_of(call.caller).map(ticket => @endings.get(ticket)?.1 else "queued {ticket} meal\n")
  if replace(edit @operators[at], call) is some(earlier) { @lab.hang_up(earlier) }
  call
}

fn Day.ask(edit self, at: Kiln, count: Count, then_leaves: Bool, is_urgent: Bool = false) {
  call = @operators[at] else @sign_in(at)
  for _ in 0..count { @submit(call, is_urgent) }
  if not then_leaves { return }

  @lab.hang_up(call)
  @operators[at] = none
}

fn Day.drop(edit self, at: Kiln, ticket: Ticket) {
  call = @operators[at] else @sign_in(at)
  is_theirs = @tickets_of(call.caller).has(ticket)
  expect @lab.drop(call, ticket)?.ticket == if is_theirs { some(ticket) } else { none }
  if not is_theirs { return }

  @orders.retain((other, _) => other != ticket)
  @endings.swap_remove(ticket)
}

fn Day.end_request(edit self, ticket: Ticket, line: Str) {
  caller = @orders[ticket].caller
  if caller is :operator(_) { @endings[ticket] = (caller, "{line}\n") }
  @orders.retain((other, _) => other != ticket)
}

fn Day.hang_up(edit self, at: Index) {
  call = @guests[at]
  @lab.hang_up(call)
  @orders.retain((_, order) => order.caller != call.caller)
  @guests[at] = @lab.add_guest()
}

// Either ends the analyzer's connection, or replaces it with a new one.
fn Day.reconnect(edit self, at: Index, comes_back: Bool) {
  var tx = Tx.for_test()
  previous = @benches[at].session
  last_given = @benches[at].last_given
  @benches[at] = Bench {
    passes_in_a_row: @benches[at].passes_in_a_row,
    charts: @benches[at].charts,
  }

  if comes_back { @benches[at].session = @lab.connect(edit tx, names[at]) }

  if previous is some(session) { @lab.disconnect(edit tx, session) }
  for ticket, order in copy @orders {
    if order.bench == at { @come_back(ticket, at, is_counted: ticket == last_given) }
  }
}

fn Day.come_back(edit self, ticket: Ticket, at: Index, is_counted: Bool) {
  edit order = @orders[ticket]
  order.bench = none
  if not is_counted { return }

  order.against.push(at)
  if order.against.size < 3 { return }
  for i, bench in @benches {
    if bench.is_in_service() and not order.against.has(i) { return }
  }

  @expected.push((order.caller, "abandoned {ticket}"))
  @end_request(ticket, "abandoned {ticket} meal")
}

fn Day.start_job(edit self, at: Index, is_check_due: Bool) {
  bench = copy @benches[at]
  session = bench.session else return
  if bench.job is not none { return }

  is_announced = @lab.has_job_for(session)
  job = @lab.start_job(session, is_check_due)
  expect (job is not none) == (is_announced or is_check_due)
  @benches[at].job = job

  is_trusted = bench.is_in_service()
  has_room = bench.since_good_check.size < batch and not is_check_due and not bench.was_given_urgent
  is_only_one = @benches.count(each => each.is_in_service()) == 1
  line = @orders.entry_list()
    .filter(each => each.value.bench is none and (each.value.recalled_from != at or is_only_one))
  urgent = line.filter(
    each => each.value.is_urgent and (each.value.against.size < 3 or not each.value.against.has(at))
  )
  first = urgent.min_by(each => each.key) else line.first()
  if is_trusted
      and has_room
      and first is some(entry)
      and (entry.value.tries < 2 or bench.since_good_check.is_empty()) {
    expect job is some(:sample(sample)) and sample.ticket == entry.key
    @benches[at].last_given = entry.key
    @benches[at].was_given_urgent = entry.value.is_urgent
    if entry.value.tries > 0 { @orders.retain((other, _) => other != entry.key) }
    @orders[entry.key] = Order { ..entry.value, tries: entry.value.tries + 1, bench: at }
  } else {
    needs_check = not (is_trusted or bench.is_resting) or not bench.since_good_check.is_empty()
    expect job == if is_check_due or needs_check { some(Job.check) } else { none }
  }
}

fn Day.finish_job(edit self, at: Index, condition: Condition) {
  var tx = Tx.for_test()
  session = @benches[at].session else return
  job = @benches[at].job.take() else return

  // No two measurements of real samples are alike, so a mix-up would show.
  @measurements += 1
  outcome: Outcome = match (job, condition) {
    (_, :jammed) => :unable
    (:sample(_), _) => :measured([Millionths.units(@measurements), 0])
    (:check, :off_by(errors)) => {
      lime = Millionths.units(64_000_000 + errors[0] * 100_000)
      silica = Millionths.units(21_000_000 + errors[1] * 50_000)
      :measured(if @reference == cement { [lime, silica] } else { [silica, lime] })
    }
  }

  @lab.finish_job(edit tx, session, outcome)
  match job {
    :sample(sample) => @benches[at].since_good_check.push((sample.ticket, outcome))
    :check => @settle(at, condition)
  }
}

fn Day.settle(edit self, at: Index, condition: Condition) {
  has_company = [0, 1, 2].any(other => other != at and @benches[other].is_in_service())
  edit bench = @benches[at]
  failure = bench.judge(condition, @reference)
  has_passed = failure is none
  bench.passes_in_a_row = if has_passed { bench.passes_in_a_row + 1 } else { 0 }
  bench.has_opening_check = has_passed
  bench.is_resting = not has_passed
  bench.was_given_urgent = false
  for (ticket, outcome) in replace(edit bench.since_good_check, []) {
    caller = @orders.get(ticket)?.caller else continue
    if failure is some(reason) {
      @orders[ticket].recalled_from = at
      @expected.push((caller, "recalled {ticket} {names[at]} {reason}"))
      @come_back(ticket, at, is_counted: ticket == @benches[at].last_given)
    } else if outcome is :unable and has_company and @orders[ticket].unable_recalls == 0 {
      @orders[ticket].unable_recalls += 1
      @orders[ticket].recalled_from = at
      @expected.push((caller, "recalled {ticket} {names[at]} unable"))
      @come_back(ticket, at, is_counted: false)
    } else {
      fields = if outcome is :measured(reading) {
        @reference.format_reading(reading)
      } else {
        "unable"
      }

      @end_request(ticket, "final {ticket} meal {names[at]} {fields}")
      @expected.push((caller, "final {ticket} {names[at]} {outcome}"))
    }
  }
}

fn Day.work(edit self, at: Index, jobs: Int, condition: Condition) {
  for _ in 0..jobs {
    @finish_job(at, condition)
    @start_job(at, is_check_due: false)
  }
}

// The analyzer reads the reference well, and nothing else.
fn Day.jam_on_samples(edit self, at: Index, jobs: Int) {
  for _ in 0..jobs {
    @work(at, 1, if @benches[at].job == :check { sound } else { :jammed })
  }
}

// Runs a check for each error in the stretch. Samples are kept waiting, so that a fault has an
// answer to recall.
fn Day.creep(edit self, at: Index, oxide: Oxide, stretch: Stretch, redials_after: Count?) {
  for checks, tenths in stretch.errors() {
    if redials_after == checks { @reconnect(at, comes_back: true) }
    var errors = [0; 2]
    errors[Int(oxide)] = tenths

    if @orders.size < 10 { @submit(@guests[at]) }
    @start_job(at, is_check_due: false)
    if @benches[at].job is some(:sample(_)) { @finish_job(at, :off_by(errors)) }
    @start_job(at, is_check_due: true)
    @finish_job(at, :off_by(errors))
  }
}

// Each time, the analyzer gets back into service, is given a sample if there is one, and loses it.
fn Day.relapse(edit self, at: Index, times: Int, mishap: Mishap) {
  for _ in 0..times {
    @reconnect(at, comes_back: true)
    @start_job(at, is_check_due: false)
    for _ in 0..3 {
      if not @benches[at].is_in_service() { @work(at, 1, sound) }
    }

    if mishap is not :hang_up_on_sample {
      @finish_job(at, sound)
      @start_job(at, is_check_due: true)
    }

    if mishap is :fail_check { @finish_job(at, drifted) } else { @reconnect(at, comes_back: false) }
  }
}

// The relay is killed. Guests' requests are gone, and nothing counts against any other.
fn Day.restart(edit self, after_checkpoint: Bool, reorders: Bool) {
  var saved = Saved()
  for row in if after_checkpoint { @lab.all_rows() } else { copy @rows } { expect saved.add(row) }
  if reorders { @reference.components = @reference.components.reversed() }
  @lab = Lab(batch, @reference, saved)
  @rows = @lab.all_rows()

  for at in 0..3 { @guests[at] = @lab.add_guest() }
  @operators = [none, none]
  @orders.retain((_, order) => order.caller is :operator(_))
  for _, edit order in @orders { order.bench = none }
  @benches = @benches.map(was => Bench { passes_in_a_row: was.passes_in_a_row, charts: was.charts })
  for at in 0..2 { @take_step(:dial(at)) }
}

fn Day.save(edit self) {
  if @lab.has_unsaved_rows() { @rows += @lab.unsaved_rows() }
  @lab.mark_saved()
}

fn describe(notice: Notice) -> Text {
  match notice {
    :final(checked, name) => "final {checked.answer.sample.ticket} {name} {checked.answer.outcome}"
    :recalled(sample, name, reason) => "recalled {sample.ticket} {name} {reason}"
    :abandoned(sample) => "abandoned {sample.ticket}"
  }
}

fn Day.compare_notices(edit self) {
  expected = replace(edit @expected, [])
  for call in @guests + @operators.filter_map(each => each) {
    expect @lab.take_notices(call).map(describe)
      == expected.filter(each => each.0 == call.caller).map(each => each.1)
  }
}

// However samples are shared out, the analyzers in service aren't all idle while one is waiting.
fn Day.expect_no_standstill(self) {
  in_service = @benches.filter(bench => bench.is_in_service())
  if in_service.is_empty() or @orders.all((_, order) => order.bench is not none) { return }
  expect in_service.any(
    bench => bench.job is not none or (bench.session is some(session) and @lab.has_job_for(session))
  )
}

fn Day.take_step(edit self, step: Step) {
  match step {
    :submit(at, count) => for _ in 0..count { @submit(@guests[at]) }
    :hang_up(at) => @hang_up(at)
    :sign_in(at) => _ = @sign_in(at)
    :ask(at, count, then_leaves) => @ask(at, count, then_leaves)
    :ask_urgently(at, count) => @ask(at, count, then_leaves: false, is_urgent: true)
    :drop(at, age) => @drop(at, @last_ticket - Ticket(age))
    :dial(at) => @reconnect(at, comes_back: true)
    :disconnect(at) => @reconnect(at, comes_back: false)
    :work(at, jobs) => @work(at, jobs, sound)
    :drift(at) => @work(at, batch + 2, drifted)
    :creep(at, oxide, stretch, redials_after) => @creep(at, oxide, stretch, redials_after)
    :jam(at) => @work(at, 2, :jammed)
    :jam_on_samples(at, jobs) => @jam_on_samples(at, 2 * jobs)
    :relapse(at, times, mishap) => @relapse(at, 3 * times, mishap)
    :recheck(at) => @start_job(at, is_check_due: true)
    :restart(after_checkpoint, reorders) => @restart(after_checkpoint, reorders)
  }

  @save()
  @compare_notices()
  @expect_no_standstill()
}

test "callers are told just what the rules say, and no request is left open" (steps: List<Step>) {
  var state = Lab(batch, cement)
  guests = List.filled_by(3, _ => state.add_guest())
  var day = Day { lab: state, rows: state.all_rows(), guests }

  // Short days reach the interesting cases, since two analyzers are trusted and samples are
  // waiting.
  for at in 0..2 {
    day.take_step(:dial(at))
    day.take_step(:work(at, 4))
  }

  for at in 0..2 { day.take_step(:submit(at, 2)) }
  for at in 0..2 { day.take_step(:ask(at, 2, then_leaves: at == 1)) }
  for step in steps { day.take_step(step) }

  // The first true reading after a drift may complete a trend, and fail.
  for at in 0..3 {
    day.take_step(:dial(at))
    day.take_step(:work(at, 2))
  }

  for at in 0..3 { day.take_step(:dial(at)) }
  for at in 0..3 {
    day.work(at, 2 * day.orders.size + 5, sound)
    day.compare_notices()
  }

  expect day.orders.is_empty()
  for at in 0..2 { day.take_step(:sign_in(at)) }
}
