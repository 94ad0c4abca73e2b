import ./fixtures { cement, far_off, good }
import ./reference { Component }

fn Lab.run_job(edit self, session: Session, outcome: Outcome) -> Job? {
  var tx = Tx.for_test()
  job = try @start_job(session, is_check_due: false)
  @finish_job(edit tx, session, outcome)
  job
}

fn Lab.connect_and_qualify(edit self, name: Word) -> Session {
  var tx = Tx.for_test()
  session = @connect(edit tx, name)
  while @run_job(session, good) is not none {}
  session
}

// Makes this many requests, and expects each to be taken.
fn Lab.submit_many(edit self, call: Call, count: Int) {
  var tx = Tx.for_test()
  for _ in 0..count { expect @submit(edit tx, call, "meal") is not none }
}

// Guests take the lab's last `places`, each until they're refused. Returns their calls.
fn Lab.fill_with_guests(edit self, places: Int = 10_000) -> List<Call> {
  var tx = Tx.for_test(), guests = List<Call>()
  for taken in 0..places by 1000 {
    guest = @add_guest()
    @submit_many(guest, min(1000, places - taken))
    expect @submit(edit tx, guest, "meal") is none
    guests.push(guest)
  }

  guests
}

// Ten operators take 1000 places each. Returns their calls.
fn Lab.fill_with_operators(edit self) -> List<Call> {
  var tx = Tx.for_test()
  calls = List.filled_by(10, i => @sign_in(edit tx, "kiln-{i}").0)
  for call in calls { @submit_many(call, 1000) }
  calls
}

fn Lab.restarted(self, reference: Reference) -> Lab {
  var saved = Saved()
  for row in @all_rows() { expect saved.add(row) }
  Lab(@batch, reference, saved)
}

test "a caller and the lab each have a quota, and hanging up frees it" {
  var lab = Lab(batch: 5, reference: cement), tx = Tx.for_test()
  guests = lab.fill_with_guests()
  latecomer = lab.add_guest()
  expect lab.submit(edit tx, latecomer, "meal") is none
  lab.hang_up(guests[0])
  expect lab.submit(edit tx, latecomer, "meal") == Ticket(10_001)
}

test "a final answer frees a place in its caller's quota, and a recall doesn't" {
  var lab = Lab(batch: 5, reference: cement), tx = Tx.for_test()
  session = lab.connect_and_qualify("xrf-1")
  ann = lab.add_guest()
  lab.submit_many(ann, 1000)

  (closing, freed) = each((good, 5), (far_off, 0))
  for _ in 0..5 { expect lab.run_job(session, good) is :sample(_) }
  expect lab.submit(edit tx, ann, "meal") is none
  expect lab.run_job(session, closing) == :check
  lab.submit_many(ann, freed)
  expect lab.submit(edit tx, ann, "meal") is none
}

test "an abandoned request frees a place in the lab's quota" {
  var lab = Lab(batch: 5, reference: cement), tx = Tx.for_test()
  var session = lab.connect_and_qualify("xrf-1")
  ann = lab.add_guest()
  _ = lab.submit(edit tx, ann, "lump")
  for _ in 0..2 {
    expect lab.start_job(session, is_check_due: false) is :sample(_)
    session = lab.connect(edit tx, "xrf-1")
    expect lab.run_job(session, good) == :check
  }

  expect lab.start_job(session, is_check_due: false) is :sample(_)
  _ = lab.fill_with_guests(places: 9999)
  expect lab.submit(edit tx, ann, "lump") is none
  lab.disconnect(edit tx, session)
  expect lab.take_notices(ann) == [:abandoned(Sample { ticket: 1, label: "lump" })]
  expect lab.submit(edit tx, ann, "lump") == Ticket(10_001)
  expect lab.submit(edit tx, ann, "lump") is none
}

test "a recalled sample waits for another analyzer, and then goes ahead of newer ones" {
  var lab = Lab(batch: 5, reference: cement), tx = Tx.for_test()
  first = lab.connect_and_qualify("xrf-1")
  second = lab.connect_and_qualify("xrf-2")
  ann = lab.add_guest()
  _ = lab.submit(edit tx, ann, "meal")
  expect lab.run_job(first, good) is :sample(_)
  expect lab.run_job(first, far_off) == :check
  expect lab.take_notices(ann) is [:recalled(Sample { ticket: 1, .. }, "xrf-1", _)]

  recovered = lab.connect_and_qualify("xrf-1")
  expect not lab.has_job_for(recovered) and not lab.has_news(ann)

  _ = lab.submit(edit tx, ann, "clinker")
  expect lab.run_job(second, good) == :sample(Sample { ticket: 1, label: "meal" })
  expect lab.run_job(recovered, good) == :sample(Sample { ticket: 2, label: "clinker" })
  expect lab.run_job(second, good) == :check
  expect lab.take_notices(ann) is [:final(_, "xrf-2")]
}

test "a sample keeps its place once, and then goes to the back and begins a batch" {
  var lab = Lab(batch: 5, reference: cement), tx = Tx.for_test()
  var session = lab.connect_and_qualify("xrf-1")
  ann = lab.add_guest()
  for label in ["meal", "dust"] { _ = lab.submit(edit tx, ann, label) }
  for _ in 0..2 {
    expect lab.run_job(session, good) is :sample(Sample { label: "meal", .. })
    session = lab.connect(edit tx, "xrf-1")
    expect lab.run_job(session, good) == :check
  }

  _ = lab.submit(edit tx, ann, "clinker")
  expect lab.run_job(session, good) is :sample(Sample { label: "dust", .. })
  expect lab.run_job(session, good) == :check
  expect lab.run_job(session, good) is :sample(Sample { label: "meal", .. })
  expect lab.run_job(session, good) is :sample(Sample { label: "clinker", .. })
}

test "a session that has been replaced can't change anything" {
  var lab = Lab(batch: 5, reference: cement), tx = Tx.for_test()
  stale = lab.connect_and_qualify("xrf-1")
  current = lab.connect(edit tx, "xrf-1")
  expect lab.start_job(stale, is_check_due: true) fails Replaced {}
  expect lab.start_job(current, is_check_due: false) == :check
  expect lab.finish_job(edit tx, stale, good) fails Replaced {}

  lab.disconnect(edit tx, stale)
  expect lab.is_current(current)
}

test "an operator's ended request takes one of their places, but none of the lab's" {
  var lab = Lab(batch: 5, reference: cement), tx = Tx.for_test()
  session = lab.connect_and_qualify("xrf-1")
  (ann, _) = lab.sign_in(edit tx, "ann")
  lab.submit_many(ann, 1000)
  while lab.run_job(session, good) is not none {}
  expect lab.take_notices(ann).size == 1000 and lab.submit(edit tx, ann, "meal") is none
  expect lab.drop(ann, 7) is not none and lab.submit(edit tx, ann, "meal") == Ticket(1001)
  expect lab.submit(edit tx, ann, "meal") is none

  expect lab.drop(ann, 1001) is not none
  _ = lab.fill_with_guests()
  _ = lab.fill_with_operators()
  expect lab.submit(edit tx, ann, "meal") is none
}

test "operators have 10,000 places that guests can't take, and guests count everyone's" {
  var lab = Lab(batch: 5, reference: cement), tx = Tx.for_test()
  has_guests = each(false, true)
  if has_guests { _ = lab.fill_with_guests() }
  operators = lab.fill_with_operators()
  (ann, _) = lab.sign_in(edit tx, "ann")
  guest = lab.add_guest()
  is_urgent = each(false, true)
  expect lab.submit(edit tx, ann, "meal", is_urgent) is none
  expect lab.submit(edit tx, guest, "meal") is none

  expect lab.drop(operators[9], lab.desk.last_ticket) is not none
  expect (lab.submit(edit tx, guest, "meal") is none) == has_guests
  expect lab.submit(edit tx, ann, "meal", is_urgent) is not none
  expect lab.submit(edit tx, ann, "meal", is_urgent) is none

  lab = lab.restarted(cement)
  (bob, _) = lab.sign_in(edit tx, "bob")
  expect lab.submit(edit tx, bob, "meal", is_urgent) is none
}

test "a call that has been replaced can't change anything" {
  var lab = Lab(batch: 5, reference: cement), tx = Tx.for_test()
  (stale, _) = lab.sign_in(edit tx, "ann")
  (current, _) = lab.sign_in(edit tx, "ann")
  expect lab.submit(edit tx, stale, "meal") fails Replaced {}
  expect lab.take_notices(stale) fails Replaced {}

  lab.hang_up(stale)
  expect lab.submit(edit tx, current, "meal") == Ticket(1)
}

test "any difference but order makes every analyzer new, and going back doesn't undo that" {
  var lab = Lab(batch: 5, reference: cement), tx = Tx.for_test()
  _ = lab.connect_and_qualify("xrf-1")
  [lime, silica] = cement.components else panic("it has two components")
  reordered = Reference { ..cement, components: [silica, lime] }
  other = each(
    cement,
    reordered,
    Reference { ..cement, name: "ref-2" },
    Reference { ..cement, components: [lime] },
    Reference { ..cement, components: [silica, lime, Component { ..lime, name: "MgO" }] },
    Reference { ..cement, components: [Component { ..lime, name: "MgO" }, silica] },
    Reference { ..cement, components: [Component { ..lime, certified: 64.000001 }, silica] },
    Reference { ..cement, components: [lime, Component { ..silica, sd: 0.6 }] },
  )

  lab = lab.restarted(other).restarted(cement)
  session = lab.connect(edit tx, "xrf-1")
  checks = if other == cement or other == reordered { 1 } else { 3 }
  for _ in 0..checks { expect lab.run_job(session, good) == :check }
  expect lab.run_job(session, good) is none
}
