test "a caller and the lab each have a quota, and hanging up frees it" {
  var lab = Lab {}
  callers = List.filled_by(11, _ => lab.add_caller())
  for caller in callers[..10] {
    for _ in 0..1000 { expect lab.submit(caller, "meal") is not none }
    expect lab.submit(caller, "meal") is none
  }

  expect lab.submit(callers[10], "meal") is none
  lab.remove_caller(callers[0])
  expect lab.submit(callers[10], "meal") == Ticket(10_001)
}
