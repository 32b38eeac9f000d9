type Small = Int where 0 <= it <= 2

fn call(serial: Int, made_in: Week, failed_in: Week) -> Call {
  Call { serial: "S{serial}", failure: Failure { made_in, failed_on: weeks.sunday(failed_in) } }
}

test "several calls about one serial number are one failure, the earliest" {
  failures = failures_by_serial([call(1, 0, 5), call(2, 0, 5), call(1, 1, 3), call(1, 0, 4)])
  expect failures.size == 2
  expect failures.get("S1") == call(1, 1, 3).failure
}

test "repeating or reordering calls changes nothing" (drawn: List<(Small, Small, Small)>) {
  calls = drawn.map(((serial, made_in, failed_in)) => call(serial, made_in, failed_in))
  expect failures_by_serial(calls.reversed() + calls) == failures_by_serial(calls)
}
