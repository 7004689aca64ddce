fn failed_at(elapsed: Duration) -> Reading { :written(:failed(""), noon + elapsed) }

fn any_problem() -> Reading {
  each<Reading>(
    failed_at(2s),
    :written(:malformed, noon + 2s),
    :written(:passed, noon + 1h),
    :missing,
    :hung,
  )
}

test "a grace lasts from the first problem, whatever problem follows" {
  var disk = passed_at_noon(grace: 3s)
  disk.record(any_problem(), at(2s))
  expect disk.is_in_grace(steady(2s))
  disk.record(any_problem(), at(3s))
  disk.record(:empty, at(4s))
  expect disk.is_in_grace(steady(5s - 1us)) and not disk.is_in_grace(steady(5s))
  disk.record(failed_at(6s), at(6s))
  expect not disk.is_in_grace(steady(6s))
}

test "a pass ends a grace, and the next problem gets a whole one" {
  var disk = passed_at_noon(grace: 3s)
  disk.record(failed_at(2s), at(2s))
  disk.record(:written(:passed, noon + 3s), at(3s))
  expect not disk.is_in_grace(steady(3s))
  disk.record(failed_at(4s), at(4s))
  expect disk.is_in_grace(steady(7s - 1us)) and not disk.is_in_grace(steady(7s))
}

test "a check has no grace if it has never passed, or was given none" {
  var disk = each(Check("disk", max_age: 10s, grace: 3s), passed_at_noon())
  disk.record(any_problem(), at(2s))
  expect not disk.is_in_grace(steady(2s))
}

test "a pass that has expired gets no grace, whatever replaces it" {
  var disk = passed_at_noon(grace: 1m)
  expect not disk.is_in_grace(steady(11s))
  now = each(at(11s), at(2s, jump: 9s))
  disk.record(each<Reading>(:written(:passed, noon), failed_at(11s), :missing), now)
  expect not disk.is_in_grace(now.steady)
}

test "a grace ends for good when the last result gets too old, even if its file has gone" {
  var disk = passed_at_noon(grace: 1m)
  disk.record(each<Reading>(failed_at(0s), :missing, :hung), at(2s))
  expect disk.is_in_grace(steady(10s)) and not disk.is_in_grace(steady(10s + 1us))
  disk.record(failed_at(11s), at(11s))
  expect not disk.is_in_grace(steady(11s))
}

test "a file that's too old or holds several results gets no grace, and ends one" {
  var disk = passed_at_noon(grace: 1m)
  if each(false, true) { disk.record(:missing, at(2s)) }
  reading = each<Reading>(
    :written(:passed, noon - 1h),
    failed_at(-1h),
    :written(:several(none), noon + 3s),
    :written(:several("full"), noon + 3s),
    :written(:several(none), noon + 1h),
  )
  disk.record(reading, at(3s))
  expect not disk.is_in_grace(steady(3s))
  disk.record(failed_at(4s), at(4s))
  expect not disk.is_in_grace(steady(4s))
}

test "a suspend uses up a grace, and setting the clock back doesn't prolong it" {
  var disk = passed_at_noon(grace: 5s)
  disk.record(:missing, at(2s))
  disk.record(:missing, at(3s, jump: -1h))
  expect disk.is_in_grace(steady(7s - 1us)) and not disk.is_in_grace(steady(7s))
  disk.record(:missing, at(3s, jump: -1h + 2s))
  expect disk.is_in_grace(steady(5s - 1us)) and not disk.is_in_grace(steady(5s))
}

test "the longest grace doesn't overflow" {
  var disk = passed_at_noon(grace: forever)
  disk.record(failed_at(2s), at(2s))
  expect disk.is_in_grace(steady(12s))
}
