const noon = Moment.from_seconds(1_800_000_000)

fn steady(elapsed: Duration) -> MonotonicTime {
  MonotonicTime.distant_past() + 1_000_000h + elapsed
}

// `jump` is how far the wall clock has been moved.
fn at(elapsed: Duration, jump: Duration = 0s) -> Now {
  Now { steady: steady(elapsed), wall: noon + elapsed + jump }
}

fn passed_at_noon() -> Check {
  var disk = Check("disk", max_age: 10s)
  disk.record(:written(:passed, noon), at(1s))
  disk
}

expect Check("disk", max_age: 10s).problem(steady(0s)) == :missing

test "a pass counts up to its max_age, and no longer" {
  expect passed_at_noon().problem(steady(10s)) is none
  expect passed_at_noon().problem(steady(10s + 1us)) == :stale(10s + 1us)
}

test "a newer reading replaces a pass at once" {
  (reading, problem): (Reading, Problem) = each(
    (:written(:failed("full"), noon + 2s), :failed("full")),
    (:written(:malformed, noon + 2s), :malformed),
    (:written(:passed, noon - 1h), :stale(1h + 2s)),
    (:missing, :missing),
    (:unreadable("denied"), :unreadable("denied")),
  )
  var disk = passed_at_noon()
  disk.record(reading, at(2s))
  expect disk.problem(steady(2s)) == problem
}

test "an empty file keeps the last result, but not for longer" {
  var disk = passed_at_noon()
  disk.record(:empty, at(9s))
  expect disk.problem(steady(9s)) is none
  expect disk.problem(steady(11s)) == :stale(11s)

  disk.record(:missing, at(9s))
  disk.record(:empty, at(9s))
  expect disk.problem(steady(9s)) == :empty
}

test "setting the clock back neither ends a pass nor prolongs it" {
  var disk = passed_at_noon()
  disk.record(:written(:passed, noon), at(5s, jump: -1h))
  expect disk.problem(steady(5s)) is none

  disk.record(:missing, at(6s, jump: -1h))
  disk.record(:written(:passed, noon), at(1h, jump: -1h))
  expect disk.problem(steady(1h)) == :stale(1h)
}

test "a pass ages while the machine is suspended" {
  var disk = passed_at_noon()
  disk.record(each<Reading>(:written(:passed, noon), :empty), at(2s, jump: 1h))
  expect disk.problem(steady(2s)) == :stale(1h + 2s)
}

test "a file from the future never passes, even when its time comes" {
  var disk = Check("disk", max_age: 10s)
  for elapsed in [0s, 1h] {
    disk.record(:written(:passed, noon + 1h), at(elapsed))
    expect disk.problem(steady(elapsed)) == :future
  }

  disk.record(:written(:passed, noon + 1h + 1s), at(1h))
  expect disk.problem(steady(1h)) is none
}

test "a name is safe as a file's name and as a word" {
  expect Name.of("dns-1.eu_west") is not none
  expect Name.of(each("", "..", ".hidden", "a/b", "a b", "2", "é", "a".repeat(65))) is none
}
