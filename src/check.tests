const noon = Moment.from_seconds(1_800_000_000)

fn steady(elapsed: Duration) -> MonotonicTime {
  MonotonicTime.distant_past() + 1_000_000h + elapsed
}

// `jump` is how far the wall clock has been moved.
fn at(elapsed: Duration, jump: Duration = 0s) -> Now {
  Now { steady: steady(elapsed), wall: noon + elapsed + jump }
}

fn passed_at_noon(grace: Duration = 0s) -> Check {
  var disk = Check("disk", max_age: 10s, grace: grace)
  disk.record(:written(:passed, noon), at(1s))
  disk
}

expect Check("disk", max_age: 10s).problem(steady(0s)) == :missing

test "a pass counts up to its max_age, and no longer" {
  expect passed_at_noon().problem(steady(10s)) is none
  expect passed_at_noon().problem(steady(10s + 1us)) == :stale(10s + 1us)
}

test "a newer reading replaces a pass at once" {
  (reading, problem): (Reading, Problem) = each(
    (:written(:failed("full"), noon + 2s), :failed("full")),
    (:written(:malformed, noon + 2s), :malformed),
    (:written(:several("full"), noon + 2s), :failed("full")),
    (:written(:several(none), noon + 2s), :malformed),
    (:written(:passed, noon - 1h), :stale(1h + 2s)),
    (:missing, :missing),
    (:unreadable("denied"), :unreadable("denied")),
    (:given_up, :unreadable("busy")),
    (:hung, :unreadable("busy")),
    (:unread, :unreadable("busy")),
  )
  var disk = passed_at_noon()
  disk.record(reading, at(2s))
  expect disk.problem(steady(2s)) == problem
}

test "an empty file keeps the last result, but not for longer" {
  var disk = passed_at_noon()
  disk.record(:empty, at(9s))
  expect disk.problem(steady(9s)) is none
  expect disk.problem(steady(11s)) == :stale(11s)

  disk.record(:missing, at(9s))
  disk.record(:empty, at(9s))
  expect disk.problem(steady(9s)) == :empty
}

test "setting the clock back neither ends a pass nor prolongs it" {
  var disk = passed_at_noon()
  disk.record(:written(:passed, noon), at(5s, jump: -1h))
  expect disk.problem(steady(5s)) is none

  disk.record(:missing, at(6s, jump: -1h))
  disk.record(:written(:passed, noon), at(1h, jump: -1h))
  expect disk.problem(steady(1h)) == :stale(1h)
}

test "a pass ages while the machine is suspended" {
  var disk = passed_at_noon()
  disk.record(each<Reading>(:written(:passed, noon), :empty), at(2s, jump: 1h))
  expect disk.problem(steady(2s)) == :stale(1h + 2s)
}

type Seconds = Int where 0 <= it <= 12
type Event = runs(Seconds) | suspended(Seconds) | set_back(Seconds)
type Sight = same_file | empty | missing | unreadable

// A scan follows each event. Only the test knows how much time has really passed.
test "a result is as old as the time that has passed, whatever happened to the clocks" (
  history: List<(Event, Sight)>,
) {
  var disk = passed_at_noon(), now = at(1s), true_age = 1s
  for (event, sight) in history {
    (passed, steady_step, wall_step) = match event {
      :runs(seconds) => (seconds, seconds, seconds)
      :suspended(seconds) => (seconds, 0, seconds)
      :set_back(seconds) => (0, 0, -seconds)
    }

    true_age += passed * 1s
    now = Now { steady: now.steady + steady_step * 1s, wall: now.wall + wall_step * 1s }
    reading: Reading = match sight {
      :same_file => :written(:passed, noon)
      :empty => :empty
      :missing => :missing
      :unreadable => :unreadable("denied")
    }

    disk.record(reading, now)
    if disk.latest.contents is :found(_) {
      expect disk.problem(now.steady) == if true_age > 10s { Problem.stale(true_age) } else { none }
    }
  }
}

test "a file from the future never passes, even when its time comes" {
  var disk = Check("disk", max_age: 10s)
  for elapsed in [0s, 1h] {
    disk.record(:written(:passed, noon + 1h), at(elapsed))
    expect disk.problem(steady(elapsed)) == :future
  }

  disk.record(:written(:passed, noon + 1h + 1s), at(1h))
  expect disk.problem(steady(1h)) is none
}

test "a name is safe as a file's name and as a word" {
  expect Name.of("dns-1.eu_west") is not none
  expect Name.of(each("", "..", ".hidden", "a/b", "a b", "2", "é", "a".repeat(65))) is none
}
