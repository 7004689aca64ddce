const start = MonotonicTime.distant_past() + 1_000_000h

fn at(elapsed: Duration) -> Now {
  Now { steady: start + elapsed, wall: Moment.epoch() + elapsed }
}

// The optional checks x, y and z take off 10, 50 and 10 percent.
fn new_host(rule_text: Str) -> Host {
  names: List<Name> = ["a", "b", "c", "d"]
  penalties: List<(Name, Penalty)> = [("x", 10), ("y", 50), ("z", 10)]
  Host(
    names.map(name => Check(name, max_age: 3s)),
    penalties.map(((name, penalty)) => Optional { check: Check(name, max_age: 3s), penalty }),
    rule.parse(rule_text, names),
    Pace { hold: 2s, ramp: 3s },
  )
}

// Returns each reason's first two words, when only the named checks pass.
fn reasons_for(rule_text: Str, passing: Str) -> Text {
  var machine = new_host(rule_text)
  readings =
    Map.of(passing.words().list(), name => (Text(name), Reading.written(:passed, at(0s).wall)))
  machine.record(readings, at(0s))
  machine.reasons(start).map(each => each.line().words().list()[..2].join(" ")).join(", ")
}

test "a check is critical only if every group around it is short of passes" {
  nested = "all(a, 2 of (b, c, d))"
  expect reasons_for(nested, "b c x y z") == "critical a, tolerated d"
  expect reasons_for(nested, "a b x y z") == "critical c, critical d"
  expect reasons_for("any(all(a, b), all(c, d))", "c d x y z")
    == "recovery host, tolerated a, tolerated b"
}

test "a check that's in two groups is one reason" {
  expect reasons_for("any(all(a, b), all(a, c, d))", "b c d x y z") == "critical a"
}

test "reasons are most serious first, and ties keep the config's order" {
  expect reasons_for("all(any(a, b), c, d)", "b")
    == "critical c, critical d, optional y, optional x, optional z, tolerated a"
  expect reasons_for("any(a, b, c, d)", "b c d y z") == "recovery host, optional x, tolerated a"
}
