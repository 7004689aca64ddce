const start = 1h

// Starts every read that's waiting in the lane, and returns the names in order.
fn Slots.start_all(edit self, lane: Lane) -> Text {
  var names = List<Text>()
  while @start_next(lane, start) is some(name) { names.push(name) }
  names.join(" ")
}

test "a waiting file keeps its turn in its new lane, unless it's dropped" {
  var slots = Slots(["a", "b", "c"], ["x", "y", "z"])
  slots.ask()
  slots.assign(["z", "x", "a"], ["b"])
  expect slots.start_all(:required) == "a x z"
  expect slots.start_all(:optional) == "b"
}

test "a file that moves keeps its reading, and one that's dropped and added again doesn't" {
  var slots = Slots(["a", "b"], [])
  slots.ask()
  expect slots.start_all(:required) == "a b"
  slots.deliver("a", :missing, start)
  slots.assign([], ["a"])
  slots.deliver("b", :missing, start)
  expect slots.findings(start).readings.keys() == ["a"]

  slots.assign(["b"], ["a"])
  expect slots.findings(start).readings.values() == [:missing, :unread]
  slots.ask()
  expect slots.start_all(:required) == "b"
}

test "a file that hangs has one read, however often it's dropped and added" {
  var slots = Slots([], ["x"])
  slots.ask()
  expect slots.start_all(:optional) == "x"
  for _ in 0..3 {
    slots.assign([], [])
    slots.assign(["x"], [])
    slots.ask()
    expect slots.start_all(:required) == ""
  }

  slots.deliver("x", :missing, start)
  slots.ask()
  expect slots.start_all(:required) == "x"
}

test "a read's 2 s count from its start, even if its check is moved, or dropped and added again" {
  var slots = Slots([], ["x"])
  slots.ask()
  expect slots.start_all(:optional) == "x"
  if each(true, false) { slots.assign([], []) }
  slots.assign(["x"], [])
  (taken, due): (Duration, Reading) = each((1999ms, :missing), (2s, :hung))
  slots.deliver("x", :missing, start + taken)
  expect slots.findings(start + taken).readings["x"] == due
}

test "reads start one at a time while any ends, and in batches while none does" {
  var slots = Slots(List.filled_by(100, at => Name("r{at}")), [])
  slots.ask()
  var batches = List<Int>()
  for turn in 0..7 {
    if turn == 4 { slots.deliver("r0", :missing, start) }
    var started = 0
    while (started == 0 or slots.is_clear(:required))
        and slots.start_next(:required, start) is not none {
      started += 1
    }

    batches.push(started)
  }

  expect batches == [1, 1, 30, 32, 1, 1, 30]
}

test "urgent files go ahead of the others in their lane, even those from an earlier round" {
  var slots = Slots(["a", "b", "c", "d"], ["x", "y"])
  slots.ask()
  expect slots.start_next(:required, start) == "a"
  slots.deliver("a", :missing, start)
  slots.ask()
  slots.hurry(Set.of<Name>(["a", "d", "y", "gone"]))
  expect slots.start_all(:required) == "d a b c"
  expect slots.start_all(:optional) == "y x"
}
