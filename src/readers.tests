const start = 1h

// Starts every read that's waiting in the lane, and returns the names in order.
fn Dispatcher.start_all(edit self, lane: Lane) -> Text {
  var names = List<Text>()
  while @start_next(lane, start) is some(name) { names.push(name) }
  names.join(" ")
}

test "a waiting file keeps its turn in its new lane, unless it's dropped" {
  var desk = Dispatcher(["a", "b", "c"], ["x", "y", "z"])
  desk.ask()
  desk.assign(["z", "x", "a"], ["b"])
  expect desk.start_all(:required) == "a x z"
  expect desk.start_all(:optional) == "b"
}

test "a file that moves keeps its reading, and one that's dropped and added again doesn't" {
  var desk = Dispatcher(["a", "b"], [])
  desk.ask()
  expect desk.start_all(:required) == "a b"
  desk.deliver("a", :missing, start)
  desk.assign([], ["a"])
  desk.deliver("b", :missing, start)
  expect desk.findings(start).readings.keys() == ["a"]

  desk.assign(["b"], ["a"])
  expect desk.findings(start).readings.values() == [:missing, :unread]
  desk.ask()
  expect desk.start_all(:required) == "b"
}

test "a file that hangs has one read, however often it's dropped and added" {
  var desk = Dispatcher([], ["x"])
  desk.ask()
  expect desk.start_all(:optional) == "x"
  for _ in 0..3 {
    desk.assign([], [])
    desk.assign(["x"], [])
    desk.ask()
    expect desk.start_all(:required) == ""
  }

  desk.deliver("x", :missing, start)
  desk.ask()
  expect desk.start_all(:required) == "x"
}

test "a read's 2 s count from its start, even if its check is moved, or dropped and added again" {
  var desk = Dispatcher([], ["x"])
  desk.ask()
  expect desk.start_all(:optional) == "x"
  if each(true, false) { desk.assign([], []) }
  desk.assign(["x"], [])
  (taken, due): (Duration, Reading) = each((1999ms, :missing), (2s, :hung))
  desk.deliver("x", :missing, start + taken)
  expect desk.findings(start + taken).readings["x"] == due
}

test "reads start one at a time while any ends, and in batches while none does" {
  var desk = Dispatcher(List.filled_by(100, at => Name("r{at}")), [])
  desk.ask()
  var batches = List<Int>()
  for turn in 0..7 {
    if turn == 4 { desk.deliver("r0", :missing, start) }
    var started = 0
    while (started == 0 or desk.is_clear(:required))
        and desk.start_next(:required, start) is not none {
      started += 1
    }

    batches.push(started)
  }

  expect batches == [1, 1, 30, 32, 1, 1, 30]
}

test "urgent files go ahead of the others in their lane, even those from an earlier round" {
  var desk = Dispatcher(["a", "b", "c", "d"], ["x", "y"])
  desk.ask()
  expect desk.start_next(:required, start) == "a"
  desk.deliver("a", :missing, start)
  desk.ask()
  desk.hurry(Set.of<Name>(["a", "d", "y", "gone"]))
  expect desk.start_all(:required) == "d a b c"
  expect desk.start_all(:optional) == "y x"
}
