const start = MonotonicTime.distant_past() + 1_000_000h

fn at(elapsed: Duration) -> Now {
  Now { steady: start + elapsed, wall: Moment.epoch() + elapsed }
}

test "extra scans come between rounds only while there's something to wait for" {
  var times = Timetable(at(0ms))
  expect times.due(at(0ms)) == :round_and_scan
  times.note_round(at(0ms))

  times.note_scan(start, is_waiting: true)
  expect times.time_to_next_step(start) == 25ms
  expect times.due(at(24ms)) is none and times.due(at(25ms)) == :scan

  times.note_scan(start + 25ms, is_waiting: false)
  expect times.time_to_next_step(start + 25ms) == 225ms
  expect times.due(at(249ms)) is none and times.due(at(250ms)) == :round_and_scan

  times.note_scan(start + 240ms, is_waiting: true)
  expect times.time_to_next_step(start + 240ms) == 10ms
}
