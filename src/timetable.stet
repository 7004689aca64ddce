// When the responder has the files read, and when it takes in what they held.
//
// A *round* asks the readers to read every file. One is due 250 ms after the last, whether or not
// anyone probes.
//
// A *scan* gives the host what the readers have found so far, and reads no file itself. One follows
// each round at once. More follow, 25 ms apart, while the responder is waiting for a read to end or
// for a reload to take effect.
import ./aging { Now }

pub const round_interval = 250ms
const scan_interval = 25ms

pub type Step = round_and_scan | scan

pub type Timetable { next_round: Now, extra_scan: MonotonicTime? = none }

// The first round is due at once.
pub fn Timetable.new(now: Now) -> Timetable { Timetable { next_round: now } }

// If the whole machine was suspended, only the wall clock shows that a round is due.
pub fn Timetable.due(self, now: Now) -> Step? {
  if now.steady >= @next_round.steady or now.wall >= @next_round.wall { return :round_and_scan }
  if @extra_scan is some(time) and now.steady >= time { :scan } else { none }
}

pub fn Timetable.time_to_next_step(self, now: MonotonicTime) -> Duration {
  min(@next_round.steady, @extra_scan else @next_round.steady) - now
}

// Whether the last scan left a read or a reload to wait for.
pub fn Timetable.is_waiting(self) -> Bool { @extra_scan is not none }

pub fn Timetable.note_round(edit self, now: Now) {
  // The next round is due as soon as either clock has moved on by 250 ms.
  claim every later: Now {
    (@due(later) == :round_and_scan)
      == (later.steady >= now.steady + 250ms or later.wall >= now.wall + 250ms)
  }

  @next_round = Now { steady: now.steady + round_interval, wall: now.wall + round_interval }
}

pub fn Timetable.note_scan(edit self, now: MonotonicTime, is_waiting: Bool) {
  // No scan puts off a round.
  claim @next_round == old @next_round

  @extra_scan = if is_waiting { now + scan_interval } else { none }
}
