// A clock that leaves out the responder's pauses, for timing its waits for a file. No read goes on
// while the process is stopped, so a pause says nothing about the disk.
//
// Nothing tells a process that it was stopped. So whoever is timing something has to read this
// clock every `tick` or so, and a much longer gap is taken for a pause.

// How long the responder has been running.
pub type AwakeTime = Duration

pub const tick = 25ms
const min_pause = 100ms

pub shared port AwakeClock = Stopwatch { read }

pub fn now() -> AwakeTime { AwakeClock.read(Clock.monotonic()) }

pub type Stopwatch { last_read: MonotonicTime, total: AwakeTime = 0s }

pub fn Stopwatch.new() -> Stopwatch { Stopwatch { last_read: Clock.monotonic() } }

fn Stopwatch.read(edit self, steady: MonotonicTime) -> AwakeTime {
  // However long a pause is, next to none of it counts.
  claim if steady - old @last_read >= 100ms { result <= old @total + 25ms }

  gap = steady - @last_read
  @last_read = steady

  // It ran for some of a long gap. Counting none would hide a hung file on a starved machine.
  @total += if gap < min_pause { gap } else { tick }
  @total
}
