// A clock that leaves out the responder's pauses, for timing its waits for a file. No read goes on
// while the process is stopped, so a pause says nothing about the disk.
//
// Nothing tells a process that it was stopped, so a long gap between two looks at this clock is
// taken for a pause. Whoever waits while something is being timed has to do so by `limit_waits`.
import tasks

// How long the responder has been running.
pub type AwakeTime = Duration

const tick = 25ms
const min_pause = 100ms

pub shared port AwakeClock = Stopwatch { read }

pub fn now() -> AwakeTime { AwakeClock.read(Clock.monotonic()) }

// Like `tasks.limit_waits`, but while `is_timing` it keeps this clock right, by ending the wait
// within a tick and looking at the clock. Otherwise an idle responder is left to sleep.
pub inline fn limit_waits<R: Any>(limit: Duration, is_timing: Bool, wait: fn() -> R) -> R {
  outcome = tasks.limit_waits(if is_timing { min(limit, tick) } else { limit }, wait)
  if is_timing { _ = now() }
  outcome
}

pub type Stopwatch { last_read: MonotonicTime, total: AwakeTime = 0s }

pub fn Stopwatch.new() -> Stopwatch { Stopwatch { last_read: Clock.monotonic() } }

fn Stopwatch.read(edit self, steady: MonotonicTime) -> AwakeTime {
  // However long a pause is, next to none of it counts.
  claim if steady - old @last_read >= 100ms { result <= old @total + 25ms }

  gap = steady - @last_read
  @last_read = steady

  // It ran for some of a long gap. Counting none would hide a hung file on a starved machine.
  @total += if gap < min_pause { gap } else { tick }
  @total
}
