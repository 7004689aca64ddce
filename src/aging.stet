// A check's latest result, and how it ages.
import ./result_file { Outcome, Reading }

// How far ahead of the wall clock a file's time may be, as it is after a small correction.
const max_skew = 1s

// Both clocks, read together.
pub data Now { steady: MonotonicTime, wall: Moment }

// A file's time, and its age at the last scan. From then on it ages by the steady clock, so
// that setting the wall clock back doesn't revive an old result. The age is none for a file from
// the future.
pub data Stamp { modified: Moment, seen: Now, age_when_seen: Duration? }

pub fn Stamp.age(self, now: MonotonicTime) -> Duration? {
  (try @age_when_seen) + (now - @seen.steady)
}

fn Stamp.new(modified: Moment, now: Now) -> Stamp {
  age = now.wall - modified
  Stamp { modified, seen: now, age_when_seen: if age < -max_skew { none } else { max(age, 0s) } }
}

// The clock that has moved further wins, since the steady one stops while a machine is suspended.
pub fn Stamp.aged_to(self, now: Now) -> Stamp {
  elapsed = max(now.steady - @seen.steady, now.wall - @seen.wall)
  age_when_seen = @age_when_seen.map(age => max(age + elapsed, now.wall - @modified))
  Stamp { modified: @modified, seen: now, age_when_seen }
}

// How much further the wall clock has moved than the steady one, since the last scan.
pub fn Stamp.suspended_for(self, now: Now) -> Duration {
  max((now.wall - @seen.wall) - (now.steady - @seen.steady), 0s)
}

pub type Contents = found(Outcome) | empty | missing | unreadable(cause: Text)

pub data Latest {
  contents: Contents = :missing,
  stamp: Stamp? = none,  // This outlasts the file, in case the same one comes back.
}

// Returns none if there has been no result, or if it's from the future.
pub fn Latest.age(self, now: MonotonicTime) -> Duration? { @stamp?.age(now) }

// What's known once a scan at `now` has taken in what the file held.
pub fn Latest.after(self, take reading: Reading, now: Now) -> Latest {
  // The file's time is remembered until another takes its place, even while the file is gone.
  claim result.stamp?.modified
    == if reading is :written(_, modified) { modified } else { @stamp?.modified }

  // A new file is as old as the wall clock says, unless it's dated over a second ahead.
  claim if reading is :written(_, modified) and @stamp?.modified != modified {
    result.age(now.steady)
      == if modified - now.wall > 1s { none } else { max(now.wall - modified, 0s) }
  }

  // Between scans a result ages just as fast as the steady clock, so a pass never ends early.
  claim every later: MonotonicTime {
    if result.contents is :found(_) and result.age(now.steady) is some(age) {
      result.age(later) == age + (later - now.steady)
    }
  }

  // It holds what its file said last, so a reason that's worked out from it is true.
  claim result.contents == match reading {
    :written(outcome, _) => :found(outcome)
    :empty => if @contents is :found(_) and @stamp is not none { @contents } else { :empty }
    :missing => :missing
    :unreadable(cause) => :unreadable(cause)
    :given_up | :hung | :unread => :unreadable("busy")
  }

  // Reading the same file again never makes it younger, whatever the wall clock says.
  claim if @stamp is some(before)
      and result.stamp is some(after)
      and before.modified == after.modified {
    if after.age(now.steady) is some(age) {
      before.age(now.steady) is some(earlier) and earlier <= age
    }
  }

  // Whatever the file holds, the result ages by any time that the machine spent suspended.
  claim if result.stamp is some(stamp) { stamp.seen == now }
  claim if @stamp is some(before)
      and result.stamp is some(after)
      and before.modified == after.modified {
    if after.age_when_seen is some(age) {
      before.age_when_seen is some(earlier) and earlier + (now.wall - before.seen.wall) <= age
    }
  }

  var stamp = @stamp?.aged_to(now)
  if reading is :written(_, modified) and stamp?.modified != modified {
    stamp = Stamp(modified, now)
  }

  contents: Contents = match take reading {
    :written(outcome, _) => :found(outcome)

    // A check that's rewriting its file keeps its last result, which goes on aging.
    :empty => if @contents is :found(_) and stamp is not none { @contents } else { :empty }
    :missing => :missing
    :unreadable(cause) => :unreadable(cause)
    :given_up | :hung | :unread => :unreadable("busy")
  }

  Latest { contents, stamp }
}
