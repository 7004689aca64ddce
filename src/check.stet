// One check, and whether it counts as passing. aging.stet has how its result ages, and
// grace.stet how a grace begins and ends.
part grace

import ./aging { Contents, Latest, Now }
import ./result_file { Reading }

pub const name_bytes =
  ascii_set_where(c => c is 'a'..='z' | 'A'..='Z' | '0'..='9' | '_' | '-' | '.')

// A name is also a file's name, and one word of a reply.
pub type Name = Text
  where is_name(it), "must be a letter and up to 63 more letters, digits, _, - or ."

fn is_name(text: Str) -> Bool {
  1 <= text.size <= 64 and text[0].is_letter() and text.bytes.all(byte => name_bytes.has(byte))
}

pub type Problem =
  | failed(message: Text)
  | stale(age: Duration)
  | future
  | malformed
  | empty
  | missing
  | unreadable(cause: Text)

pub type Check {
  pub readonly name: Name,
  pub readonly max_age: Duration,
  pub readonly grace: Duration,  // for the next time that it stops passing
  pub readonly latest: Latest = Latest {},
  pub readonly grace_end: MonotonicTime? = none,
}
  // A pass ends a grace, and so does a file with more than one result.
  claim if @grace_end is not none {
    @latest.stamp is some(stamp)
      and @latest.contents is not :found(:several(_))
      and not (@latest.contents is :found(:passed) and stamp.age_when_seen is not none)
  }

pub fn Check.new(take name: Name, max_age: Duration, grace: Duration = 0s) -> Check {
  claim result.name == name and result.max_age == max_age and result.latest.contents is :missing
  claim result.grace == grace and result.grace_end is none

  Check { name, max_age, grace }
}

pub spec fn Check.is_fresh_pass(self, now: MonotonicTime) -> Bool {
  @latest.contents is :found(:passed)
    and @latest.stamp is some(stamp)
    and stamp.age(now) is some(age)
    and age <= @max_age
}

// Just one problem describes a check that isn't passing. Its age comes before what its file says.
pub spec fn Check.has_problem(self, problem: Problem, now: MonotonicTime) -> Bool {
  age = @latest.stamp?.age(now)
  is_fresh = age is some(known) and known <= @max_age
  match problem {
    :failed(message) => is_fresh
      and @latest.contents is :found(:failed(written) | :several(some(written)))
      and message == written
    :malformed => is_fresh and @latest.contents is :found(:malformed | :several(none))
    :stale(stated) => @latest.contents is :found(_) and age == stated and stated > @max_age
    :future => @latest.contents is :found(_) and age is none
    :empty => @latest.contents is :empty
    :missing => @latest.contents is :missing
    :unreadable(cause) => @latest.contents is :unreadable(met) and cause == met
  }
}

// Returns none if the check is passing.
pub fn Check.problem(self, now: MonotonicTime) -> Problem? {
  claim (result is none) == @is_fresh_pass(now)
  claim if result is some(problem) { @has_problem(problem, now) }

  outcome = match @latest.contents {
    :found(found) => found
    :empty => return :empty
    :missing => return :missing
    :unreadable(cause) => return :unreadable(cause)
  }

  age = @latest.age(now) else return :future
  if age > @max_age { return :stale(age) }
  match outcome {
    :passed => none
    :failed(message) | :several(some(message)) => :failed(message)
    :malformed | :several(none) => :malformed
  }
}

// Its result isn't too old yet, but will be within `time`.
pub fn Check.expires_within(self, time: Duration, now: MonotonicTime) -> Bool {
  @latest.age(now) is some(age) and age <= @max_age < age + time
}

pub spec fn Check.is_too_old(self, now: MonotonicTime) -> Bool {
  @latest.stamp is some(stamp) and stamp.age(now) is some(age) and age > @max_age
}

pub spec fn Check.counts_as_passing(self, now: MonotonicTime) -> Bool {
  @is_fresh_pass(now) or @is_in_grace(now)
}

// The file says pass and is young enough by the wall clock, or else it's being rewritten.
pub spec fn allows_pass(reading: Reading, max_age: Duration, now: Now) -> Bool {
  reading is :empty or (reading is :written(:passed, modified) and now.wall - modified <= max_age)
}

// The file says pass and is young enough. Either it's new, or it was already passing and neither
// clock has moved far enough since the last scan to end that.
pub spec fn Check.deserves_pass(self, reading: Reading, now: Now) -> Bool {
  reading is :written(:passed, modified)
    and 0s <= now.wall - modified <= @max_age
    and (@latest.stamp?.modified != modified
      or (@is_fresh_pass(now.steady) and @outlasts_wall(now.wall)))
}

spec fn Check.outlasts_wall(self, wall: Moment) -> Bool {
  @latest.stamp is some(stamp)
    and stamp.age_when_seen is some(age)
    and age + (wall - stamp.seen.wall) <= @max_age
}

// Takes in what the check's file held, just before `now`.
pub fn Check.record(edit self, take reading: Reading, now: Now) {
  claim @name == old @name and @max_age == old @max_age and @grace == old @grace

  claim if @is_fresh_pass(now.steady) { allows_pass(reading, @max_age, now) }
  claim if (old self).deserves_pass(reading, now) { @is_fresh_pass(now.steady) }

  // An empty file can only keep a pass that the check already had.
  claim if reading is :empty and @is_fresh_pass(now.steady) { (old self).is_fresh_pass(now.steady) }

  // A pass ends by the time that its file is too old, even if no scan comes.
  claim every later: MonotonicTime {
    if later >= now.steady and @is_fresh_pass(later) {
      @latest.stamp is some(stamp)
        and (now.wall - stamp.modified) + (later - now.steady) <= @max_age
    }
  }

  // Its result ages as aging.stet says.
  claim @latest == (old @latest).after(reading, now)

  next = @latest.after(reading, now)
  @grace_end = @grace_end_after(next, now)
  @latest = next
}

// The same result, just as old, judged by other limits. A grace that's under way keeps its end.
pub fn Check.with_limits_of(self, given: Check, now: MonotonicTime) -> Check {
  claim result.name == @name and result.max_age == given.max_age and result.grace == given.grace
  claim result.latest == @latest

  // A grace that has lapsed is over for good, even if the new max_age would allow it.
  grace_end = if @is_in_grace(now) { @grace_end } else { none }
  Check { ..self, max_age: given.max_age, grace: given.grace, grace_end }
}

// What `record` makes of a check, for claims about a whole scan.
pub spec fn Check.after(self, reading: Reading, now: Now) -> Check {
  var next = self
  next.record(reading, now)
  next
}
