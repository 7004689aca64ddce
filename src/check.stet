// One check, and whether it counts as passing. aging.stet has how its result ages.
import ./aging { Latest, Now }
import ./result_file { Reading }

pub const name_bytes =
  ascii_set_where(c => c is 'a'..='z' | 'A'..='Z' | '0'..='9' | '_' | '-' | '.')

// A name is also a file's name, and one word of a reply.
pub type Name = Text
  where is_name(it), "must be a letter and up to 63 more letters, digits, _, - or ."

fn is_name(text: Str) -> Bool {
  1 <= text.size <= 64 and text[0].is_letter() and text.bytes.all(byte => name_bytes.has(byte))
}

pub type Problem =
  | failed(message: Text)
  | stale(age: Duration)
  | future
  | malformed
  | empty
  | missing
  | unreadable(cause: Text)

pub type Check {
  pub readonly name: Name,
  pub readonly max_age: Duration,
  pub readonly grace: Duration,  // for the next time that it stops passing
  pub readonly latest: Latest = Latest {},
  pub readonly grace_end: MonotonicTime? = none,
}
  // A pass ends a grace, and so does a file with more than one result.
  claim if @grace_end is not none {
    @latest.stamp is some(stamp)
      and @latest.contents is not :found(:several(_))
      and not (@latest.contents is :found(:passed) and stamp.age_when_seen is not none)
  }

pub fn Check.new(take name: Name, max_age: Duration, grace: Duration = 0s) -> Check {
  claim result.name == name and result.max_age == max_age and result.latest.contents is :missing
  claim result.grace == grace and result.grace_end is none

  Check { name, max_age, grace }
}

pub spec fn Check.is_fresh_pass(self, now: MonotonicTime) -> Bool {
  @latest.contents is :found(:passed)
    and @latest.stamp is some(stamp)
    and stamp.age(now) is some(age)
    and age <= @max_age
}

// Just one problem describes a check that isn't passing. Its age comes before what its file says.
pub spec fn Check.has_problem(self, problem: Problem, now: MonotonicTime) -> Bool {
  age = @latest.age(now)
  is_fresh = age is some(known) and known <= @max_age
  match problem {
    :failed(message) => is_fresh
      and @latest.contents is :found(:failed(written) | :several(some(written)))
      and message == written
    :malformed => is_fresh and @latest.contents is :found(:malformed | :several(none))
    :stale(stated) => @latest.contents is :found(_) and age == stated and stated > @max_age
    :future => @latest.contents is :found(_) and age is none
    :empty => @latest.contents is :empty
    :missing => @latest.contents is :missing
    :unreadable(cause) => @latest.contents is :unreadable(met) and cause == met
  }
}

// Returns none if the check is passing.
pub fn Check.problem(self, now: MonotonicTime) -> Problem? {
  claim (result is none) == @is_fresh_pass(now)
  claim if result is some(problem) { @has_problem(problem, now) }

  outcome = match @latest.contents {
    :found(found) => found
    :empty => return :empty
    :missing => return :missing
    :unreadable(cause) => return :unreadable(cause)
  }

  age = @latest.age(now) else return :future
  if age > @max_age { return :stale(age) }
  match outcome {
    :passed => none
    :failed(message) | :several(some(message)) => :failed(message)
    :malformed | :several(none) => :malformed
  }
}

// Its result isn't too old yet, but will be within `time`.
pub fn Check.expires_within(self, time: Duration, now: MonotonicTime) -> Bool {
  @latest.age(now) is some(age) and age <= @max_age < age + time
}

pub spec fn Check.is_too_old(self, now: MonotonicTime) -> Bool {
  @latest.stamp is some(stamp) and stamp.age(now) is some(age) and age > @max_age
}

// The check has a problem, but counts as passing for now. No grace covers a result that's too old,
// even if its file has gone since.
pub fn Check.is_in_grace(self, now: MonotonicTime) -> Bool {
  claim result == (@grace_end is some(due) and now < due and not @is_too_old(now))
  claim if result { @problem(now) is not none }

  @grace_end is some(end) and @can_have_grace(end, now)
}

fn Check.can_have_grace(self, end: MonotonicTime, now: MonotonicTime) -> Bool {
  is_too_old = @latest.age(now) is some(age) and age > @max_age
  now < end and not is_too_old
}

pub spec fn Check.counts_as_passing(self, now: MonotonicTime) -> Bool {
  @is_fresh_pass(now) or @is_in_grace(now)
}

// Whatever its grace, a check never counts on a result that's too old or that isn't alone.
pub proof fn grace_has_limits(each: Check, now: MonotonicTime) {
  claim if each.is_too_old(now) or each.latest.contents is :found(:several(_)) {
    not each.counts_as_passing(now)
  }
}

// The file says pass and is young enough by the wall clock, or else it's being rewritten.
pub spec fn allows_pass(reading: Reading, max_age: Duration, now: Now) -> Bool {
  reading is :empty or (reading is :written(:passed, modified) and now.wall - modified <= max_age)
}

// The file says pass and is young enough. Either it's new, or it was already passing and neither
// clock has moved far enough since the last scan to end that.
pub spec fn Check.deserves_pass(self, reading: Reading, now: Now) -> Bool {
  reading is :written(:passed, modified)
    and 0s <= now.wall - modified <= @max_age
    and (@latest.stamp?.modified != modified
      or (@is_fresh_pass(now.steady) and @outlasts_wall(now.wall)))
}

spec fn Check.outlasts_wall(self, wall: Moment) -> Bool {
  @latest.stamp is some(stamp)
    and stamp.age_when_seen is some(age)
    and age + (wall - stamp.seen.wall) <= @max_age
}

// By either clock, the last result got too old before this scan could replace it.
spec fn Check.has_expired(self, now: Now) -> Bool {
  @latest.stamp is some(stamp)
    and stamp.age_when_seen is not none
    and (@is_too_old(now.steady)
      or not @outlasts_wall(now.wall)
      or now.wall - stamp.modified > @max_age)
}

// A passing check has its whole grace ahead. Any other has what's left of one, less any suspend.
spec fn Check.due_grace_end(self, now: Now) -> MonotonicTime? {
  if @has_expired(now) { return none }
  if @is_fresh_pass(now.steady) { return now.steady + @grace }
  seen = (try @latest.stamp).seen
  (try @grace_end) - max((now.wall - seen.wall) - (now.steady - seen.steady), 0s)
}

// Takes in what the check's file held, just before `now`.
pub fn Check.record(edit self, take reading: Reading, now: Now) {
  claim @name == old @name and @max_age == old @max_age and @grace == old @grace

  claim if @is_fresh_pass(now.steady) { allows_pass(reading, @max_age, now) }
  claim if (old self).deserves_pass(reading, now) { @is_fresh_pass(now.steady) }

  // An empty file can only keep a pass that the check already had.
  claim if reading is :empty and @is_fresh_pass(now.steady) { (old self).is_fresh_pass(now.steady) }

  // A pass ends by the time that its file is too old, even if no scan comes.
  claim every later: MonotonicTime {
    if later >= now.steady and @is_fresh_pass(later) {
      @latest.stamp is some(stamp)
        and (now.wall - stamp.modified) + (later - now.steady) <= @max_age
    }
  }

  // Its result ages as aging.stet says.
  claim @latest == (old @latest).after(reading, now)

  // Any problem gets the grace that's due, except a result that's too old or that isn't alone.
  claim if @is_fresh_pass(now.steady)
      or @is_too_old(now.steady)
      or @latest.contents is :found(:several(_)) {
    @grace_end is none
  } else {
    @grace_end
      == if (old self).due_grace_end(now) is some(end) and now.steady < end { end } else { none }
  }

  // Whatever the file holds, a check that wasn't passing gains no time unless it passes again.
  claim every later: MonotonicTime {
    if not (old self).is_fresh_pass(now.steady) and @is_in_grace(later) {
      old @grace_end is some(end) and later < end
    }
  }

  // A check that's given no grace counts only while it passes.
  claim if @grace == 0s and old @grace_end is none { @grace_end is none }

  @age_to(now)
  end_if_failing = @end_of_grace_for_problem(now.steady)
  @grace_end = none
  @latest = @latest.after(reading, now)
  if @latest.contents is :found(:several(_)) or @problem(now.steady) is none { return }
  if end_if_failing is some(end) and @can_have_grace(end, now.steady) { @grace_end = end }
}

// A suspend uses up a grace, just as it ages a result.
fn Check.age_to(edit self, now: Now) {
  known = @latest.stamp else return
  @grace_end = @grace_end.map(end => end - known.suspended_for(now))
  @latest.stamp = known.aged_to(now)
}

// When the check would stop counting, if a problem were found now.
fn Check.end_of_grace_for_problem(self, now: MonotonicTime) -> MonotonicTime? {
  if @problem(now) is none { now + @grace } else { @running_grace_end(now) }
}

// A grace that has lapsed is over for good, whatever result or max_age comes next.
fn Check.running_grace_end(self, now: MonotonicTime) -> MonotonicTime? {
  if @is_in_grace(now) { @grace_end } else { none }
}

// The same result, just as old, judged by other limits. A grace that's under way keeps its end.
pub fn Check.with_limits_of(self, given: Check, now: MonotonicTime) -> Check {
  claim result.name == @name and result.max_age == given.max_age and result.grace == given.grace
  claim result.latest == @latest

  Check { ..self, max_age: given.max_age, grace: given.grace, grace_end: @running_grace_end(now) }
}

pub fn Check.with_grace_ended(self) -> Check { Check { ..self, grace_end: none } }

// What `record` makes of a check, for claims about a whole scan.
pub spec fn Check.after(self, reading: Reading, now: Now) -> Check {
  var next = self
  next.record(reading, now)
  next
}
