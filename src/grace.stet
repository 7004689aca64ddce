// A check's grace: the time for which it still counts as passing, after it gets a problem.
part of check

// What a result means for a grace.
type Standing =
  | passing
  | excusable    // a problem that a grace covers
  | inexcusable  // too old, even if its file has gone since, or one of several in its file

fn Check.standing(self, contents: Contents, age: Duration?) -> Standing {
  if age is some(known) and known > @max_age { return :inexcusable }
  if contents is :found(:several(_)) { return :inexcusable }
  if contents is :found(:passed) and age is not none { :passing } else { :excusable }
}

// When the check's grace will end, if it has one once a scan has replaced its result with `next`.
fn Check.grace_end_after(self, next: Latest, now: Now) -> MonotonicTime? {
  if @standing(next.contents, next.age(now.steady)) is not :excusable { return none }

  // The result that's being replaced is judged by the age that it has reached, on either clock.
  stamp = try @latest.stamp
  end = match @standing(@latest.contents, stamp.aged_to(now).age_when_seen) {
    :passing => now.steady + @grace                            // A whole grace begins.
    :excusable => (try @grace_end) - stamp.suspended_for(now)  // One goes on, less any suspend.
    :inexcusable => return none
  }

  if now.steady < end { end } else { none }
}

// The check has a problem, but counts as passing for now.
pub fn Check.is_in_grace(self, now: MonotonicTime) -> Bool {
  claim result == (@grace_end is some(due) and now < due and not @is_too_old(now))
  claim if result { @problem(now) is not none }

  @grace_end is some(end)
    and now < end
    and @standing(@latest.contents, @latest.age(now)) is :excusable
}

pub fn Check.with_grace_ended(self) -> Check { Check { ..self, grace_end: none } }

// By either clock, the last result got too old before this scan could replace it.
spec fn Check.has_expired(self, now: Now) -> Bool {
  @latest.stamp is some(stamp)
    and stamp.age_when_seen is not none
    and (@is_too_old(now.steady)
      or not @outlasts_wall(now.wall)
      or now.wall - stamp.modified > @max_age)
}

// A passing check has its whole grace ahead. Any other has what's left of one, less any suspend.
spec fn Check.due_grace_end(self, now: Now) -> MonotonicTime? {
  if @has_expired(now) { return none }
  if @is_fresh_pass(now.steady) { return now.steady + @grace }
  seen = (try @latest.stamp).seen
  (try @grace_end) - max((now.wall - seen.wall) - (now.steady - seen.steady), 0s)
}

// What `Check.record` does to a grace.
pub proof fn grace_follows_the_results(before: Check, reading: Reading, now: Now) {
  spec after = before.after(reading, now)

  // Any problem gets the grace that's due, except a result that's too old or that isn't alone.
  claim if after.is_fresh_pass(now.steady)
      or after.is_too_old(now.steady)
      or after.latest.contents is :found(:several(_)) {
    after.grace_end is none
  } else {
    after.grace_end
      == if before.due_grace_end(now) is some(end) and now.steady < end { end } else { none }
  }

  // Whatever the file holds, a check that wasn't passing gains no time unless it passes again.
  claim every later: MonotonicTime {
    if not before.is_fresh_pass(now.steady) and after.is_in_grace(later) {
      before.grace_end is some(end) and later < end
    }
  }

  // A check that's given no grace counts only while it passes.
  claim if before.grace == 0s and before.grace_end is none { after.grace_end is none }
}

// Whatever its grace, a check never counts on a result that's too old or that isn't alone.
pub proof fn grace_has_limits(each: Check, now: MonotonicTime) {
  claim if each.is_too_old(now) or each.latest.contents is :found(:several(_)) {
    not each.counts_as_passing(now)
  }
}
