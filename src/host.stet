// Combines the checks into one verdict and one weight.
import ./check { Check, Name, Now }
import ./reason { Penalty, Reason }
import ./recovery { Pace, Stage, Weight }
import ./result_file { Reading }
import ./rule { Rule }

pub type Verdict = down | waiting | ramping | degraded | ready

pub data Assessment { verdict: Verdict, weight: Weight }

pub data Optional { check: Check, penalty: Penalty }

// The rule sees only the required checks.
pub type Host {
  required: List<Check>,
  optional: List<Optional>,
  rule: Rule,
  pace: Pace,
  healthy_since: MonotonicTime? = none,  // The rule has held without a break since this scan.
}
  claim @rule.is_sound(@required.size)

pub fn Host.new(
  take required: List<Check>,
  take optional: List<Optional>,
  take rule: Rule,
  pace: Pace,
) -> Host {
  proved require rule.is_sound(required.size)
  claim result.required == required and result.optional == optional
  claim result.rule == rule and result.pace == pace and result.healthy_since is none

  Host { required, optional, rule, pace }
}

pub fn Host.check_names(self) -> List<Name> {
  claim every each in @required { result.has(each.name) }
  claim every each in @optional { result.has(each.check.name) }

  @required.map(each => copy each.name) + @optional.map(each => copy each.check.name)
}

spec fn Host.is_healthy(self, now: MonotonicTime) -> Bool { @rule.is_met(@required, now) }

spec fn Host.lost_percent(self, now: MonotonicTime) -> Int {
  @optional.sum(each => if each.check.is_fresh_pass(now) { 0 } else { each.penalty })
}

// A check keeps its name and max_age. It passes only on its own file, and that file is enough.
spec fn is_updated(before: Check, after: Check, readings: Map<Text, Reading>, now: Now) -> Bool {
  own = readings.get(before.name) else :missing
  after == before.after(own, now)
    and after.name == before.name
    and after.max_age == before.max_age
    and (not after.is_fresh_pass(now.steady) or check.allows_pass(own, before.max_age, now))
    and (not before.deserves_pass(own, now) or after.is_fresh_pass(now.steady))
}

// Takes in one scan of the result files, which ended at `now`.
pub fn Host.record(edit self, readings: Map<Text, Reading>, now: Now) {
  // A healthy spell goes on only if the old results lasted until the new ones came.
  claim @healthy_since
    == if not @is_healthy(now.steady) {
      none
    } else if (old self).is_healthy(now.steady) and old @healthy_since is not none {
      old @healthy_since
    } else {
      now.steady
    }

  // A scan changes nothing that the config set.
  claim @rule == old @rule and @pace == old @pace
  claim @required.size == old @required.size and @optional.size == old @optional.size
  claim every at, before in old @optional { @optional[at].penalty == before.penalty }

  // Each check, of either kind, takes in its own file and no other.
  claim every at, before in old @required { is_updated(before, @required[at], readings, now) }
  claim every at, before in old @optional {
    is_updated(before.check, @optional[at].check, readings, now)
  }

  unbroken_since = if @rule.holds(@required, now.steady) { @healthy_since } else { none }
  for edit each in @required { each.record(readings.get(each.name) else :missing, now) }
  for edit each in @optional {
    each.check.record(readings.get(each.check.name) else :missing, now)
  }

  @healthy_since = if @rule.holds(@required, now.steady) {
    unbroken_since else now.steady
  } else {
    none
  }
}

// Returns none if the host is down. Results may have expired since the last scan.
fn Host.stage(self, now: MonotonicTime) -> Stage? {
  if @rule.holds(@required, now) { @pace.stage(now - try @healthy_since) } else { none }
}

// README.md's table of verdicts.
spec fn Host.due_verdict(self, now: MonotonicTime) -> Verdict {
  if not @is_healthy(now) { return :down }
  since = @healthy_since else return :down
  healthy_for = (now - since).micros()
  if healthy_for < @pace.hold.micros() { return :waiting }
  if healthy_for < @pace.hold.micros() + @pace.ramp.micros() { return :ramping }
  if @optional.any(each => each.penalty > 0 and not each.check.is_fresh_pass(now)) {
    :degraded
  } else {
    :ready
  }
}

pub fn Host.assess(self, now: MonotonicTime) -> Assessment {
  // It gets traffic exactly when it's healthy, and has been for the hold time. So no
  // optional check can take it out of service.
  claim (result.weight > 0)
    == (@is_healthy(now) and @healthy_since is some(since) and now - since >= @pace.hold)

  // It never gets more than the ramp allows.
  claim if @healthy_since is some(since) { result.weight <= @pace.stage(now - since).share() }

  // Each optional check without a fresh pass takes off its penalty, but 1 is always left.
  claim if result.weight > 0 and @healthy_since is some(since) {
    result.weight
      == max(1, @pace.stage(now - since).share() * max(0, 100 - @lost_percent(now)) / 100)
  }

  // A host with no fresh pass at all never gets traffic, whatever its rule is.
  claim if result.weight > 0 { @required.any(each => each.is_fresh_pass(now)) } by {
    if not @required.any(each => each.is_fresh_pass(now)) {
      rule.needs_a_pass(@rule, @required, now)
    }
  }

  claim result.verdict == @due_verdict(now)
  claim (result.verdict is :down | :waiting) == (result.weight == 0)
  claim (result.verdict is :ready) == (result.weight == 100)

  penalty = @optional.sum(each => if each.check.problem(now) is none { 0 } else { each.penalty })
  stage = @stage(now) else return Assessment { verdict: :down, weight: 0 }
  verdict: Verdict = match stage {
    :waiting(_) => :waiting
    :ramping(_, _) => :ramping
    :recovered => if penalty > 0 { :degraded } else { :ready }
  }

  Assessment { verdict, weight: reduced(stage.share(), penalty) }
}

fn reduced(share: Weight, penalty: Int) -> Weight {
  require penalty >= 0

  if share == 0 { 0 } else { max(1, share * (100 - min(penalty, 100)) / 100) }
}

// Most serious first. Ties are in the config's order.
pub fn Host.reasons(self, now: MonotonicTime) -> List<Reason> {
  claim every i in 1..result.size { result[i - 1].rank() <= result[i].rank() }

  // There's one for each check without a fresh pass, and one for a recovery that's under way.
  claim result.size
    == @required.count(each => not each.is_fresh_pass(now))
      + @optional.count(each => not each.check.is_fresh_pass(now))
      + if @stage(now) is some(:waiting(_) | :ramping(_, _)) { 1 } else { 0 }

  var culprits = Set<Size>(), found = List<Reason>()
  @rule.find_culprits(@required, now, edit culprits)
  for at, each in @required {
    problem = each.problem(now) else continue
    found.push(
      if culprits.has(at) { :critical(each.name, problem) } else { :tolerated(each.name, problem) }
    )
  }

  for each in @optional {
    problem = each.check.problem(now) else continue
    found.push(:optional(each.check.name, problem, each.penalty))
  }

  match @stage(now) {
    some(:waiting(left)) => found.push(:waiting(left))
    some(:ramping(_, left)) => found.push(:ramping(left))
    some(:recovered) | none => {}
  }

  found.sort_by(each => each.rank())
  found
}
