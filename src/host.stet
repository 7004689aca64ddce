// Combines the checks into one verdict and one weight.
import ./check { Check, Name, Now }
import ./reason { Penalty, Reason }
import ./recovery { Pace, Stage, Weight }
import ./result_file { Reading }
import ./rule { Rule }

pub type Verdict = down | waiting | ramping | degraded | ready

pub data Assessment { verdict: Verdict, weight: Weight }

pub data Optional { check: Check, penalty: Penalty }

// The rule sees only the required checks.
pub type Host {
  pub readonly required: List<Check>,
  pub readonly optional: List<Optional>,
  pub readonly rule: Rule,
  pub readonly pace: Pace,
  healthy_since: MonotonicTime? = none,  // The rule has held without a break since this scan.
}
  claim @rule.is_sound(@required.size)

pub fn Host.new(
  take required: List<Check>,
  take optional: List<Optional>,
  take rule: Rule,
  pace: Pace,
) -> Host {
  proved require rule.is_sound(required.size)
  claim result.required == required and result.optional == optional
  claim result.rule == rule and result.pace == pace and result.healthy_since is none

  Host { required, optional, rule, pace }
}

pub fn Host.required_names(self) -> List<Name> {
  claim every each in @required { result.has(each.name) }

  @required.map(each => copy each.name)
}

pub fn Host.optional_names(self) -> List<Name> {
  claim every each in @optional { result.has(each.check.name) }

  @optional.map(each => copy each.check.name)
}

spec fn Host.is_healthy(self, now: MonotonicTime) -> Bool { @rule.is_met(@required, now) }

spec fn Host.lost_percent(self, now: MonotonicTime) -> Int {
  @optional.sum(each => if each.check.is_fresh_pass(now) { 0 } else { each.penalty })
}

// A check keeps its name and max_age. It passes only on its own file, and that file is enough.
spec fn is_updated(before: Check, after: Check, readings: Map<Text, Reading>, now: Now) -> Bool {
  own = readings.get(before.name) else :missing
  after == before.after(own, now)
    and after.name == before.name
    and after.max_age == before.max_age
    and (not after.is_fresh_pass(now.steady) or check.allows_pass(own, before.max_age, now))
    and (not before.deserves_pass(own, now) or after.is_fresh_pass(now.steady))
}

// Takes in one scan of the result files, which ended at `now`.
pub fn Host.record(edit self, readings: Map<Text, Reading>, now: Now) {
  // A healthy spell goes on only if the old results lasted until the new ones came.
  claim @healthy_since
    == if not @is_healthy(now.steady) {
      none
    } else if (old self).is_healthy(now.steady) and old @healthy_since is not none {
      old @healthy_since
    } else {
      now.steady
    }

  // A scan changes nothing that the config set.
  claim @rule == old @rule and @pace == old @pace
  claim @required.size == old @required.size and @optional.size == old @optional.size
  claim every at, before in old @optional { @optional[at].penalty == before.penalty }

  // Each check, of either kind, takes in its own file and no other.
  claim every at, before in old @required { is_updated(before, @required[at], readings, now) }
  claim every at, before in old @optional {
    is_updated(before.check, @optional[at].check, readings, now)
  }

  unbroken_since = if @rule.holds(@required, now.steady) { @healthy_since } else { none }
  for edit each in @required { each.record(readings.get(each.name) else :missing, now) }
  for edit each in @optional {
    each.check.record(readings.get(each.check.name) else :missing, now)
  }

  @healthy_since = if @rule.holds(@required, now.steady) {
    unbroken_since else now.steady
  } else {
    none
  }
}

// Returns none if the host is down. Results may have expired since the last scan.
fn Host.stage(self, now: MonotonicTime) -> Stage? {
  claim result
    == if @is_healthy(now) and @healthy_since is some(since) {
      @pace.stage(now - since)
    } else {
      none
    }

  if @rule.holds(@required, now) { @pace.stage(now - try @healthy_since) } else { none }
}

// README.md's table of verdicts.
spec fn Host.due_verdict(self, now: MonotonicTime) -> Verdict {
  if not @is_healthy(now) { return :down }
  since = @healthy_since else return :down
  healthy_for = (now - since).micros()
  if healthy_for < @pace.hold.micros() { return :waiting }
  if healthy_for < @pace.hold.micros() + @pace.ramp.micros() { return :ramping }
  if @optional.any(each => each.penalty > 0 and not each.check.is_fresh_pass(now)) {
    :degraded
  } else {
    :ready
  }
}

pub fn Host.assess(self, now: MonotonicTime) -> Assessment {
  // It gets traffic exactly when it's healthy, and has been for the hold time. So no
  // optional check can take it out of service.
  claim (result.weight > 0)
    == (@is_healthy(now) and @healthy_since is some(since) and now - since >= @pace.hold)

  // It never gets more than the ramp allows.
  claim if @healthy_since is some(since) { result.weight <= @pace.stage(now - since).share() }

  // Each optional check without a fresh pass takes off its penalty, but 1 is always left.
  claim if result.weight > 0 and @healthy_since is some(since) {
    result.weight
      == max(1, @pace.stage(now - since).share() * max(0, 100 - @lost_percent(now)) / 100)
  }

  // A host with no fresh pass at all never gets traffic, whatever its rule is.
  claim if result.weight > 0 { @required.any(each => each.is_fresh_pass(now)) } by {
    if not @required.any(each => each.is_fresh_pass(now)) {
      rule.needs_a_pass(@rule, @required, now)
    }
  }

  claim result.verdict == @due_verdict(now)
  claim (result.verdict is :down | :waiting) == (result.weight == 0)
  claim (result.verdict is :ready) == (result.weight == 100)

  penalty = @optional.sum(each => if each.check.problem(now) is none { 0 } else { each.penalty })
  stage = @stage(now) else return Assessment { verdict: :down, weight: 0 }
  verdict: Verdict = match stage {
    :waiting(_) => :waiting
    :ramping(_, _) => :ramping
    :recovered => if penalty > 0 { :degraded } else { :ready }
  }

  Assessment { verdict, weight: reduced(stage.share(), penalty) }
}

fn reduced(share: Weight, penalty: Int) -> Weight {
  require penalty >= 0

  if share == 0 { 0 } else { max(1, share * (100 - min(penalty, 100)) / 100) }
}

spec fn Host.required_reason(self, at: Int, now: MonotonicTime) -> Reason? {
  each = try @required.get(at)
  problem = try each.problem(now)
  if @rule.blames(at, @required, now) {
    :critical(each.name, problem)
  } else {
    :tolerated(each.name, problem)
  }
}

spec fn Optional.reason(self, now: MonotonicTime) -> Reason? {
  problem = try @check.problem(now)
  :optional(@check.name, problem, @penalty)
}

spec fn Host.recovery_reasons(self, now: MonotonicTime) -> [Reason] {
  since = @healthy_since else return []
  match @due_verdict(now) {
    :waiting => [:waiting(@pace.hold - (now - since))]
    :ramping => [:ramping(@pace.ramp - (now - since - @pace.hold))]
    :down | :degraded | :ready => []
  }
}

// All that's keeping the host from its best, in the config's order.
spec fn Host.due_reasons(self, now: MonotonicTime) -> [Reason] {
  range_list(0, @required.size).filter_map(at => @required_reason(at, now))
    + @optional.filter_map(each => each.reason(now))
    + @recovery_reasons(now)
}

// Most serious first. Ties are in the config's order.
pub fn Host.reasons(self, now: MonotonicTime) -> List<Reason> {
  claim result == @due_reasons(now).sorted_by(each => each.rank())
  claim every i in 1..result.size { result[i - 1].rank() <= result[i].rank() }

  // A short reply never leaves out a reason that's more serious than one it shows.
  claim every j in 0..result.size {
    every i in 0..j { not result[j].is_more_serious(result[i]) }
  }

  // The first reason is a critical check exactly when the rule isn't met.
  claim (result.first() is some(:critical(_, _))) == not @is_healthy(now)

  // There's one for each check without a fresh pass, and one for a recovery that's under way.
  claim result.size
    == @required.count(each => not each.is_fresh_pass(now))
      + @optional.count(each => not each.check.is_fresh_pass(now))
      + if @due_verdict(now) is :waiting | :ramping { 1 } else { 0 }

  var found = @find_reasons(now)
  spec unsorted = found
  proof due_reasons_add_up(self, now)
  proof critical_only_when_down(self, now)
  found.sort_by(each => each.rank())
  proof stable_sorts_agree(
    found,
    unsorted.sorted_by(each => each.rank()),
    unsorted,
    (a, b) => a.rank() < b.rank(),
  )
  found
}

fn Host.find_reasons(self, now: MonotonicTime) -> List<Reason> {
  claim result == @due_reasons(now)

  var culprits = Set<Size>(), found = List<Reason>()
  @rule.find_culprits(@required, now, edit culprits)
  for at, each in @required {
    invariant found == range_list(0, at).filter_map(i => @required_reason(i, now))

    problem = each.problem(now) else continue
    found.push(
      if culprits.has(at) { :critical(each.name, problem) } else { :tolerated(each.name, problem) }
    )
  }

  spec of_required = found
  for at, each in @optional {
    invariant found == of_required + @optional[..at].filter_map(done => done.reason(now))

    problem = each.check.problem(now) else continue
    found.push(:optional(each.check.name, problem, each.penalty))
  }

  match @stage(now) {
    some(:waiting(left)) => found.push(:waiting(left))
    some(:ramping(_, left)) => found.push(:ramping(left))
    some(:recovered) | none => {}
  }

  found
}

proof fn due_reasons_add_up(machine: Host, now: MonotonicTime) {
  claim machine.due_reasons(now).size
    == machine.required.count(each => not each.is_fresh_pass(now))
      + machine.optional.count(each => not each.check.is_fresh_pass(now))
      + if machine.due_verdict(now) is :waiting | :ramping { 1 } else { 0 }

  prove every n in 0..=machine.required.size {
    range_list(0, n).filter_map(at => machine.required_reason(at, now)).size
      == machine.required[..n].count(each => not each.is_fresh_pass(now))
  }

  prove every n in 0..=machine.optional.size {
    machine.optional[..n].filter_map(each => each.reason(now)).size
      == machine.optional[..n].count(each => not each.check.is_fresh_pass(now))
  }
}

proof fn critical_only_when_down(machine: Host, now: MonotonicTime) {
  claim machine.due_reasons(now).any(each => each is :critical(_, _)) == not machine.is_healthy(now)

  if not machine.is_healthy(now) {
    rule.unmet_rule_blames_a_check(machine.rule, machine.required, now)
  }
}
