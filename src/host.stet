// Combines the checks into one verdict and one weight.
import ./aging { Now }
import ./check { Check, Name }
import ./reason { Penalty, Reason }
import ./recovery { Pace, Recovery, Stage, Weight }
import ./result_file { Reading }
import ./rule { Rule }

pub type Verdict = down | waiting | ramping | degraded | ready

pub data Assessment { verdict: Verdict, weight: Weight }

pub data Optional { check: Check, penalty: Penalty }

// The rule sees only the required checks.
pub type Host {
  pub readonly required: List<Check>,
  pub readonly optional: List<Optional>,
  pub readonly rule: Rule,
  pub readonly pace: Pace,     // for the next recovery
  recovery: Recovery? = none,  // The rule has held without a break since this began.
  was_reload_rejected: Bool = false,
}
  claim @rule.is_sound(@required.size)

pub fn Host.new(
  take required: List<Check>,
  take optional: List<Optional>,
  take rule: Rule,
  pace: Pace,
) -> Host {
  proved require rule.is_sound(required.size)
  claim result.required == required and result.optional == optional
  claim result.rule == rule and result.pace == pace and result.recovery is none
  claim not result.was_reload_rejected

  Host { required, optional, rule, pace }
}

pub fn Host.required_names(self) -> List<Name> {
  claim every each in @required { result.has(each.name) }
  claim every name in result { @has_name(name) }

  @required.map(each => copy each.name)
}

pub fn Host.optional_names(self) -> List<Name> {
  claim every each in @optional { result.has(each.check.name) }
  claim every name in result { @has_name(name) }

  @optional.map(each => copy each.check.name)
}

pub fn Host.names_expiring_within(self, time: Duration, now: MonotonicTime) -> Set<Name> {
  var names = Set<Name>()
  for each in @required {
    if each.expires_within(time, now) { names.add(each.name) }
  }

  for each in @optional {
    if each.check.expires_within(time, now) { names.add(each.check.name) }
  }

  names
}

spec fn Host.is_healthy(self, now: MonotonicTime) -> Bool { @rule.is_met(@required, now) }

spec fn Host.lost_percent(self, now: MonotonicTime) -> Int {
  @optional.sum(each => if each.check.is_fresh_pass(now) { 0 } else { each.penalty })
}

// A check keeps its name and max_age. It passes only on its own file, and that file is enough.
spec fn is_updated(before: Check, after: Check, readings: Map<Text, Reading>, now: Now) -> Bool {
  own = readings.get(before.name) else :missing
  after == before.after(own, now)
    and after.name == before.name
    and after.max_age == before.max_age
    and (not after.is_fresh_pass(now.steady) or check.allows_pass(own, before.max_age, now))
    and (not before.deserves_pass(own, now) or after.is_fresh_pass(now.steady))
}

// Takes in one scan, which is what the readers had found by `now`.
pub fn Host.record(edit self, readings: Map<Text, Reading>, now: Now) {
  // A healthy spell goes on only if the old results lasted until the new ones came.
  claim @recovery
    == if not @is_healthy(now.steady) {
      none
    } else if (old self).is_healthy(now.steady) and old @recovery is not none {
      old @recovery
    } else {
      Recovery { since: now.steady, pace: @pace }
    }

  // A scan changes nothing that the config set.
  claim @rule == old @rule and @pace == old @pace
  claim @was_reload_rejected == old @was_reload_rejected
  claim @required.size == old @required.size and @optional.size == old @optional.size
  claim every at, before in old @optional { @optional[at].penalty == before.penalty }

  // Each check, of either kind, takes in its own file and no other.
  claim every at, before in old @required { is_updated(before, @required[at], readings, now) }
  claim every at, before in old @optional {
    is_updated(before.check, @optional[at].check, readings, now)
  }

  unbroken = @unbroken_recovery(now.steady)
  for edit each in @required { each.record(readings.get(each.name) else :missing, now) }
  for edit each in @optional {
    each.check.record(readings.get(each.check.name) else :missing, now)
  }

  @recovery = @next_recovery(unbroken, now.steady)
}

fn Host.unbroken_recovery(self, now: MonotonicTime) -> Recovery? {
  if @rule.holds(@required, now) { @recovery } else { none }
}

fn Host.next_recovery(self, unbroken: Recovery?, now: MonotonicTime) -> Recovery? {
  if not @rule.holds(@required, now) { return none }
  unbroken else Recovery { since: now, pace: @pace }
}

spec fn Host.has_check(self, wanted: Check) -> Bool {
  @required.has(wanted) or @optional.any(each => each.check == wanted)
}

pub spec fn Host.has_name(self, name: Text) -> Bool {
  @required.any(each => each.name == name) or @optional.any(each => each.check.name == name)
}

// A check has its new limits. If the host had one of that name, it has that one's result and age.
spec fn is_carried_over(before: Host, given: Check, after: Check) -> Bool {
  after.name == given.name
    and after.max_age == given.max_age
    and after.grace == given.grace
    and if before.has_name(given.name) {
      before.required.any(each => has_same_result(each, after))
        or before.optional.any(each => has_same_result(each.check, after))
    } else {
      has_same_result(given, after)
    }
}

spec fn has_same_result(a: Check, b: Check) -> Bool { a.name == b.name and a.latest == b.latest }

spec fn has_kept_grace(before: Host, after: Check, now: MonotonicTime) -> Bool {
  if before.has_name(after.name) {
    before.required.any(each => has_grace_of(each, after, now))
      or before.optional.any(each => has_grace_of(each.check, after, now))
  } else {
    after.grace_end is none
  }
}

spec fn has_grace_of(before: Check, after: Check, now: MonotonicTime) -> Bool {
  after.name == before.name
    and after.grace_end == if before.is_in_grace(now) { before.grace_end } else { none }
}

// Changes to the config of `next`, which also has the results of the checks that are new.
pub fn Host.reload(edit self, next: Host, now: MonotonicTime) {
  // All of the config is the new one's.
  claim @rule == next.rule and @pace == next.pace and not @was_reload_rejected
  claim @required.size == next.required.size and @optional.size == next.optional.size
  claim every at, given in next.optional { @optional[at].penalty == given.penalty }
  claim every at, given in next.required { is_carried_over(old self, given, @required[at]) }
  claim every at, given in next.optional {
    is_carried_over(old self, given.check, @optional[at].check)
  }

  // A required check keeps a grace that's under way, with the same end. No other check has one.
  claim every each in @required { has_kept_grace(old self, each, now) }
  claim every each in @optional { each.check.grace_end is none }

  // A recovery goes on if both rules are met, and begins if only the new one is.
  claim @recovery
    == if not @is_healthy(now) {
      none
    } else if (old self).is_healthy(now) and old @recovery is not none {
      old @recovery
    } else {
      Recovery { since: now, pace: next.pace }
    }

  // A host that meets both rules is neither set back nor hurried, now or later.
  claim every later: MonotonicTime {
    if (old self).due_verdict(now) is not :down and @is_healthy(now) {
      if (old self).is_healthy(later) and @is_healthy(later) {
        @due_verdict(later) is not :down
          and @recovery_reasons(later) == (old self).recovery_reasons(later)
      }
    }
  }

  // A reload is no way around the hold for a host that was down.
  claim every later: MonotonicTime {
    if not (old self).is_healthy(now) and later - now < next.pace.hold {
      @due_verdict(later) is :down | :waiting
    }
  }

  unbroken = @unbroken_recovery(now)
  known = @checks_by_name()
  self = Host(
    next.required.map(each => carry_over(known, each, now)),
    next.optional.map(each => Optional {
      ..each,
      check: carry_over(known, each.check, now).with_grace_ended(),
    }),
    next.rule,
    next.pace,
  )
  @recovery = @next_recovery(unbroken, now)
}

pub fn Host.reject_reload(edit self) {
  claim identical(self, Host { ..old self, was_reload_rejected: true })
  claim every now: MonotonicTime { @assess(now) == (old self).assess(now) }

  @was_reload_rejected = true
}

fn Host.checks_by_name(self) -> Map<Name, Check> {
  claim every name: Text { result.has(name) == @has_name(name) }
  claim every name, each in result { each.name == name and @has_check(each) }

  var found = Map<Name, Check>()
  for each in @required { found[each.name] = each }
  for each in @optional { found[each.check.name] = each.check }
  found
}

// A pass that was read before a check was added earns it no grace.
fn carry_over(known: Map<Name, Check>, given: Check, now: MonotonicTime) -> Check {
  kept = known.get(given.name) else return given.with_grace_ended()
  kept.with_limits_of(given, now)
}

// Returns none if the host is down. Results may have expired since the last scan.
fn Host.stage(self, now: MonotonicTime) -> Stage? {
  claim result
    == if @is_healthy(now) and @recovery is some(spell) { spell.stage(now) } else { none }

  @unbroken_recovery(now)?.stage(now)
}

// README.md's table of verdicts.
spec fn Host.due_verdict(self, now: MonotonicTime) -> Verdict {
  if not @is_healthy(now) { return :down }
  Recovery { since, pace } = @recovery else return :down
  healthy_for = (now - since).micros()
  if healthy_for < pace.hold.micros() { return :waiting }
  if healthy_for < pace.hold.micros() + pace.ramp.micros() { return :ramping }
  if @optional.any(each => each.penalty > 0 and not each.check.is_fresh_pass(now)) {
    :degraded
  } else {
    :ready
  }
}

pub fn Host.assess(self, now: MonotonicTime) -> Assessment {
  // It gets traffic exactly when it's healthy, and has been for the hold time. So no
  // optional check can take it out of service.
  claim (result.weight > 0)
    == (@is_healthy(now) and @recovery is some(spell) and now - spell.since >= spell.pace.hold)

  // It never gets more than the ramp allows.
  claim if @recovery is some(spell) { result.weight <= spell.stage(now).share() }

  // Each optional check without a fresh pass takes off its penalty, but 1 is always left.
  claim if result.weight > 0 and @recovery is some(spell) {
    result.weight == max(1, spell.stage(now).share() * max(0, 100 - @lost_percent(now)) / 100)
  }

  // A host with no fresh pass and no grace at all never gets traffic, whatever its rule is.
  claim if result.weight > 0 { @required.any(each => each.counts_as_passing(now)) } by {
    if not @required.any(each => each.counts_as_passing(now)) {
      rule.needs_a_pass(@rule, @required, now)
    }
  }

  claim result.verdict == @due_verdict(now)
  claim (result.verdict is :down | :waiting) == (result.weight == 0)
  claim (result.verdict is :ready) == (result.weight == 100)

  penalty = @optional.sum(each => if each.check.problem(now) is none { 0 } else { each.penalty })
  stage = @stage(now) else return Assessment { verdict: :down, weight: 0 }
  verdict: Verdict = match stage {
    :waiting(_) => :waiting
    :ramping(_, _) => :ramping
    :recovered => if penalty > 0 { :degraded } else { :ready }
  }

  Assessment { verdict, weight: reduced(stage.share(), penalty) }
}

fn reduced(share: Weight, penalty: Int) -> Weight {
  require penalty >= 0

  if share == 0 { 0 } else { max(1, share * (100 - min(penalty, 100)) / 100) }
}

spec fn Host.required_reason(self, at: Int, now: MonotonicTime) -> Reason? {
  each = try @required.get(at)
  problem = try each.problem(now)
  if @rule.blames(at, @required, now) {
    :critical(each.name, problem)
  } else {
    :tolerated(each.name, problem)
  }
}

spec fn Optional.reason(self, now: MonotonicTime) -> Reason? {
  problem = try @check.problem(now)
  :optional(@check.name, problem, @penalty)
}

spec fn Host.recovery_reasons(self, now: MonotonicTime) -> [Reason] {
  Recovery { since, pace } = @recovery else return []
  match @due_verdict(now) {
    :waiting => [:waiting(pace.hold - (now - since))]
    :ramping => [:ramping(pace.ramp - (now - since - pace.hold))]
    :down | :degraded | :ready => []
  }
}

spec fn Host.config_reasons(self) -> [Reason] {
  if @was_reload_rejected { [:config_rejected] } else { [] }
}

// All that's keeping the host from its best, in the config's order.
spec fn Host.due_reasons(self, now: MonotonicTime) -> [Reason] {
  range_list(0, @required.size).filter_map(at => @required_reason(at, now))
    + @optional.filter_map(each => each.reason(now))
    + @recovery_reasons(now)
    + @config_reasons()
}

// Most serious first. Ties are in the config's order.
pub fn Host.reasons(self, now: MonotonicTime) -> List<Reason> {
  claim result == @due_reasons(now).sorted_by(each => each.rank())
  claim every i in 1..result.size { result[i - 1].rank() <= result[i].rank() }

  // A short reply never leaves out a reason that's more serious than one it shows.
  claim every j in 0..result.size {
    every i in 0..j { not result[j].is_more_serious(result[i]) }
  }

  // The first reason is a critical check exactly when the rule isn't met.
  claim (result.first() is some(:critical(_, _))) == not @is_healthy(now)

  // A check that's in its grace is tolerated, with its problem, even if the host is down.
  claim every each in @required {
    if each.is_in_grace(now) {
      each.problem(now) is some(problem) and result.has(:tolerated(each.name, problem))
    }
  }

  // There's one for each check without a fresh pass, one for a recovery that's under way, and one
  // for a rejected config.
  claim result.size
    == @required.count(each => not each.is_fresh_pass(now))
      + @optional.count(each => not each.check.is_fresh_pass(now))
      + (if @due_verdict(now) is :waiting | :ramping { 1 } else { 0 })
      + if @was_reload_rejected { 1 } else { 0 }

  var found = @find_reasons(now)
  spec unsorted = found
  proof due_reasons_add_up(self, now)
  proof critical_only_when_down(self, now)
  proof graces_are_tolerated(self, now)
  found.sort_by(each => each.rank())
  proof stable_sorts_agree(
    found,
    unsorted.sorted_by(each => each.rank()),
    unsorted,
    (a, b) => a.rank() < b.rank(),
  )
  found
}

fn Host.find_reasons(self, now: MonotonicTime) -> List<Reason> {
  claim result == @due_reasons(now)

  var culprits = Set<Size>(), found = List<Reason>()
  @rule.find_culprits(@required, now, edit culprits)
  for at, each in @required {
    invariant found == range_list(0, at).filter_map(i => @required_reason(i, now))

    problem = each.problem(now) else continue
    found.push(
      if culprits.has(at) { :critical(each.name, problem) } else { :tolerated(each.name, problem) }
    )
  }

  spec of_required = found
  for at, each in @optional {
    invariant found == of_required + @optional[..at].filter_map(done => done.reason(now))

    problem = each.check.problem(now) else continue
    found.push(:optional(each.check.name, problem, each.penalty))
  }

  match @stage(now) {
    some(:waiting(left)) => found.push(:waiting(left))
    some(:ramping(_, left)) => found.push(:ramping(left))
    some(:recovered) | none => {}
  }

  if @was_reload_rejected { found.push(:config_rejected) }
  found
}

proof fn due_reasons_add_up(machine: Host, now: MonotonicTime) {
  claim machine.due_reasons(now).size
    == machine.required.count(each => not each.is_fresh_pass(now))
      + machine.optional.count(each => not each.check.is_fresh_pass(now))
      + (if machine.due_verdict(now) is :waiting | :ramping { 1 } else { 0 })
      + if machine.was_reload_rejected { 1 } else { 0 }

  prove every n in 0..=machine.required.size {
    range_list(0, n).filter_map(at => machine.required_reason(at, now)).size
      == machine.required[..n].count(each => not each.is_fresh_pass(now))
  }

  prove every n in 0..=machine.optional.size {
    machine.optional[..n].filter_map(each => each.reason(now)).size
      == machine.optional[..n].count(each => not each.check.is_fresh_pass(now))
  }
}

proof fn critical_only_when_down(machine: Host, now: MonotonicTime) {
  claim machine.due_reasons(now).any(each => each is :critical(_, _)) == not machine.is_healthy(now)

  if not machine.is_healthy(now) {
    rule.unmet_rule_blames_a_check(machine.rule, machine.required, now)
  }
}

proof fn graces_are_tolerated(machine: Host, now: MonotonicTime) {
  claim every each in machine.required {
    if each.is_in_grace(now) {
      each.problem(now) is some(problem)
        and machine.due_reasons(now).has(:tolerated(each.name, problem))
    }
  }

  prove every at, each in machine.required {
    if each.is_in_grace(now) {
      each.problem(now) is some(problem)
        and machine.required_reason(at, now) == :tolerated(each.name, problem)
    }
  } by {
    if each.is_in_grace(now) {
      rule.blames_no_check_that_counts(machine.rule, at, machine.required, now)
    }
  }
}
