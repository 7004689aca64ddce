// Combines the checks into one verdict and one weight.
import ./check { Check, Name, Now }
import ./recovery { Pace, Stage, Weight }
import ./result_file { Reading }
import ./rule { Rule }

pub type Verdict = down | waiting | ramping | ready

pub data Assessment { verdict: Verdict, weight: Weight }

pub type Host {
  required: List<Check>,
  rule: Rule,
  pace: Pace,
  healthy_since: MonotonicTime? = none,  // The rule has held without a break since this scan.
}

pub fn Host.new(take required: List<Check>, take rule: Rule, pace: Pace) -> Host {
  claim result.healthy_since is none

  Host { required, rule, pace }
}

pub fn Host.check_names(self) -> List<Name> { @required.map(each => copy each.name) }

spec fn Host.is_healthy(self, now: MonotonicTime) -> Bool { @rule.is_met(@required, now) }

// Takes in one scan of the result files, which ended at `now`.
pub fn Host.record(edit self, readings: Map<Text, Reading>, now: Now) {
  // A healthy spell goes on only if the old results lasted until the new ones came.
  claim @healthy_since
    == if not @is_healthy(now.steady) {
      none
    } else if (old self).is_healthy(now.steady) and old @healthy_since is not none {
      old @healthy_since
    } else {
      now.steady
    }

  unbroken_since = if @rule.holds(@required, now.steady) { @healthy_since } else { none }
  for edit each in @required { each.record(readings.get(each.name) else :missing, now) }
  @healthy_since = if @rule.holds(@required, now.steady) {
    unbroken_since else now.steady
  } else {
    none
  }
}

// Returns none if the host is down. Results may have expired since the last scan.
fn Host.stage(self, now: MonotonicTime) -> Stage? {
  if @rule.holds(@required, now) { @pace.stage(now - try @healthy_since) } else { none }
}

pub fn Host.assess(self, now: MonotonicTime) -> Assessment {
  // It gets traffic exactly when it's healthy, and has been for the hold time.
  claim (result.weight > 0)
    == (@is_healthy(now) and @healthy_since is some(since) and now - since >= @pace.hold)

  // It never gets more than the ramp allows.
  claim if @healthy_since is some(since) { result.weight <= @pace.stage(now - since).share() }

  stage = @stage(now) else return Assessment { verdict: :down, weight: 0 }
  verdict: Verdict = match stage {
    :waiting(_) => :waiting
    :ramping(_, _) => :ramping
    :recovered => :ready
  }

  Assessment { verdict, weight: stage.share() }
}
