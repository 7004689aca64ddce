// Combines the checks into one verdict and one weight.
import ./check { Check, Name, Now }
import ./result_file { Reading }
import ./rule { Rule }

// A percentage of the host's full share of traffic.
pub type Weight = Int where 0 <= it <= 100

pub type Verdict = down | ready

pub data Assessment { verdict: Verdict, weight: Weight }

pub type Host { required: List<Check>, rule: Rule }

pub fn Host.new(take required: List<Check>, take rule: Rule) -> Host { Host { required, rule } }

pub fn Host.check_names(self) -> List<Name> { @required.map(each => copy each.name) }

// Takes in one scan of the result files, which ended at `now`.
pub fn Host.record(edit self, readings: Map<Text, Reading>, now: Now) {
  for edit each in @required { each.record(readings.get(each.name) else :missing, now) }
}

pub fn Host.assess(self, now: MonotonicTime) -> Assessment {
  claim (result.weight > 0) == @rule.is_met(@required, now)

  if @rule.holds(@required, now) {
    Assessment { verdict: :ready, weight: 100 }
  } else {
    Assessment { verdict: :down, weight: 0 }
  }
}
