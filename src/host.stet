// Combines the checks into one verdict and one weight.
import ./check { Check, Name, Now }
import ./result_file { Reading }

// A percentage of the host's full share of traffic.
pub type Weight = Int where 0 <= it <= 100

pub type Verdict = down | ready

pub data Assessment { verdict: Verdict, weight: Weight }

pub type Host { required: List<Check> }

pub fn Host.new(take required: List<Check>) -> Host { Host { required } }

pub fn Host.check_names(self) -> List<Name> { @required.map(each => copy each.name) }

// Takes in one scan of the result files, which ended at `now`.
pub fn Host.record(edit self, readings: Map<Text, Reading>, now: Now) {
  for edit each in @required { each.record(readings.get(each.name) else :missing, now) }
}

pub fn Host.assess(self, now: MonotonicTime) -> Assessment {
  if @required.all(each => each.problem(now) is none) {
    Assessment { verdict: :ready, weight: 100 }
  } else {
    Assessment { verdict: :down, weight: 0 }
  }
}
