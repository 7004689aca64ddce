// Why a host isn't at its best, how serious that is, and how it's worded.
import ./check { Name, Problem }

// The percentage of the weight that an optional check takes off while it isn't passing.
pub type Penalty = Int where 0 <= it <= 100

pub type Reason =
  | critical(name: Name, problem: Problem)  // a required check that's keeping the host down
  | waiting(left: Duration)
  | ramping(left: Duration)
  | optional(name: Name, problem: Problem, penalty: Penalty)
  | tolerated(name: Name, problem: Problem)  // a required check that others are covering for

// The order in README.md's table of reasons.
pub spec fn Reason.is_more_serious(self, other: Reason) -> Bool {
  match self {
    :critical(_, _) => other is not :critical(_, _)
    :waiting(_) | :ramping(_) => other is :optional(_, _, _) | :tolerated(_, _)
    :optional(_, _, penalty) =>
      other is :tolerated(_, _) or (other is :optional(_, _, smaller) and smaller < penalty)
    :tolerated(_, _) => false
  }
}

pub proof fn rank_follows_seriousness(a: Reason, b: Reason) {
  claim (a.rank() < b.rank()) == a.is_more_serious(b)
}

// The most serious has the lowest rank.
pub fn Reason.rank(self) -> Int {
  match self {
    :critical(_, _) => 0
    :waiting(_) | :ramping(_) => 1
    :optional(_, _, penalty) => 102 - penalty
    :tolerated(_, _) => 103
  }
}

// A prober counts reasons by their lines, so nothing in a result file may add one.
pub type Line = Text where it.bytes.find('\n') == it.size - 1

pub fn Reason.line(self) -> Line {
  match self {
    :critical(name, problem) => "critical {name} {describe(problem)}\n"
    :waiting(left) => "recovery host waiting {whole_seconds(left)}s left\n"
    :ramping(left) => "recovery host ramping {whole_seconds(left)}s left\n"
    :optional(name, problem, _) => "optional {name} {describe(problem)}\n"
    :tolerated(name, problem) => "tolerated {name} {describe(problem)}\n"
  }
}

fn describe(problem: Problem) -> Text {
  match problem {
    :failed(message) => if message.is_empty() { "failed" } else { "failed {message}" }
    :stale(age) => "stale {whole_seconds(age)}s old"
    :future => "future"
    :malformed => "malformed"
    :empty => "empty"
    :missing => "missing"
    :unreadable(cause) => "unreadable {cause}"
  }
}

// Rounds up, so that a wait never has 0s left, and a stale result never looks young enough.
fn whole_seconds(length: Duration) -> Int { length.micros().ceil_div(1_000_000) }
