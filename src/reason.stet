// Why a host isn't at its best, how serious that is, and how it's worded.
import ./check { Name, Problem }

// The percentage of the weight that an optional check takes off while it isn't passing.
pub type Penalty = Int where 0 <= it <= 100

pub type Reason =
  | critical(name: Name, problem: Problem)  // a required check that's keeping the host down
  | waiting(left: Duration)
  | ramping(left: Duration)
  | optional(name: Name, problem: Problem, penalty: Penalty)
  | tolerated(name: Name, problem: Problem)  // a required check that others, or its grace, cover
  | config_rejected                          // by the latest reload

// The order in README.md's table of reasons.
pub spec fn Reason.is_more_serious(self, other: Reason) -> Bool {
  match self {
    :critical(_, _) => other is not :critical(_, _)
    :waiting(_) | :ramping(_) => other is :optional(_, _, _) | :tolerated(_, _) | :config_rejected
    :optional(_, _, penalty) => other is :tolerated(_, _) | :config_rejected
      or (other is :optional(_, _, smaller) and smaller < penalty)
    :tolerated(_, _) => other is :config_rejected
    :config_rejected => false
  }
}

pub proof fn rank_follows_seriousness(a: Reason, b: Reason) {
  claim (a.rank() < b.rank()) == a.is_more_serious(b)
}

// The most serious has the lowest rank.
pub fn Reason.rank(self) -> Int {
  match self {
    :critical(_, _) => 0
    :waiting(_) | :ramping(_) => 1
    :optional(_, _, penalty) => 102 - penalty
    :tolerated(_, _) => 103
    :config_rejected => 104
  }
}

// A prober counts reasons by their lines, so nothing in a result file may add one.
pub type Line = Text where it.bytes.find('\n') == it.size - 1

// The lines in README.md's table of reasons.
pub spec fn Reason.wording(self) -> [u8] {
  match self {
    :critical(name, problem) => "critical " + name + " " + problem_wording(problem) + "\n"
    :waiting(left) => "recovery host waiting " + seconds_wording(left) + " left\n"
    :ramping(left) => "recovery host ramping " + seconds_wording(left) + " left\n"
    :optional(name, problem, _) => "optional " + name + " " + problem_wording(problem) + "\n"
    :tolerated(name, problem) => "tolerated " + name + " " + problem_wording(problem) + "\n"
    :config_rejected => "config host rejected\n"
  }
}

spec fn problem_wording(problem: Problem) -> [u8] {
  match problem {
    :failed(message) => if message.size == 0 { "failed" } else { "failed " + message }
    :stale(age) => "stale " + seconds_wording(age) + " old"
    :future => "future"
    :malformed => "malformed"
    :empty => "empty"
    :missing => "missing"
    :unreadable(cause) => "unreadable " + cause
  }
}

spec fn seconds_wording(length: Duration) -> [u8] {
  signed_decimal((length.micros() + 999_999).floor_div(1_000_000)) + "s"
}

pub fn lines(reasons: [Reason]) -> List<Line> {
  claim result.size == reasons.size
  claim every at, each in reasons { result[at] == each.wording() }

  reasons.map(each => each.line())
}

pub fn Reason.line(self) -> Line {
  claim result == @wording()

  match self {
    :critical(name, problem) => "critical {name} {describe(problem)}\n"
    :waiting(left) => "recovery host waiting {whole_seconds(left)}s left\n"
    :ramping(left) => "recovery host ramping {whole_seconds(left)}s left\n"
    :optional(name, problem, _) => "optional {name} {describe(problem)}\n"
    :tolerated(name, problem) => "tolerated {name} {describe(problem)}\n"
    :config_rejected => "config host rejected\n"
  }
}

fn describe(problem: Problem) -> Text {
  claim result == problem_wording(problem)

  match problem {
    :failed(message) => if message.is_empty() { "failed" } else { "failed {message}" }
    :stale(age) => "stale {whole_seconds(age)}s old"
    :future => "future"
    :malformed => "malformed"
    :empty => "empty"
    :missing => "missing"
    :unreadable(cause) => "unreadable {cause}"
  }
}

// Rounds up, so that a wait never has 0s left, and a stale result never looks young enough.
fn whole_seconds(length: Duration) -> Int { length.micros().ceil_div(1_000_000) }
