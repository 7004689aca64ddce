// Eases a recovered host back into service: first no traffic, and then a share that climbs.

// A percentage of the host's full share of traffic.
pub type Weight = Int where 0 <= it <= 100

pub data Pace { hold: Duration, ramp: Duration } where hold >= 0s, ramp >= 0s

// A spell of health. It keeps the pace that it began with, even if the config changes.
pub data Recovery { since: MonotonicTime, pace: Pace }

pub type Stage = waiting(left: Duration) | ramping(share: Weight, left: Duration) | recovered

pub fn Stage.share(self) -> Weight {
  match self {
    :waiting(_) => 0
    :ramping(share, _) => share
    :recovered => 100
  }
}

// The ramp is a straight line from 1 to 100.
pub fn Pace.stage(self, healthy_for: Duration) -> Stage {
  spec past_hold = healthy_for.micros() - @hold.micros()
  claim (result.share() == 0) == (past_hold < 0)
  claim (result.share() == 100) == (past_hold >= @ramp.micros())
  claim if 0 <= past_hold < @ramp.micros() { result.share() == 1 + 99 * past_hold / @ramp.micros() }

  // Each stage has its own stretch of time, and says how much of that is left.
  claim match result {
    :waiting(left) => past_hold < 0 and left == @hold - healthy_for
    :ramping(_, left) =>
      past_hold >= 0 and left > 0s and left.micros() == @ramp.micros() - past_hold
    :recovered => past_hold >= @ramp.micros()
  }

  if healthy_for < @hold { return :waiting(@hold - healthy_for) }
  ramped_for = healthy_for - @hold
  if ramped_for >= @ramp { return :recovered }
  climbed = 99 * i128(ramped_for.micros()) / i128(@ramp.micros())
  :ramping(1 + Int(climbed), @ramp - ramped_for)
}

pub fn Recovery.stage(self, now: MonotonicTime) -> Stage { @pace.stage(now - @since) }

// Staying healthy for longer never costs a host any traffic.
pub proof fn share_never_falls(pace: Pace, shorter: Duration, longer: Duration) {
  require shorter <= longer
  claim pace.stage(shorter).share() <= pace.stage(longer).share()
}
