// The operator's config file, and the host that it describes.
import cores
import json { Json }
import settings
import time
import ./check { Check, Name }
import ./host { Host }
import ./reason { Penalty }
import ./recovery { Pace }
import ./rule { Rule }

type Span { duration: Duration } where duration >= 0s

Span is Shown, FromText {
  misfit = "must be a length of time, such as \"0s\", \"30s\" or \"5m\""

  fn text(self) -> Text { time.format_duration(@duration) }

  fn read(text: Str) -> Span? {
    duration = try time.parse_duration(text)
    if duration >= 0s { Span { duration } } else { none }
  }
}

type MaxAge = Span where it.duration > 0s, "must be more than 0s"

data Required is Json { name: Name, max_age: MaxAge, grace: Span = Span { duration: 0s } }
data Optional is Json { name: Name, max_age: MaxAge, penalty: Penalty }

data Config is Json {
  required: List<Required>,
  optional: List<Optional> = [],
  rule: Text?,  // Without one, every required check has to pass.
  hold: Span = Span { duration: 30s },
  ramp: Span = Span { duration: 60s },
}

pub fn load(path: Path) -> Host { decode(path).host() }

// Like `load`, but other tasks go on while the file hangs or a long rule is parsed. Returns none if
// it's canceled.
pub fn load_without_blocking(path: Path) -> Host? {
  decoded = cores.without_blocking(() => decode(path)) catch cores.Interrupted(_) { return none }
  cores.compute(() => decoded.host())
}

fn decode(path: Path) -> Config { settings.json_file<Config>(path) }

fn invalid(reason: LogLine) -> settings.Invalid { settings.invalid("--config", reason) }

fn Config.host(self) -> Host {
  // The host has just the checks, the limits and the times that the config gives.
  claim if succeeds {
    result.required
        == @required.map(each => Check(each.name, each.max_age.duration, each.grace.duration))
      and result.optional.size == @optional.size
      and result.pace.hold == @hold.duration
      and result.pace.ramp == @ramp.duration
  }

  claim if succeeds {
    every at, each in @optional {
      result.optional[at].check == Check(each.name, each.max_age.duration)
        and result.optional[at].penalty == each.penalty
    }
  }

  claim if succeeds and @rule is none { result.rule == rule.all_of(@required.size) }

  // An optional check's file is never a required one's, so what it writes can't take the host out.
  claim if succeeds {
    every needed in result.required {
      every extra in result.optional { extra.check.name != needed.name }
    }
  }

  if @required.is_empty() { fail invalid("at least one check has to be required") }
  @refuse_repeated_names()
  Host(
    @required.map(each => Check(each.name, each.max_age.duration, each.grace.duration)),
    @optional.map(each => host.Optional {
      check: Check(each.name, each.max_age.duration),
      penalty: each.penalty,
    }),
    @parse_rule(),
    Pace { hold: @hold.duration, ramp: @ramp.duration },
  )
}

fn Config.refuse_repeated_names(self) {
  claim if succeeds {
    every needed in @required {
      every extra in @optional { extra.name != needed.name }
    }
  }

  all_names = @required.map(each => copy each.name) + @optional.map(each => copy each.name)
  var names = Set<Text>()
  for at, name in all_names {
    invariant every i in 0..at { names.has(all_names[i]) }
    invariant every j in 0..at {
      every i in 0..j { all_names[i] != all_names[j] }
    }

    if not names.add(name) { fail invalid("two checks are named {name}") }
  }
}

fn Config.parse_rule(self) -> Rule {
  text = @rule else return rule.all_of(@required.size)
  names = @required.map(each => copy each.name)
  parsed = rule.parse(text, names) catch e { fail invalid("in the rule, {e}") }
  for at, name in names {
    if not parsed.mentions(at) {
      fail invalid("the rule leaves out the required check {name}")
    }
  }

  parsed
}
