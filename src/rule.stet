// Rules such as `all(app, 2 of (dns1, dns2, dns3))`, which say when the required checks are enough.
import scan { Scanner }
import ./check { Check, Name, name_bytes }

// A check is given by its position among the required ones. `all` and `any` are cases of at_least.
pub type Rule = check(Size) | at_least(needed: Int, parts: List<Rule>)

// It names only checks that exist, and each group asks for at least one part and no more than it
// has.
pub spec fn Rule.is_sound(self, check_count: Int) -> Bool {
  match self {
    :check(at) => at < check_count
    :at_least(needed, parts) =>
      1 <= needed <= parts.size and parts.all(part => part.is_sound(check_count))
  }
}

pub fn all_of(check_count: Size) -> Rule {
  claim if check_count > 0 { result.is_sound(check_count) }
  claim every checks: List<Check> {
    every now: MonotonicTime {
      if checks.size == check_count {
        result.is_met(checks, now) == checks.all(each => each.counts_as_passing(now))
      }
    }
  }

  :at_least(check_count, List.filled_by(check_count, at => Rule.check(at)))
}

// What a rule means, in terms of fresh passes and graces.
pub spec fn Rule.is_met(self, checks: [Check], now: MonotonicTime) -> Bool {
  match self {
    :check(at) => at < checks.size and checks[at].counts_as_passing(now)
    :at_least(needed, parts) => parts.count(part => part.is_met(checks, now)) >= needed
  }
}

pub fn Rule.holds(self, checks: [Check], now: MonotonicTime) -> Bool {
  claim result == @is_met(checks, now)

  match self {
    :check(at) => checks[at].problem(now) is none or checks[at].is_in_grace(now)
    :at_least(needed, parts) => parts.count(part => part.holds(checks, now)) >= needed
  }
}

// The check keeps the rule from being met. One in a group that has enough passes doesn't.
pub spec fn Rule.blames(self, position: Int, checks: [Check], now: MonotonicTime) -> Bool {
  not @is_met(checks, now) and match self {
    :check(at) => at == position
    :at_least(_, parts) => parts.any(part => part.blames(position, checks, now))
  }
}

// Adds the checks that the rule blames.
pub fn Rule.find_culprits(self, checks: [Check], now: MonotonicTime, edit culprits: Set<Size>) {
  claim every at: Size {
    culprits.has(at) == ((old culprits).has(at) or @blames(at, checks, now))
  }

  if @holds(checks, now) { return }
  match self {
    :check(at) => _ = culprits.add(at)
    :at_least(_, parts) => for part in parts { part.find_culprits(checks, now, edit culprits) }
  }
}

pub fn Rule.mentions(self, position: Size) -> Bool {
  match self {
    :check(at) => at == position
    :at_least(_, parts) => parts.any(part => part.mentions(position))
  }
}

// `names` are the required checks, in order.
pub fn parse(text: Str, names: [Name]) -> Rule fails scan.ParseError {
  claim if succeeds { result.is_sound(names.size) }

  var input = scan.new(text)
  rule = parse_rule(edit input, names) catch TooDeep(_) {
    fail input.error("the rule is nested too deeply")
  }

  input.expect_end()
  rule
}

fn parse_rule(edit input: Scanner, names: [Name]) -> Rule {
  max_depth 32
  claim if succeeds { result.is_sound(names.size) }

  _ = input.skip_to_token()
  start = input.offset()
  word = input.eat_word(name_bytes)
  if word.is_empty() { fail input.error("expected a check or a group") }

  number = word.to_int()
  if number is not none { input.expect_token("of") }
  if number is none and input.skip_to_token() != '(' {
    return :check(
      names.find_where(name => name == word)
        else fail input.error_at(start, "{word} isn't a required check")
    )
  }

  input.expect_token("(")
  var parts = List<Rule>()
  while parts.is_empty() or input.eat_token(",") {
    part = parse_rule(edit input, names)

    // Otherwise one pass would be enough for `2 of (a, a, b)`.
    if parts.has(part) { fail input.error("the group already has that part") }
    parts.push(part)
  }

  input.expect_token(")")
  needed = match word {
    "all" => parts.size
    "any" => 1
    else => number else fail input.error_at(start, "a group begins with all, any or N of")
  }

  if not 1 <= needed <= parts.size {
    fail input.error_at(start, "the number has to be from 1 to {parts.size}")
  }

  :at_least(needed, parts)
}

// Results only get older, so a rule that's met now was met at every moment since they were read.
// That's why a host's health needs looking at only when a scan replaces them.
pub proof fn met_earlier(rule: Rule, checks: [Check], earlier: MonotonicTime, now: MonotonicTime) {
  require earlier <= now
  claim if rule.is_met(checks, now) { rule.is_met(checks, earlier) }

  if rule is :at_least(_, parts) {
    prove every part in parts {
      if part.is_met(checks, now) { part.is_met(checks, earlier) }
    } by {
      met_earlier(part, checks, earlier, now)
    }
  }
}

// However a rule is written, a host can't meet it with nothing that counts as passing.
pub proof fn needs_a_pass(rule: Rule, checks: [Check], now: MonotonicTime) {
  require rule.is_sound(checks.size), every each in checks { not each.counts_as_passing(now) }
  claim not rule.is_met(checks, now)

  if rule is :at_least(_, parts) {
    prove every part in parts { not part.is_met(checks, now) } by {
      needs_a_pass(part, checks, now)
    }
  }
}

// An operator who mends the blamed checks, and breaks no others, gets the host back.
pub proof fn mending_the_blamed_is_enough(
  rule: Rule,
  checks: [Check],
  mended: [Check],
  now: MonotonicTime,
) {
  require rule.is_sound(checks.size), mended.size == checks.size
  require every at, each in checks {
    if each.counts_as_passing(now) or rule.blames(at, checks, now) {
      mended[at].counts_as_passing(now)
    }
  }

  claim rule.is_met(mended, now)

  if rule is :at_least(_, parts) {
    prove every part in parts {
      if part.is_met(checks, now) or not rule.is_met(checks, now) { part.is_met(mended, now) }
    } by {
      mending_the_blamed_is_enough(part, checks, mended, now)
    }
  }
}

// One who mends only the others doesn't.
pub proof fn mending_the_others_is_no_use(
  rule: Rule,
  checks: [Check],
  mended: [Check],
  now: MonotonicTime,
) {
  require not rule.is_met(checks, now), mended.size == checks.size
  require every at, each in mended {
    if rule.blames(at, checks, now) { not each.counts_as_passing(now) }
  }

  claim not rule.is_met(mended, now)

  if rule is :at_least(_, parts) {
    prove every part in parts {
      if part.is_met(mended, now) { part.is_met(checks, now) }
    } by {
      if not part.is_met(checks, now) { mending_the_others_is_no_use(part, checks, mended, now) }
    }
  }
}

pub proof fn blames_no_check_that_counts(rule: Rule, at: Int, checks: [Check], now: MonotonicTime) {
  require 0 <= at < checks.size, checks[at].counts_as_passing(now)
  claim not rule.blames(at, checks, now)

  if rule is :at_least(_, parts) {
    prove every part in parts { not part.blames(at, checks, now) } by {
      blames_no_check_that_counts(part, at, checks, now)
    }
  }
}

pub proof fn unmet_rule_blames_a_check(rule: Rule, checks: [Check], now: MonotonicTime) {
  require rule.is_sound(checks.size), not rule.is_met(checks, now)
  claim any at in 0..checks.size {
    rule.blames(at, checks, now) and not checks[at].counts_as_passing(now)
  }

  if rule is :at_least(_, parts)
      and parts.first_where(part => not part.is_met(checks, now)) is some(unmet) {
    unmet_rule_blames_a_check(unmet, checks, now)
  }
}
