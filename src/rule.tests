import ./aging { Now }

const names: List<Name> = ["a", "b", "c", "all"]
const now = Now { steady: MonotonicTime.distant_past(), wall: Moment.epoch() }

// The checks a, b and c, and whether each passes.
fn checks_with(passes: [Bool]) -> List<Check> {
  List.filled_by(passes.size, at => {
    var made = Check(names[at], max_age: 1s)
    made.record(:written(if passes[at] { :passed } else { :failed("") }, now.wall), now)
    made
  })
}

fn refusal(text: Str) -> Text {
  _ = parse(text, names) catch e { return "{e.column}: {e.message}" }
  ""
}

test "each kind of rule holds for just the right results" {
  a = each(false, true)
  b = each(false, true)
  c = each(false, true)
  checks = checks_with([a, b, c])
  for (text, expected) in [
    ("b", b),
    ("all(a, b, c)", a and b and c),
    ("any(a, b, c)", a or b or c),
    ("2 of (a, b, c)", (a and b) or (a and c) or (b and c)),
    ("2 of (a, any(a), b)", a),
    ("all(a, any(b, c))", a and (b or c)),
    (" any( all(a,b), 2 of(b,c) ) ", b and (a or c)),
  ] {
    expect parse(text, names).holds(checks, now.steady) == expected
  }

  expect all_of(3).holds(checks, now.steady) == (a and b and c)
}

expect parse("any(all)", names) == :at_least(1, [:check(3)])

test "a mistake in a rule is refused, with its place" {
  expect refusal("") == "1: expected a check or a group"
  expect refusal("all()") == "5: expected a check or a group"
  expect refusal("all(a, x)") == "8: x isn't a required check"
  expect refusal("most(a, b)") == "1: a group begins with all, any or N of"
  expect refusal("2 of (a, a, b)") == "11: the group already has that part"
  expect refusal(each("0 of (a, b)", "3 of (a, b)", "-1 of (a, b)"))
    == "1: the number has to be from 1 to 2"
  expect refusal(each("all(a", "a b", "all(a))", "2 (a, b)", "2 of a")) != ""
  expect refusal("all(".repeat(1000)).contains("nested too deeply")
}

type Token = Int where 0 <= it < 10

test "no text makes the parser panic, and no rule that it accepts is a constant" (
  tokens: List<Token>,
) {
  words = ["a", "b", "c", "all(", "any(", "0 of (", "2 of (", ", ", ")", "é"]
  rule = parse(tokens.map(token => words[token]).join(""), names[..3]) catch _ { return }
  expect rule.holds(checks_with([true, true, true]), now.steady)
  expect not rule.holds(checks_with([false, false, false]), now.steady)
}

// The proofs start from the parsed rule, so this checks that it's the one that was written.
type Position = Int where 0 <= it < 4
type Edit = add_check(Position) | group(size: Position, needed: Position, is_numeric: Bool)

test "a nested rule is read back as it was written" (edits: List<Edit>, is_spaced: Bool) {
  comma = if is_spaced { " , " } else { "," }
  var written = List<(Rule, Text)>()
  for step in edits.first_items(30) {
    match step {
      :add_check(at) => written.push((:check(at), names[at]))
      :group(size, wanted, is_numeric) => if written.size > size {
        parts = written.split_off(written.size - size - 1)
        needed = min(wanted + 1, parts.size)
        word = if is_numeric or 1 < needed < parts.size {
          "{needed} of "
        } else if needed == 1 {
          "any"
        } else {
          "all"
        }

        rules = parts.map(part => copy part.0)
        text = "{word}({parts.map(part => copy part.1).join(comma)})"
        if rules.all(one => rules.count(other => other == one) == 1) {
          expect parse(text, names) == :at_least(needed, rules)
          written.push((:at_least(needed, rules), text))
        } else {
          expect refusal(text).contains("already has that part")
        }
      }
    }
  }
}
