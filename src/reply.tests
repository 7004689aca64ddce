const down = Assessment { verdict: :down, weight: 0 }

fn reply_within(size: Size, lines: [Line]) -> Text { write(down, Probe { id: none, size }, lines) }

expect write(Assessment { verdict: :degraded, weight: 70 }, Probe { id: "a7", size: 99 }, ["x\n"])
  == "degraded weight=70 omitted=0 id=a7\nx\n"

test "a reason that fits exactly is sent, and the status line always is" {
  lines: List<Line> = ["first\n", "second\n"]
  expect reply_within(37, lines) == "down weight=0 omitted=0\nfirst\nsecond\n"
  expect reply_within(each(30, 36), lines) == "down weight=0 omitted=1\nfirst\n"
  expect reply_within(each(5, 29), lines) == "down weight=0 omitted=2\n"
}

test "a less serious reason doesn't take the place of one that's too long" {
  expect reply_within(30, ["far too long\n", "x\n"]) == "down weight=0 omitted=2\n"
}

test "the room that a shorter count leaves is used" {
  expect reply_within(26, List.filled(10, Line("x\n"))) == "down weight=0 omitted=9\nx\n"
}

test "it's the longest reply that fits" (sizes: List<u8>, limit: u16) {
  lines = sizes.map(size => Line("{"x".repeat(size)}\n"))
  var longest = "down weight=0 omitted={lines.size}\n"
  for shown in 1..=lines.size {
    candidate = "down weight=0 omitted={lines.size - shown}\n{lines[..shown].join("")}"
    if candidate.size <= limit { longest = candidate }
  }

  expect reply_within(limit, lines) == longest
}
