// Writes the reply to a probe: a status line, and then a line for each reason that fits.
//
// A sender's address can be forged, so a long reply to a short probe could be used to flood someone
// else. That's why reasons have to fit in the probe's own size.
import ./host { Assessment }
import ./probe { Probe }
import ./reason { Line }

pub fn status_line(assessment: Assessment, request: Probe, omitted: Size) -> Text {
  // Each number stands after its own label, in decimal.
  claim result
    == assessment.verdict.name
      + " weight="
      + decimal(assessment.weight)
      + " omitted="
      + decimal(omitted)
      + if request.id is some(given) { " id=" + given + "\n" } else { "\n" }

  claim result.size <= 52 + (request.id?.size else 0)

  id = if request.id is some(given) { " id={given}" } else { "" }
  "{assessment.verdict.name} weight={assessment.weight} omitted={omitted}{id}\n"
}

// The size of a reply that has the first `shown` lines.
spec fn size_with(assessment: Assessment, request: Probe, lines: [Line], shown: Int) -> Int {
  status_line(assessment, request, lines.size - shown).size + lines[..shown].sum(line => line.size)
}

fn count_that_fit(assessment: Assessment, request: Probe, lines: [Line]) -> Size {
  claim result <= lines.size
  claim result == 0 or size_with(assessment, request, lines, result) <= request.size

  // No greater number would fit, though the status line gets shorter as fewer are left out.
  claim every more in result + 1..=lines.size {
    size_with(assessment, request, lines, more) > request.size
  }

  var used = 0
  for shown, line in lines {
    invariant used == lines[..shown].sum(each => each.size)

    // The status line can get shorter as fewer are left out, so it's measured each time.
    used += line.size
    if status_line(assessment, request, lines.size - shown - 1).size + used > request.size {
      prove every more in shown + 1..=lines.size {
        size_with(assessment, request, lines, more) > request.size
      } by {
        more_is_never_shorter(assessment, request, lines, shown + 1, more)
      }

      return shown
    }
  }

  lines.size
}

// `lines` are the reasons, most serious first.
pub fn write(assessment: Assessment, request: Probe, lines: [Line]) -> Text {
  spec fitting = count_that_fit(assessment, request, lines)
  claim result == status_line(assessment, request, lines.size - fitting) + lines[..fitting].join("")
  claim result.size <= request.size or result == status_line(assessment, request, lines.size)

  shown = count_that_fit(assessment, request, lines)
  status_line(assessment, request, lines.size - shown) + lines[..shown].join("")
}

proof fn more_is_never_shorter(
  assessment: Assessment,
  request: Probe,
  lines: [Line],
  fewer: Int,
  more: Int,
) {
  require 0 <= fewer <= more <= lines.size
  claim size_with(assessment, request, lines, fewer) <= size_with(assessment, request, lines, more)
  decreases more

  if fewer < more {
    more_is_never_shorter(assessment, request, lines, fewer, more - 1)
    one_more_digit_at_most(lines.size - more)
  }
}

proof fn one_more_digit_at_most(n: Int) {
  require n >= 0
  claim decimal(n + 1).size <= decimal(n).size + 1
}
