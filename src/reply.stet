// Writes the reply to a probe.
import ./host { Assessment }
import ./probe { Probe }

pub fn write(assessment: Assessment, request: Probe) -> Text {
  id = if request.id is some(given) { " id={given}" } else { "" }
  "{assessment.verdict.name} weight={assessment.weight}{id}\n"
}
