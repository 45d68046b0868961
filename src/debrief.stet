// The rows of the debrief, which goes through her own search once she has accused.
import ./investigation { Investigation }
import ./replay { Step }

// A row with no `step` is for a call of her accusation's proof that she hadn't opened.
pub data Row { at: Size, step: Step? = none }

pub fn rows(work: Investigation) -> List<Row> {
  outcome = work.outcome else panic("the debrief follows an accusation")
  opened = outcome.steps.map(step => Row { at: step.opened.at, step })
  if outcome.verdict is not :guilty { return opened }
  opened + work.closed_proof(outcome.accused).map(at => Row { at })
}
