// The rows of the debrief, which goes through her own search, during a case or after it.
import ./investigation { Investigation }
import ./marks { Mark, Marks }
import ./replay { Step }

// A row with no `step` is for a call of her accusation's proof that she hadn't opened.
pub data Row {
  at: Size,
  step: Step? = none,
  has_hint: Bool = false,
  mistaken_mark: Mark? = none,
  present_mark: Mark? = none,  // only until she accuses
}

pub fn rows(work: Investigation, marks: Marks) -> List<Row> {
  opened = work.steps().map(step => {
    at = step.opened.at
    Row {
      at,
      step,
      has_hint: work.hints.has(at),
      mistaken_mark: mistaken_mark(work, marks, at),
      present_mark: if work.outcome is none { marks.get(at) } else { none },
    }
  })

  outcome = work.outcome else return opened
  if outcome.verdict is not :guilty { return opened }
  opened + work.closed_proof(outcome.accused).map(at => Row { at })
}

// Saying whether a mark is mistaken would give away a result that she has no hint for.
fn mistaken_mark(work: Investigation, marks: Marks, at: Size) -> Mark? {
  mark = try marks.get(at)
  sight = work.look(at) else panic("only an open call can be marked")
  right = try sight.right_result
  if (mark is :right) == (right == sight.result) { none } else { mark }
}
