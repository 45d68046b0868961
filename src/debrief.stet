// The rows of the debrief, which goes through her own search once she has accused.
import ./investigation { Investigation }
import ./marks { Mark, Marks }
import ./replay { Step }

// A row with no `step` is for a call of her accusation's proof that she hadn't opened.
pub data Row { at: Size, step: Step? = none, has_hint: Bool = false, mistaken_mark: Mark? = none }

pub fn rows(work: Investigation, marks: Marks) -> List<Row> {
  outcome = work.outcome else panic("the debrief follows an accusation")
  opened = work.steps().map(step => {
    at = step.opened.at
    Row { at, step, has_hint: work.hints.has(at), mistaken_mark: mistaken_mark(work, marks, at) }
  })

  if outcome.verdict is not :guilty { return opened }
  opened + work.closed_proof(outcome.accused).map(at => Row { at })
}

fn mistaken_mark(work: Investigation, marks: Marks, at: Size) -> Mark? {
  mark = try marks.get(at)
  sight = work.look(at) else panic("the accusation opens every call")
  if (mark is :right) == (sight.right_result == sight.result) { none } else { mark }
}
