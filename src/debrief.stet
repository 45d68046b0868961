// The rows of the debrief, which goes through her own search, during a case or after it.
import ./investigation { Investigation }
import ./marks { Mark, Marks }
import ./replay { Step }

// A row with no `step` is for a call of her accusation's proof that she hadn't opened.
pub data Row {
  at: Size,
  step: Step? = none,
  count_before: Int? = none,  // the number of suspects, if she can be told it
  count_after: Int? = none,
  has_hint: Bool = false,
  mistaken_mark: Mark? = none,
  present_mark: Mark? = none,  // only until she accuses
}

pub fn rows(work: Investigation, marks: Marks) -> List<Row> {
  var opened = List<Row>(), count: Int? = work.call_count()
  for step in work.steps() {
    (at, count_before) = (step.opened.at, count)
    if not step.is_spare() { count = count_after(step) }
    opened.push(Row {
      at,
      step,
      count_before,
      count_after: count,
      has_hint: work.hints.has(at),
      mistaken_mark: mistaken_mark(work, marks, at),
      present_mark: if work.outcome is none { marks.get(at) } else { none },
    })
  }

  outcome = work.outcome else return opened
  if outcome.verdict is not :guilty { return opened }
  opened + work.closed_proof(outcome.accused).map(at => Row { at })
}

fn count_after(step: Step) -> Int? {
  if step.after is some(after) { return after.size }

  // An even split leaves as many suspects whether the call is right or wrong.
  half = step.opened.suspects
  if step.before?.size == 2 * half { half } else { none }
}

// Saying whether a mark is mistaken would give away a result that she has no hint for.
fn mistaken_mark(work: Investigation, marks: Marks, at: Size) -> Mark? {
  mark = try marks.get(at)
  match (mark, work.sight(at).correctness()) {
    (:right, :wrong(_)) | (:wrong, :right) => mark
    else => none
  }
}
