// The rows of the debrief, which goes through her own search, during a case or after it.
import ./investigation { Investigation }
import ./marks { Mark, Marks }
import ./replay { Split }

pub data Row { at: Size, kind: Kind }

pub type Kind =
  // She opened a call that had been set aside.
  | spare(Notes)
  // She opened a suspect. The row's counts and its details both come from the split.
  | split(Notes, Split)
  // She opened a call that may have been a suspect, depending on an earlier opening with no hint.
  // The row has a count to start with only if the last one that isn't spare was an even split.
  | unsure(Notes, count_before: Int?)
  // She never opened this call, which is in the proof of her right accusation.
  | not_opened

// What she did at a call that she opened.
pub data Notes {
  has_hint: Bool,
  mistaken_mark: Mark?,
  present_mark: Mark?,  // only until she accuses
}

// Returns none if she never opened the call.
pub fn Row.notes(self) -> Notes? {
  match @kind {
    :spare(notes) | :split(notes, _) | :unsure(notes, _) => notes
    :not_opened => none
  }
}

pub fn Row.has_mistaken_mark(self) -> Bool { @notes()?.mistaken_mark is not none }

pub fn rows(work: Investigation, marks: Marks) -> List<Row> {
  var opened = List<Row>(), last_count: Int? = none
  for step in take work.steps() {
    notes = notes_on(work, marks, step.at)
    kind: Kind = match take step.effect {
      :spare(_) => :spare(notes)
      :split(split) => {
        last_count = split.count_after()
        :split(notes, split)
      }
      :unsure => :unsure(notes, count_before: last_count.take())
    }

    opened.push(Row { at: step.at, kind })
  }

  outcome = work.outcome else return opened
  if outcome.verdict is not :guilty { return opened }
  opened + work.closed_proof(outcome.accused).map(at => Row { at, kind: :not_opened })
}

fn notes_on(work: Investigation, marks: Marks, at: Size) -> Notes {
  Notes {
    has_hint: work.hints.has(at),
    mistaken_mark: mistaken_mark(work, marks, at),
    present_mark: if work.outcome is none { marks.get(at) } else { none },
  }
}

// Saying whether a mark is mistaken would give away a result that she has no hint for.
fn mistaken_mark(work: Investigation, marks: Marks, at: Size) -> Mark? {
  mark = try marks.get(at)
  match (mark, work.sight(at).correctness()) {
    (:right, :wrong(_)) | (:wrong, :right) => mark
    else => none
  }
}
