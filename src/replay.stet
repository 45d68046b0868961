// Replays the student's openings. The suspects go by the truth, as halving's do, and not by her
// marks.
import ./halving { Findings }
import ./tree { Call, Tree, root }
import ./verdict

// A call, and the number of suspects at or under it.
pub data Split { at: Size, suspects: Int }

// One opening, with the suspects before and after it.
pub data Step {
  opened: Split,
  before: List<Size>,
  after: List<Size>,
  better: Split?,  // what halving would have opened, if hers was a suspect and less even
}

// A spare opening is of a call that was no longer a suspect.
pub fn Step.is_spare(self) -> Bool { @opened.suspects == 0 }

// A step leaves a guilty call among the suspects, and their number doesn't rise.
spec fn is_sound_step(calls: [Call], step: Step) -> Bool {
  step.after.size <= step.before.size and any at in step.after { verdict.is_guilty(calls, at) }
}

// Nor can it rise between steps, since each starts with the suspects that the last one left.
pub spec fn is_sound(calls: [Call], taken: [Step]) -> Bool {
  every place, step in taken {
    is_sound_step(calls, step) and (place == 0 or step.before == taken[place - 1].after)
  }
}

pub fn steps(calls: Tree, openings: [Size]) -> List<Step> {
  require calls[root].is_wrong()
  claim result.map(step => step.opened.at) == openings
  claim is_sound(calls, result)

  var findings = Findings {}, taken = List<Step>()
  for at in openings {
    // The findings come from the calls, and not from her marks, so they're always true.
    invariant halving.are_true(calls, findings)
    invariant if taken.last() is some(last) {
      last.after == suspects(halving.suspect_counts(calls.map(call => call.parent), findings))
    }

    taken.push(take_step(calls, edit findings, at))
  }

  taken
}

fn take_step(calls: Tree, edit findings: Findings, at: Size) -> Step {
  proved require halving.are_true(calls, findings)
  claim halving.are_true(calls, findings) and result.opened.at == at
  claim result.before
    == suspects(halving.suspect_counts(calls.map(call => call.parent), old findings))
  claim result.after == suspects(halving.suspect_counts(calls.map(call => call.parent), findings))
  claim is_sound_step(calls, result)

  parents = calls.map(call => call.parent)
  counts = halving.suspect_counts(parents, findings)
  (opened, before) = (Split { at, suspects: counts[at] }, suspects(counts))
  proof halving.some_suspect_is_guilty(calls, findings, counts)
  if opened.suspects == 0 { return Step { opened, before, after: before, better: none } }

  better = better_split(parents, findings, counts, at)
  findings.add(at, calls[at].is_wrong())
  left = halving.suspect_counts(parents, findings)
  proof halving.some_suspect_is_guilty(calls, findings, left)
  proof halving.suspects_never_rise(calls, old findings, findings, counts, left, calls.size)
  Step { opened, before, after: suspects(left), better }
}

fn suspects(counts: [Int]) -> List<Size> {
  claim every at: Size { result.has(at) == (at < counts.size and counts[at] > 0) }
  claim result.size == counts.count(count => count > 0)

  List.filled_by(counts.size, at => Size(at)).filter(at => counts[at] > 0)
}

fn better_split(parents: [Size?], findings: Findings, counts: [Int], hers: Size) -> Split? {
  best = try halving.best_split(parents, findings)
  total = counts[findings.wrong]
  if halving.imbalance(total, counts[hers]) <= halving.imbalance(total, counts[best]) {
    return none
  }

  Split { at: best, suspects: counts[best] }
}
