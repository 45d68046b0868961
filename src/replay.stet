// Replays the student's openings. The suspects go by the truth, as halving's do, and not by her
// marks.
import ./halving { Findings }
import ./tree { Tree }

// A call, and the number of suspects at or under it.
pub data Split { at: Size, suspects: Int }

// One opening, with the suspects before and after it.
pub data Step {
  opened: Split,
  before: List<Size>,
  after: List<Size>,
  better: Split?,  // what halving would have opened, if hers was a suspect and less even
}

// A spare opening is of a call that was no longer a suspect.
pub fn Step.is_spare(self) -> Bool { @opened.suspects == 0 }

pub fn steps(calls: Tree, openings: [Size]) -> List<Step> {
  var findings = Findings {}, taken = List<Step>()
  for at in openings { taken.push(take_step(calls, edit findings, at)) }
  taken
}

fn take_step(calls: Tree, edit findings: Findings, at: Size) -> Step {
  parents = calls.map(call => call.parent)
  counts = halving.suspect_counts(parents, findings)
  (opened, before) = (Split { at, suspects: counts[at] }, suspects(counts))
  if opened.suspects == 0 { return Step { opened, before, after: before, better: none } }

  better = better_split(parents, findings, counts, at)
  findings.add(at, calls[at].is_wrong())
  Step { opened, before, after: suspects(halving.suspect_counts(parents, findings)), better }
}

fn suspects(counts: [Int]) -> List<Size> {
  List.filled_by(counts.size, at => Size(at)).filter(at => counts[at] > 0)
}

fn better_split(parents: [Size?], findings: Findings, counts: [Int], hers: Size) -> Split? {
  best = try halving.best_split(parents, findings)
  total = counts[findings.wrong]
  if halving.imbalance(total, counts[hers]) <= halving.imbalance(total, counts[best]) {
    return none
  }

  Split { at: best, suspects: counts[best] }
}
