// Replays the student's openings. The suspects go by the truth, as halving's do, and not by her
// marks.
import ./halving
import ./suspects { Findings }
import ./tree { Call, Tree, root }
import ./verdict

// One opening, and what it did to the suspects. Those are unknown from the first suspect that she
// opened with no hint, until she takes that hint or accuses.
pub data Step { at: Size, effect: Effect }

pub type Effect =
  // The call had certainly been set aside. The suspects stay as they were, known or not.
  | spare(suspects: List<Size>?)
  // The suspects were known, and the call was one of them.
  | split(Split)
  // The suspects were unknown, and the call may have been one of them.
  | unsure

pub data Split {
  before: List<Size>,
  at_or_under: Int,      // how many of those were at or under the call
  better: BetterSplit?,  // what halving would have opened, if that's more even
  after: List<Size>?,    // none until she's told whether the call is right
}

pub data BetterSplit { at: Size, at_or_under: Int }

// These two return the suspects on each side of any step, if they're known.
pub fn Step.before(self) -> List<Size>? {
  match @effect {
    :spare(unchanged) => unchanged
    :split(split) => split.before
    :unsure => none
  }
}

pub fn Step.after(self) -> List<Size>? {
  match @effect {
    :spare(unchanged) => unchanged
    :split(split) => split.after
    :unsure => none
  }
}

// An even split leaves as many suspects whether the call is right or wrong, so it needs no hint.
pub fn Split.count_after(self) -> Int? {
  if @after is some(after) { return after.size }
  if @before.size == 2 * @at_or_under { @at_or_under } else { none }
}

// A step leaves a guilty call among the suspects, and their number doesn't rise.
spec fn is_sound_step(calls: [Call], step: Step) -> Bool {
  if step.after() is some(after) {
    step.before() is some(before)
      and after.size <= before.size
      and any at in after { verdict.is_guilty(calls, at) }
  }
}

// Nor can it rise between steps, since each starts with the suspects that the last one left.
pub spec fn is_sound(calls: [Call], taken: [Step]) -> Bool {
  every place, step in taken {
    is_sound_step(calls, step) and (place == 0 or step.before() == taken[place - 1].after())
  }
}

// `answered` lists the calls that she has been told are right or wrong. It follows any other
// suspect both ways, so it keeps the findings for each way that those could turn out.
pub fn steps(calls: Tree, openings: [Size], answered: [Size]) -> List<Step> {
  require calls[root].is_wrong()
  claim result.map(step => step.at) == openings
  claim is_sound(calls, result)
  claim if openings.all(at => answered.has(at)) { result.all(step => step.after() is not none) }

  var possible: List<Findings> = [Findings {}], taken = List<Step>()
  for place, at in openings {
    // The answers come from the calls, and not from her marks, so a lone way is always the true
    // one.
    invariant has_true_findings(calls, possible)
    invariant if openings[..place].all(other => answered.has(other)) { possible.size == 1 }
    invariant if taken.last() is some(last) {
      last.after() == known_suspects(calls.map(call => call.parent), possible)
    }

    is_wrong: Bool? = if answered.has(at) { calls[at].is_wrong() } else { none }
    taken.push(take_step(calls, edit possible, at, is_wrong))
  }

  taken
}

spec fn has_true_findings(calls: [Call], possible: [Findings]) -> Bool {
  possible.size > 1 or (possible.size == 1 and suspects.are_true(calls, possible[0]))
}

fn take_step(calls: Tree, edit possible: List<Findings>, at: Size, answer: Bool?) -> Step {
  proved require has_true_findings(calls, possible)
  proved require if answer is some(is_wrong) { is_wrong == verdict.is_wrong(calls, at) }
  claim has_true_findings(calls, possible) and result.at == at
  claim possible.size >= old possible.size
  claim if answer is not none { possible.size == old possible.size }
  claim result.before() == known_suspects(calls.map(call => call.parent), old possible)
  claim result.after() == known_suspects(calls.map(call => call.parent), possible)
  claim is_sound_step(calls, result)

  parents = calls.map(call => call.parent)
  before = known_suspects(parents, possible)
  proof if possible.size == 1 {
    suspects.some_suspect_is_guilty(
      calls,
      possible[0],
      suspects.suspect_counts(parents, possible[0]),
    )
  }

  // The two ways that a suspect can turn out share no suspects, so there's at most one of these.
  way = possible.find_where(findings => suspects.is_suspect(parents, findings, at))
    else return Step { at, effect: :spare(before) }

  counts = suspects.suspect_counts(parents, possible[way])
  better = better_split(parents, possible[way], counts, at)
  if answer is some(is_wrong) {
    possible[way].add(at, is_wrong)
  } else {
    var if_right = possible[way]
    if_right.add(at, is_wrong: false)
    possible[way].add(at, is_wrong: true)
    possible.push(if_right)
  }

  proof if possible.size == 1 {
    left = suspects.suspect_counts(parents, possible[0])
    suspects.some_suspect_is_guilty(calls, possible[0], left)
    suspects.suspects_never_rise(parents, (old possible)[0], possible[0], counts, left, calls.size)
  }

  known = before else return Step { at, effect: :unsure }
  after = known_suspects(parents, possible)
  Step { at, effect: :split(Split { before: known, at_or_under: counts[at], better, after }) }
}

fn known_suspects(parents: [Size?], possible: [Findings]) -> List<Size>? {
  [findings] = possible else return none
  suspects_in(suspects.suspect_counts(parents, findings))
}

fn suspects_in(counts: [Int]) -> List<Size> {
  claim every at: Size { result.has(at) == (at < counts.size and counts[at] > 0) }
  claim result.size == counts.count(count => count > 0)

  List.filled_by(counts.size, at => Size(at)).filter(at => counts[at] > 0)
}

fn better_split(parents: [Size?], findings: Findings, counts: [Int], hers: Size) -> BetterSplit? {
  best = try halving.best_split(parents, findings)
  total = counts[findings.wrong]
  if halving.imbalance(total, counts[hers]) <= halving.imbalance(total, counts[best]) {
    return none
  }

  BetterSplit { at: best, at_or_under: counts[best] }
}
