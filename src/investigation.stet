// One student's work on one case. The case is private, and `look` is how the screen reads a call's
// inputs and result.
import ./cases { Case }
import ./faults { Fault }
import ./halving { Solution }
import ./replay { Step }
import ./routines { Request, Routine }
import ./suspects { Findings }
import ./tree { Call, root }
import ./verdict { Verdict }

// `openings` lists the calls that she has opened, in order, and `hints` those whose right results
// she has asked for. There's no `outcome` until she accuses.
pub type Investigation {
  case: Case,
  pub readonly openings: List<Size> = [],
  pub readonly hints: List<Size> = [],
  pub readonly outcome: Outcome? = none,
}
  // No call is counted twice. The checkout starts open, and isn't counted at all.
  claim every at in @openings { at != root and @openings.count(other => other == at) == 1 }
  claim if @outcome is some(reached) {
    (reached.verdict is :guilty) == verdict.is_guilty(@case.calls, reached.accused)
      and verdict.is_guilty(@case.calls, reached.halving.accused)
  }
  // The verdict names this case's fault, and points out all the guilty calls and no others.
  claim if @outcome is some(reached) {
    reached.fault == @case.fault and every at: Size {
      reached.guilty_calls.has(at) == verdict.is_guilty(@case.calls, at)
    }
  }
  // She beats halving or ties with it only if she was right, and had opened all of the proof.
  claim if @outcome is some(reached) {
    (reached.standing is :missed) == not verdict.is_guilty(@case.calls, reached.accused)
      and (reached.standing is :won | :tied | :lost)
        == has_proved(@case.calls, @openings, reached.accused)
  }
  claim if @outcome is some(reached) {
    match reached.standing {
      :won => @openings.size < reached.halving.openings.size
      :tied => @openings.size == reached.halving.openings.size
      :lost => @openings.size > reached.halving.openings.size
      :missed | :unproved => true
    }
  }
  // The case never changes, and an opening or a hint is never taken off her count.
  claim every method {
    @case == old @case and @openings.starts_with(old @openings) and @hints.starts_with(old @hints)
  }
  // The accusation is final, and so is her count.
  claim every method {
    if old @outcome is not none { self == old self }
  }

spec fn has_proved(calls: [Call], openings: [Size], accused: Size) -> Bool {
  verdict.is_guilty(calls, accused) and every at, call in calls {
    if at == accused or call.parent == accused { at == root or openings.has(at) }
  }
}

pub data Outcome {
  accused: Size,
  verdict: Verdict,
  fault: Fault,
  guilty_calls: List<Size>,
  halving: Solution,
  standing: Standing,
}

// How she did against halving. The counts are compared only if she proved her accusation.
pub type Standing = missed | unproved | won | tied | lost

table standing(is_right: Bool, is_proof_open: Bool, difference: Int) -> Standing {
  false | _     | _  => :missed
  true  | false | _  => :unproved
  true  | true  | -1 => :won
  true  | true  | 0  => :tied
  true  | true  | _  => :lost
}

// What she can see of an open call.
pub data Sight { request: Request, result: Int, right_result: Int? }

// Whether a result is right, as far as she has been told.
pub type Correctness = unknown | right | wrong(should_be: Int)

pub fn Sight.correctness(self) -> Correctness {
  due = @right_result else return :unknown
  if due == @result { :right } else { :wrong(due) }
}

pub fn Investigation.new(take case: Case) -> Investigation {
  claim result.case == case and result.outcome is none
  claim result.openings.is_empty() and result.hints.is_empty()

  Investigation { case }
}

// These two are for claims, so the screen can't call them.
pub spec fn Investigation.is_wrong(self, at: Int) -> Bool { verdict.is_wrong(@case.calls, at) }

pub spec fn Investigation.is_guilty(self, at: Int) -> Bool { verdict.is_guilty(@case.calls, at) }

// The tree's shape and its names are free to see.
pub fn Investigation.call_count(self) -> Size { @case.calls.size }

pub fn Investigation.routine(self, at: Size) -> Routine { @case.calls[at].request.routine() }

pub fn Investigation.parent(self, at: Size) -> Size? { @case.calls[at].parent }

pub fn Investigation.parents(self) -> List<Size?> { @case.calls.map(call => call.parent) }

pub fn Investigation.calls_made_by(self, at: Size) -> List<Size> {
  tree.positions(@case.calls, call => call.parent == at)
}

// Every call of one function, in the tree's order, and the place among them of the one in question.
pub data Uses { calls: List<Size>, place: Size }

// Returns the number that the screen gives this use. A function's only use has none.
pub fn Uses.number(self) -> Int? {
  if @calls.size == 1 { none } else { @place + 1 }
}

pub fn Investigation.uses(self, at: Size) -> Uses {
  routine = @routine(at)
  calls = tree.positions(@case.calls, call => call.request.routine() == routine)
  place = calls.find(at) else panic("a call is a use of its own function")
  Uses { calls, place }
}

pub fn Investigation.calls_named(self, part_of_name: Str) -> List<Size> {
  tree.positions(@case.calls, call => call.request.routine().name.contains(part_of_name))
}

pub fn Investigation.suspect_counts(self, findings: Findings) -> List<Int> {
  claim if suspects.are_true(@case.calls, findings) {
    any at in 0..result.size { result[at] > 0 and @is_guilty(at) }
  }

  counts = suspects.suspect_counts(@parents(), findings)
  proof if suspects.are_true(@case.calls, findings) {
    suspects.some_suspect_is_guilty(@case.calls, findings, counts)
  }

  counts
}

pub fn Investigation.look(self, at: Size) -> Sight? {
  claim (result is not none) == (at == root or @openings.has(at) or @outcome is not none)
  claim if result is some(sight) {
    sight.request == @case.calls[at].request and sight.result == @case.calls[at].result
  }

  claim if result is some(sight) {
    if at == root or @hints.has(at) or @outcome is not none {
      sight.right_result == @case.calls[at].right_result
    } else {
      sight.right_result is none
    }
  }

  if not @is_open(at) { return none }
  call = @case.calls[at]
  right_result = if @is_answered(at) { call.right_result } else { none }
  Sight { request: call.request, result: call.result, right_result }
}

// Looks at a call that has to be open, such as the checkout, or any call after the accusation.
pub fn Investigation.sight(self, at: Size) -> Sight { @look(at) else panic("the call is open") }

// The accusation opens every call, for free.
fn Investigation.is_open(self, at: Size) -> Bool {
  at == root or @openings.has(at) or @outcome is not none
}

fn Investigation.is_answered(self, at: Size) -> Bool {
  at == root or @hints.has(at) or @outcome is not none
}

// A call's proof is that call and each call that it made. Returns those that she hasn't opened
// herself, in the tree's order, so the accusation doesn't change the answer.
pub fn Investigation.closed_proof(self, at: Size) -> List<Size> {
  require at < @call_count()
  claim every other: Size {
    result.has(other)
      == (root < other < @case.calls.size
        and (other == at or @case.calls[other].parent == at)
        and not @openings.has(other))
  }

  ([at] + @calls_made_by(at)).filter(call => call != root and not @openings.has(call))
}

// Replays her openings, by just the right results that she has been shown.
pub fn Investigation.steps(self) -> List<Step> {
  // The debrief's steps are her openings. Each leaves a guilty suspect, and no more than it found.
  claim result.map(step => step.at) == @openings and replay.is_sound(@case.calls, result)

  // Nothing is held back once she has accused, or if she took a hint for each.
  claim if @outcome is not none or @openings.all(at => @hints.has(at)) {
    result.all(step => step.after() is not none)
  }

  replay.steps(@case.calls, @openings, answered: @openings.filter(at => @is_answered(at)))
}

// Reveals the right result of a call that's open.
pub fn Investigation.take_hint(edit self, at: Size) {
  require at < @call_count()
  claim @openings == old @openings and @outcome == old @outcome
  claim @hints
    == if (old self).look(at) is some(sight) and sight.right_result is none {
      old @hints + [at]
    } else {
      old @hints
    }

  if @is_open(at) and not @is_answered(at) { @hints.push(at) }
}

pub fn Investigation.open(edit self, at: Size) {
  require at < @call_count()
  claim @openings == if (old self).look(at) is none { old @openings + [at] } else { old @openings }
  claim @hints == old @hints and @outcome == old @outcome

  if not @is_open(at) { @openings.push(at) }
}

pub fn Investigation.accuse(edit self, at: Size) {
  require at < @call_count() and @outcome is none
  claim @outcome is some(reached)
    and reached.accused == at
    and reached.verdict == verdict.judge(@case.calls, at)
    and reached.halving == halving.solve(@case.calls)
  claim @openings == old @openings and @hints == old @hints

  // Opening just what halving opened, in any order, and accusing its call, ties.
  claim if @outcome is some(reached) and at == reached.halving.accused {
    if is_permutation(@openings, reached.halving.openings.map(opening => opening.at)) {
      reached.standing is :tied
    }
  }

  (judgment, solution) = (verdict.judge(@case.calls, at), halving.solve(@case.calls))
  difference = (@openings.size - solution.openings.size).sign()
  @outcome = Outcome {
    accused: at,
    verdict: judgment,
    fault: @case.fault,
    guilty_calls: verdict.guilty_calls(@case.calls),
    halving: solution,
    standing: standing(judgment is :guilty, @closed_proof(at).is_empty(), difference),
  }
}
