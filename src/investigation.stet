// One student's work on one case. The case is private, so the screen can learn a call's inputs and
// result only through `look`.
import ./cases { Case }
import ./routines { Request, Routine }
import ./tree { root }

// `openings` lists the calls that she has opened, in order.
pub type Investigation { case: Case, pub readonly openings: List<Size> = [] }
  // No call is counted twice. The checkout starts open, and isn't counted at all.
  claim every at in @openings { at != root and @openings.count(other => other == at) == 1 }

// What she can see of an open call.
pub data Sight { request: Request, result: Int, right_result: Int? }

pub fn Investigation.new(take case: Case) -> Investigation {
  claim result.openings.is_empty()

  Investigation { case }
}

// The tree's shape and its names are free to see.
pub fn Investigation.call_count(self) -> Size { @case.calls.size }

pub fn Investigation.routine(self, at: Size) -> Routine { @case.calls[at].request.routine() }

pub fn Investigation.parent(self, at: Size) -> Size? { @case.calls[at].parent }

pub fn Investigation.calls_made_by(self, at: Size) -> List<Size> {
  tree.positions(@case.calls, call => call.parent == at)
}

pub fn Investigation.look(self, at: Size) -> Sight? {
  claim (result is not none) == (at == root or @openings.has(at))
  claim if result is some(sight) {
    sight.request == @case.calls[at].request and sight.result == @case.calls[at].result
  }

  if not @is_open(at) { return none }
  call = @case.calls[at]
  right_result = if at == root { call.right_result } else { none }
  Sight { request: call.request, result: call.result, right_result }
}

fn Investigation.is_open(self, at: Size) -> Bool { at == root or @openings.has(at) }

pub fn Investigation.open(edit self, at: Size) {
  require at < @call_count()
  claim @openings == if (old self).look(at) is none { old @openings + [at] } else { old @openings }

  if not @is_open(at) { @openings.push(at) }
}
