// Decides whether an accusation is right.
import ./tree { Call, Tree, root }

pub type Verdict =
  | guilty
  // It returned the right result.
  | innocent
  // It was wrong, but so was the call at this position, which it made.
  | misled(Size)

pub spec fn is_wrong(calls: [Call], at: Int) -> Bool {
  0 <= at < calls.size and calls[at].result != calls[at].right_result
}

// The spec's rule: the call returned a wrong result, although all the calls it made were right.
pub spec fn is_guilty(calls: [Call], at: Int) -> Bool {
  0 <= at < calls.size and calls[at].result != calls[at].right_result and every call in calls {
    if call.parent is some(parent) and parent == at { call.result == call.right_result }
  }
}

pub fn judge(calls: [Call], at: Size) -> Verdict {
  require at < calls.size
  claim (result is :guilty) == is_guilty(calls, at)

  // The student is never told that a wrong result was right, or that a right one was wrong.
  claim (result is :innocent) == (calls[at].result == calls[at].right_result)
  claim if result is :misled(made) {
    calls[made].parent == at and calls[made].result != calls[made].right_result
  }

  if not calls[at].is_wrong() { return :innocent }
  made = calls.find_where(call => call.parent == at and call.is_wrong()) else return :guilty
  :misled(made)
}

pub fn guilty_calls(calls: [Call]) -> List<Size> {
  claim every at: Size { result.has(at) == is_guilty(calls, at) }

  var found = List<Size>()
  for at in 0..calls.size {
    invariant every other: Size { found.has(other) == (other < at and is_guilty(calls, other)) }

    if judge(calls, at) is :guilty { found.push(at) }
  }

  found
}

// A wrong total always has a culprit. The last wrong call is one, since its own calls come after
// it.
pub proof fn some_call_is_guilty(calls: Tree) {
  require calls[root].result != calls[root].right_result
  claim any at in 0..calls.size { is_guilty(calls, at) }

  last = calls.find_last_where(call => call.result != call.right_result) else root
  prove is_guilty(calls, last)
}
