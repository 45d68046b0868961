// A finished run's calls, each beside the result that it should have returned.
import ./routines { Request }

// `right_result` is what the healthy routines return for the same inputs.
pub data Call { request: Request, result: Int, right_result: Int, parent: Size? }

pub fn Call.is_wrong(self) -> Bool { @result != @right_result }

// The calls in the order they began. So the checkout is first, and a call comes after its parent.
pub type Tree = List<Call> where is_tree(it)

pub const root = 0

fn is_tree(calls: [Call]) -> Bool {
  calls.size > 0 and every at in 0..calls.size {
    if calls[at].parent is some(parent) { parent < at } else { at == root }
  }
}

pub fn positions(calls: [Call], is_wanted: fn(Call) -> Bool) -> List<Size> {
  claim every at: Size { result.has(at) == (at < calls.size and is_wanted(calls[at])) }

  var found = List<Size>()
  for at, call in calls {
    if is_wanted(call) { found.push(at) }
  }

  found
}
