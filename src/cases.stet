// A case is one order, run through a checkout in which one routine is faulty.
import random
import ./checkout
import ./faults { Fault }
import ./shop { Order }
import ./tree { Call, Tree }
import ./verdict

// There are few enough cases for the tests to try every one.
pub const case_count = 9_999

pub type CaseNumber = Int where 1 <= it <= case_count

pub type Case { pub readonly fault: Fault, pub readonly calls: Tree }
  // No case has the right total.
  claim @calls[tree.root].result != @calls[tree.root].right_result
  // Each call is judged against a healthy run on its own inputs.
  claim every call in @calls { call.right_result == checkout.healthy_result(call.request) }
  // Every case can be won.
  claim any at in 0..@calls.size { verdict.is_guilty(@calls, at) }

// Returns none if the fault makes no difference to this order's total.
pub fn Case.of(order: Order, fault: Fault) -> Case? {
  // A case holds just the calls that a run with its fault recorded.
  spec run = checkout.record(:checkout(order), fault)
  claim if result is some(case) {
    case.fault == fault and case.calls.size == run.size and every at, call in case.calls {
      call.request == run[at].request
        and call.result == run[at].result
        and call.parent == run[at].parent
    }
  }

  calls: Tree = checkout.record(:checkout(order), fault).map(record => Call {
    request: record.request,
    result: record.result,
    right_result: checkout.healthy_result(record.request),
    parent: record.parent,
  })

  if not calls[tree.root].is_wrong() { return none }
  proof verdict.some_call_is_guilty(calls)
  Case { fault, calls }
}

// A number always gives the same case. The fault is drawn first, so that one which spoils few
// orders comes up as often as any other.
pub fn Case.numbered(number: CaseNumber) -> Case {
  var rng = random.new(number)
  fault = Fault.all[rng.below(Fault.all.size)]
  loop {
    if Case.of(shop.random_order(edit rng), fault) is some(found) { return found }
  }
}
