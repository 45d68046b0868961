// What the game should say of a call, going by the plain checkout. It calls nothing in wording.stet
// or verdict.stet.
import ../tree { Call }
import ./plain_checkout

pub fn name(call: Call) -> Str { call.request.routine().name }

fn amount(call: Call, number: Int) -> Text {
  match call.request.routine() {
    :units_to_pay => if number == 1 { "1 unit" } else { "{number} units" }
    :member_rate | :tax_rate => "{number}%"
    :parcel_weight | :line_weight => "{number} g"
    :billed_kilos => "{number} kg"
    else => plain_checkout.dollars(number)
  }
}

pub fn returned(call: Call) -> Text { amount(call, call.result) }

pub fn due(call: Call) -> Text { amount(call, plain_checkout.right_result(call.request)) }

pub fn is_wrong(call: Call) -> Bool { call.result != plain_checkout.right_result(call.request) }

pub fn made_by(calls: [Call], at: Size) -> List<Call> { calls.filter(call => call.parent == at) }

pub fn is_guilty(calls: [Call], at: Size) -> Bool {
  is_wrong(calls[at]) and not made_by(calls, at).any(call => is_wrong(call))
}

pub fn depth(calls: [Call], at: Size) -> Int {
  if calls[at].parent is some(parent) { 1 + depth(calls, parent) } else { 0 }
}

pub fn is_within(calls: [Call], at: Size, top: Size) -> Bool {
  at == top or (calls[at].parent is some(parent) and is_within(calls, parent, top))
}
