import random
import ./checkout
import ./models/plain_checkout { right_result }
import ./shop

test "each purpose has the words and figures that the plain version goes by" {
  routine = each(Routine.all)
  expect routine.purpose == plain_checkout.purpose(routine)
}

test "a call is shown under its own routine's name" {
  var rng = random.new(1), named = Set<Routine>()
  for _ in 0..100 {
    for call in checkout.record(:checkout(shop.random_order(edit rng))) {
      expect "{call.request}".trim_prefix(":").starts_with("{call.request.routine().name}(")
      named.add(call.request.routine())
    }
  }

  expect named == Set.of(Routine.all)
}

// Returns the sum of money or the weight that a routine works on, if it's given one.
fn amount_in(request: Request) -> Int? {
  match request {
    :line_total(line) => line.price
    :sale_price(amount, _)
      | :bulk_saving(amount, _)
      | :member_saving(amount, _)
      | :coupon_saving(amount, _)
      | :sales_tax(amount, _)
      | :delivery_fee(_, amount, _, _)
      | :postage(amount, _)
      | :billed_kilos(amount)
      | :express_fee(amount)
      | :percent_of(amount, _) => amount
    :checkout(_) | :goods_total(_, _, _) | :basket_total(_) | :parcel_weight(_) | :line_weight(_) =>
      none
    :units_to_pay(_) | :member_rate(_) | :tax_rate(_) | :kilo_rate(_) => none
    // No purpose leaves a part to this one, since percent_of's gives the rounding itself.
    :round_cents(_) => none
  }
}

// For an amount that a routine works out and hands to another, returns the words for it in the
// purpose, and the amount that they stand for.
fn handed_on(caller: Request, called: Routine) -> (Text, Int)? {
  match (caller, called) {
    (:checkout(order), :sales_tax) => ("the goods alone", goods_in(order))
    (:checkout(order), :delivery_fee) => ("those goods", goods_in(order))
    (:goods_total(lines, _, _), :member_saving) => ("that", right_result(:basket_total(lines)))
    (:goods_total(lines, points, _), :coupon_saving) =>
      ("what's left", right_result(:goods_total(lines, points, none)))
    (:line_total(line), :bulk_saving) => ("that cost", plain_checkout.cost_of_units(line))
    (:delivery_fee(lines, _, _, _), :postage) =>
      ("parcel_weight", right_result(:parcel_weight(lines)))
    (:delivery_fee(lines, _, zone, _), :express_fee) =>
      ("the full postage", right_result(:postage(right_result(:parcel_weight(lines)), zone)))
    else => none
  }
}

fn goods_in(order: shop.Order) -> Int {
  right_result(:goods_total(order.lines, order.points, order.coupon))
}

// Otherwise a student who checks a call by hand has to guess, as between the amount before a saving
// and the amount after it.
test "a routine hands on the amount that it was given, or else its purpose says which" {
  var rng = random.new(1), unsaid = Set<Text>()
  for _ in 0..100 {
    calls = checkout.record(:checkout(shop.random_order(edit rng)))
    for call in calls {
      caller = calls[call.parent else continue].request
      amount = amount_in(call.request) else continue
      called = call.request.routine()
      if handed_on(caller, called) is some((words, meant)) {
        expect amount == meant
        phrase = "{called.name} on {words}"
        if not caller.routine().purpose.contains(phrase) { unsaid.add(phrase) }
      } else if caller is :basket_total(lines) {
        expect lines.any(line => line.price == amount)
      } else {
        expect amount_in(caller) == amount
      }
    }
  }

  expect unsaid.keys() == []
}
