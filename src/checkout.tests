import random
import ./models/plain_checkout
import ./shop

const jam = Line { item: "jam", quantity: 5, price: 375, grams: 400, deal: :percent_off(10) }

test "a run records each call's inputs, its result and who made it" {
  expect record(:line_total(jam)) == [
    Record { request: :line_total(jam), result: 1516, parent: none },
    Record { request: :sale_price(375, 10), result: 337, parent: 0 },
    Record { request: :percent_of(375, 10), result: 38, parent: 1 },
    Record { request: :round_cents(3750), result: 38, parent: 2 },
    Record { request: :bulk_saving(1685, 5), result: 169, parent: 0 },
    Record { request: :percent_of(1685, 10), result: 169, parent: 4 },
    Record { request: :round_cents(16850), result: 169, parent: 5 },
  ]
}

test "a basket adds up its lines" {
  tea = Line { item: "tea", quantity: 4, price: 450, grams: 250, deal: :three_for_two }
  expect record(:basket_total([jam, tea]))[0].result == 1516 + 1350
}

test "an order that was worked out by hand" {
  towels = Line { item: "towel", quantity: 4, price: 1200, grams: 450 }
  coupon = Coupon { value: 500, minimum: 4000 }
  order = Order { lines: [jam, towels], points: 100, coupon, zone: :national, is_express: true }

  // The goods are $63.16, less $3.16 and $5.00. The parcel is exactly 4 kg.
  expect record(:checkout(order))[0].result == 5500 + 440 + 660 + 400
}

test "every call returns what its purpose says" {
  var rng = random.new(1)
  for _ in 0..2_000 {
    for call in record(:checkout(shop.random_order(edit rng))) {
      expect call.result == plain_checkout.right_result(call.request)
    }
  }
}

test "the rules hold on both sides of each threshold" {
  step = each(-1, 0, 1)
  requests: List<Request> = [
    :bulk_saving(1000, 5 + step),
    :member_saving(8000 + 10 * step, 500),
    :member_rate(100 + step),
    :member_rate(500 + step),
    :coupon_saving(4000 + step, Coupon { value: 500, minimum: 4000 }),
    :delivery_fee([jam], 7500 + step, :local, true),
    :billed_kilos(2000 + step),
    :express_fee(800 + step),
    :round_cents(1250 + step),
  ]

  for request in requests {
    expect record(request)[0].result == plain_checkout.right_result(request)
  }
}
