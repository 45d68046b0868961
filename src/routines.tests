const jam = Line { item: "jam", quantity: 5, price: 375, grams: 400, deal: :percent_off(10) }

test "a run records each call's inputs, its result and who made it" {
  expect record(:line_total(jam)) == [
    Record { request: :line_total(jam), result: 1516, parent: none },
    Record { request: :sale_price(375, 10), result: 337, parent: 0 },
    Record { request: :percent_of(375, 10), result: 38, parent: 1 },
    Record { request: :round_cents(3750), result: 38, parent: 2 },
    Record { request: :bulk_discount(1685, 5), result: 169, parent: 0 },
    Record { request: :percent_of(1685, 10), result: 169, parent: 4 },
    Record { request: :round_cents(16850), result: 169, parent: 5 },
  ]
}

test "a basket adds up its lines" {
  tea = Line { item: "tea", quantity: 4, price: 450, grams: 250, deal: :three_for_two }
  expect record(:basket_total([jam, tea]))[0].result == 1516 + 1350
}
