// What the shop sells, and the orders that its customers place. Money is in cents.
import random { Rng }

pub type Deal = full_price | percent_off(Int) | three_for_two

pub data Line { item: Text, quantity: Int, price: Int, grams: Int, deal: Deal = :full_price }

// The prices and weights are round, so that a student can check the sums by hand.
table Product | price: Int | grams: Int {
  soap        | 250        | 100
  tea         | 450        | 250
  jam         | 375        | 400
  honey       | 600        | 500
  socks       | 500        | 100
  mug         | 800        | 350
  pen         | 125        | 50
  candle      | 750        | 300
  coffee      | 900        | 500
  towel       | 1200       | 450
}

const quantities = [1, 2, 2, 3, 3, 4, 5, 6, 7]

const deals: List<Deal> = [
  :full_price,
  :three_for_two,
  :three_for_two,
  :percent_off(10),
  :percent_off(25),
  :percent_off(30),
]

fn pick<T: Copy>(edit rng: Rng, choices: [T]) -> T {
  rng.choice(choices) else panic("there's always something to choose from")
}

pub fn random_lines(edit rng: Rng) -> List<Line> {
  count = Size(rng.between(3, 4))
  rng.sample(Product.all, count).map(product => Line {
    item: product.name,
    quantity: pick(edit rng, quantities),
    price: product.price,
    grams: product.grams,
    deal: pick(edit rng, deals),
  })
}
