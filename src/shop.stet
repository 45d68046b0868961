// What the shop sells, and the orders that its customers place. Money is in cents.
import random { Rng }

pub type Deal = full_price | percent_off(Int) | three_for_two

pub data Line { item: Text, quantity: Int, price: Int, grams: Int, deal: Deal = :full_price }

pub data Coupon { value: Int, minimum: Int }

pub type Zone = local | national | overseas

pub data Order { lines: List<Line>, points: Int, coupon: Coupon?, zone: Zone, is_express: Bool }

// The prices and weights are round, so that a student can check the sums by hand.
table Product | price: Int | grams: Int {
  soap        | 250        | 100
  tea         | 450        | 250
  jam         | 375        | 400
  honey       | 600        | 500
  socks       | 500        | 100
  mug         | 800        | 350
  pen         | 125        | 50
  candle      | 750        | 300
  coffee      | 900        | 500
  towel       | 1200       | 450
}

const quantities = [1, 2, 2, 3, 3, 4, 5, 6, 7]

const deals: List<Deal> = [
  :full_price,
  :three_for_two,
  :three_for_two,
  :percent_off(10),
  :percent_off(25),
  :percent_off(30),
]

const point_balances = [0, 40, 100, 250, 480, 500, 900]

const coupons: List<Coupon?> = [
  none,
  Coupon { value: 500, minimum: 4000 },
  Coupon { value: 1000, minimum: 6000 },
]

fn pick<T: Copy>(edit rng: Rng, choices: [T]) -> T {
  rng.choice(choices) else panic("there's always something to choose from")
}

pub fn random_order(edit rng: Rng) -> Order {
  Order {
    lines: random_lines(edit rng),
    points: pick(edit rng, point_balances),
    coupon: pick(edit rng, coupons),
    zone: pick(edit rng, Zone.all),
    is_express: rng.chance(0.5),
  }
}

fn random_lines(edit rng: Rng) -> List<Line> {
  count = Size(rng.between(3, 4))
  rng.sample(Product.all, count).map(product => Line {
    item: product.name,
    quantity: pick(edit rng, quantities),
    price: product.price,
    grams: product.grams,
    deal: pick(edit rng, deals),
  })
}
