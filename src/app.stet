// The state of the interface, and what the student can do to it.
import random
import ./checkout { Record }
import ./shop

pub data App { calls: List<Record>, selected: Size = 0 }

pub fn App.new() -> App {
  var rng = random.new(1)
  App { calls: checkout.record(:checkout(shop.random_order(edit rng))) }
}
