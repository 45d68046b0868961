// The state of the interface, and what the student can do to it.
import random
import ./routines { Record }
import ./shop

pub data App { calls: List<Record>, selected: Size = 0 }

pub fn App.new() -> App {
  var rng = random.new(1)
  App { calls: routines.record(:basket_total(shop.random_lines(edit rng))) }
}
