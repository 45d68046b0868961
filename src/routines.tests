import random
import ./checkout
import ./model
import ./shop

test "each purpose has the words and figures that the plain version goes by" {
  routine = each(Routine.all)
  expect routine.purpose == model.purpose(routine)
}

test "a call is shown under its own routine's name" {
  var rng = random.new(1), named = Set<Routine>()
  for _ in 0..100 {
    for call in checkout.record(:checkout(shop.random_order(edit rng))) {
      expect "{call.request}".trim_prefix(":").starts_with("{call.request.routine().name}(")
      named.add(call.request.routine())
    }
  }

  expect named == Set.of(Routine.all)
}
