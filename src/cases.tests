import crc
import ./models/plain_checkout
import ./routines { Request, Routine }
import ./shop { Line }
import ./wording

fn order_of(quantity: Int) -> Order {
  lines: List<Line> = [Line { item: "pen", quantity, price: 125, grams: 50 }]
  Order { lines, points: 0, coupon: none, zone: :local, is_express: false }
}

test "an order is a case only if the fault changes its total" {
  expect Case.of(order_of(4), :bulk_needs_six) is none
  expect Case.of(order_of(5), :bulk_needs_six) is not none
  expect Case.of(order_of(6), :bulk_needs_six) is none
}

test "a wrong call that never reaches the total doesn't make a case" {
  // Postage is free for goods of $75.00, so it doesn't matter that it's miscounted.
  order = order_of(80)
  expect checkout.record(:checkout(order), :first_kilo_twice)
    .any(call => { call.result != plain_checkout.right_result(call.request) })
  expect Case.of(order, :first_kilo_twice) is none
}

test "every case has a wrong total, and holds what the routines really return" {
  set_time_limit(120s)
  for number in 1..=case_count {
    case = Case.numbered(number)
    expect case.calls[0].request is :checkout(_)
    expect case.calls[0].result != plain_checkout.right_result(case.calls[0].request)

    for at, call in case.calls {
      expect call.right_result == plain_checkout.right_result(call.request) and call.result >= 0

      // Run by itself, the call makes the same calls and returns the same result.
      rerun = checkout.record(call.request, case.fault)
      expect rerun[0].result == call.result
      expect rerun.filter(made => made.parent == 0).map(made => made.request)
        == case.calls.filter(made => made.parent == at).map(made => made.request)
    }
  }
}

test "every routine is the faulty one in some of the first cases" {
  swapped = Set.of(List.filled_by(200, at => Case.numbered(at + 1).fault.routine))
  expect swapped == Set.of(Routine.all)
}

test "a number always gives the same case" {
  expect Case.numbered(7) == Case.numbered(7) and Case.numbered(7) != Case.numbered(8)
}

// Returns all that makes a case the one it is. It leaves out the wording, which is free to change.
fn summary(case: Case) -> Text {
  :checkout(order) = case.calls[tree.root].request else panic("a case begins with the checkout")
  items = order.lines.map(line => line.item).join(" ")
  var text = "{case.fault.routine.name}: {items}, {order.zone.name}, {order.is_express}\n"
  for call in case.calls {
    digits = wording.inputs(call.request).join("").bytes.filter(byte => byte.is_digit())
    text.add("{call.request.routine().name} {call.parent else 0} {digits.utf8_lossy()}")
    text.add(" {call.result} {call.right_result}\n")
  }

  text
}

// A class may have several builds of the game, and a teacher's notes go by case numbers. So if this
// fails, a change has given students other cases under the same numbers. Adding a fault or a
// product does that, and so does drawing in another order. Replace the checksums only if that's
// meant.
test "every number gives the case that it always has" {
  set_time_limit(120s)
  var checksums = List<Text>()
  for (first, last) in [(1, 9), (10, 99), (100, 999), (1_000, case_count)] {
    var checksum: u32 = 0
    for number in first..=last {
      checksum = crc.crc32(checksum, summary(Case.numbered(number)))
    }

    checksums.push(checksum.hex(8))
  }

  expect checksums == ["93aa157f", "7ae49a44", "0f386fce", "f635756d"]
}

// Calls of every routine, on many inputs.
const spare_requests = requests_by_routine()

fn requests_by_routine() -> Map<Routine, List<Request>> {
  var found = Map<Routine, List<Request>>(), rng = random.new(1)
  for _ in 0..20 {
    for call in checkout.record(:checkout(shop.random_order(edit rng))) {
      found.get_or_insert(call.request.routine(), []).push(call.request)
    }
  }

  found
}

fn with_other_inputs(request: Request, edit rng: random.Rng) -> Request {
  others = spare_requests[request.routine()].filter(other => other != request)
  rng.choice(others) else panic("every routine is called on two inputs or more")
}

// Returns a made-up case that has the same names and shape, and the same values wherever a student
// has been shown them. It has another fault, its closed calls have other inputs and results, and
// each call that she has no hint for is wrong if it was right, and right if it was wrong. No run
// gives such a case, so it needn't meet Case's claims.
pub fn disguised(case: Case, openings: [Size], hints: [Size], edit rng: random.Rng) -> Case {
  var calls: List<Call> = copy case.calls
  for at, edit call in calls {
    if at == tree.root or hints.has(at) { continue }
    error = if call.is_wrong() { 0 } else { 1 + rng.below(500) }
    if not openings.has(at) {
      call.request = with_other_inputs(call.request, edit rng)
      call.result = if call.result > 0 and rng.chance(0.3) {
        0
      } else {
        call.result + 1 + rng.below(9_000)
      }
    }

    call.right_result = call.result + error
  }

  fault = rng.choice(Fault.all.filter(other => other != case.fault)) else panic("there are others")
  Case { fault, calls }
}
