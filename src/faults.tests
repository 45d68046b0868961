// A plain version of each faulty routine, written from the story that the verdict tells. As in
// the plain checkout, a figure is used both to word a story and to work out a result.
import ./cases { Case }
import ./models/plain_checkout { dollars, right_result, share }
import ./routines { Request }
import ./shop { Line }

const old_national_rate = 7
const mistyped_rate = 205

// Says in words what `faulty_result` does.
fn story(fault: Fault) -> Text {
  match fault {
    :taxes_delivery => "charged sales tax on the delivery too."
    :coupon_first => "took the coupon off before the member's saving."
    :skips_last_line => "stopped one line early."
    :bulk_ignores_free_units => "left free units out of the count for bulk_saving."
    :rounds_price => "rounded the new price, and not the saving."
    :one_free_unit => "never gave more than one free unit."
    :bulk_needs_six => "tested for more than {plain_checkout.bulk_units} units, and not {plain_checkout.bulk_units} or more."
    :no_cap => "forgot its limit of {dollars(plain_checkout.member_limit)}."
    :late_tiers => "needed one point too many for each rate."
    :minimum_after_coupon => "tested the minimum spend after taking the coupon off."
    :taxes_whole_dollars => "rounded the amount up to whole dollars first."
    :old_national_tax => "still had last year's national rate of {old_national_rate}%."
    :free_express => "waived the express fee along with the postage."
    :box_for_each_line => "added a box for each line."
    :weightless_free_units => "weighed only the units that were paid for."
    :first_kilo_twice => "charged kilo_rate for the first kilo too."
    :nearest_kilo => "rounded to the nearest kilo, and not up."
    :swapped_digits => "had {dollars(mistyped_rate)} for overseas, a typo for {dollars(plain_checkout.kilo_rates[2])}."
    :floor_as_ceiling => "used min where it needed max."
    :divides_first => "divided by 100 before multiplying, and lost the cents."
    :halves_go_down => "rounded half a cent down."
  }
}

// Returns what a call of the swapped routine gives. No routine is under itself, so the calls that
// it makes are healthy. Where the story says nothing, the routine is healthy too.
fn faulty_result(fault: Fault, request: Request) -> Int {
  healthy = right_result(request)
  match (fault, request) {
    (:taxes_delivery, :checkout(order)) => {
      goods = right_result(:goods_total(order.lines, order.points, order.coupon))
      untaxed = healthy - right_result(:sales_tax(goods, order.zone))
      untaxed + right_result(:sales_tax(untaxed, order.zone))
    }
    (:coupon_first, :goods_total(lines, points, coupon)) => {
      due = right_result(:goods_total(lines, 0, coupon))
      due - right_result(:member_saving(due, points))
    }
    (:skips_last_line, :basket_total(lines)) =>
      healthy - right_result(:line_total(lines[lines.size - 1]))
    (:bulk_ignores_free_units, :line_total(line)) => right_result(:line_total(paid_part(line)))
    (:rounds_price, :sale_price(price, percent)) => share(price, 100 - percent)
    (:one_free_unit, :units_to_pay(quantity)) => max(healthy, quantity - 1)
    (:bulk_needs_six, :bulk_saving(_, quantity)) if quantity == plain_checkout.bulk_units => 0
    (:no_cap, :member_saving(amount, points)) => share(amount, right_result(:member_rate(points)))
    (:late_tiers, :member_rate(points)) => right_result(:member_rate(points - 1))
    (:minimum_after_coupon, :coupon_saving(amount, coupon)) =>
      right_result(:coupon_saving(amount - coupon.value, coupon))
    (:taxes_whole_dollars, :sales_tax(amount, zone)) =>
      right_result(:sales_tax((amount + 99) / 100 * 100, zone))
    (:old_national_tax, :tax_rate(:national)) => old_national_rate
    (:free_express, :delivery_fee(_, goods, _, _)) if goods >= plain_checkout.free_postage_from => 0
    (:box_for_each_line, :parcel_weight(lines)) =>
      lines.sum(line => right_result(:parcel_weight([line])))
    (:weightless_free_units, :line_weight(line)) => right_result(:line_weight(paid_part(line)))
    (:first_kilo_twice, :postage(_, zone)) => healthy + right_result(:kilo_rate(zone))
    (:nearest_kilo, :billed_kilos(grams)) if 0 < grams % 1000 < 500 => healthy - 1
    (:swapped_digits, :kilo_rate(:overseas)) => mistyped_rate
    (:floor_as_ceiling, :express_fee(postage)) =>
      min(plain_checkout.express_minimum, share(postage, plain_checkout.express_percent))
    (:divides_first, :percent_of(amount, percent)) => share(amount - amount % 100, percent)
    (:halves_go_down, :round_cents(hundredths)) if hundredths % 100 == 50 => healthy - 1
    else => healthy
  }
}

// Returns the line without its free units.
fn paid_part(line: Line) -> Line {
  if line.deal is not :three_for_two { return line }
  Line { ..line, quantity: right_result(:units_to_pay(line.quantity)), deal: :full_price }
}

test "each story has the words and figures that the plain version goes by" {
  fault = each(Fault.all)
  expect fault.story == story(fault)
}

test "in every case, each call of the swapped routine does just what its story says" {
  set_time_limit(120s)
  for number in 1..=cases.case_count {
    case = Case.numbered(number)
    for call in case.calls {
      if call.request.routine() == case.fault.routine {
        expect call.result == faulty_result(case.fault, call.request)
      }
    }
  }
}
