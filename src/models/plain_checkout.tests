// A plain version of the checkout, written from the purposes that the student reads. It calls
// nothing in checkout.stet.
//
// Each figure below is used both to word a purpose and to work out a result. The tests compare the
// one with routines.stet and the other with checkout.stet, so neither can change without the other.
import ../routines { Request, Routine }
import ../shop { Line }

data Tier { points: Int, percent: Int }

pub const bulk_units = 5
const bulk_percent = 10
const low_tier = Tier { points: 100, percent: 5 }
const high_tier = Tier { points: 500, percent: 10 }
pub const member_limit = 800
pub const free_postage_from = 7500
const box_grams = 200
const first_kilo_price = 300
pub const express_percent = 50
pub const express_minimum = 400

// These are for local, national and overseas.
const tax_rates = [5, 8, 0]
pub const kilo_rates = [50, 120, 250]

pub fn dollars(cents: Int) -> Text { "${(F64(cents) / 100.0).to_fixed(2)}" }

// Says in words what `right_result` does.
pub fn purpose(routine: Routine) -> Text {
  match routine {
    :checkout => "goods_total, plus sales_tax on the goods alone, plus delivery_fee on those goods."
    :goods_total =>
      "basket_total, less member_saving on that. Then less coupon_saving on what's left."
    :basket_total => "Adds up line_total for every line."
    :line_total => "Price times quantity, using sale_price or units_to_pay if there's a deal. Then less bulk_saving on that cost. Free units count in its quantity, but not in its amount."
    :sale_price => "The price, less percent_of it."
    :units_to_pay => "Under 3 for 2, every third unit is free."
    :bulk_saving =>
      "For {bulk_units} units or more, {bulk_percent} percent_of the amount. Otherwise nothing."
    :member_saving =>
      "percent_of the amount at the member_rate, but at most {dollars(member_limit)}."
    :member_rate => "{low_tier.percent}% from {low_tier.points} points, and {high_tier.percent}% from {high_tier.points}. Below {low_tier.points}, it's 0%."
    :coupon_saving =>
      "The coupon's value, if the amount reaches its minimum spend. Otherwise nothing."
    :sales_tax => "percent_of the amount at the zone's tax_rate."
    :tax_rate => "Local {tax_rates[0]}%, national {tax_rates[1]}%, overseas {tax_rates[2]}%."
    :delivery_fee => "postage on parcel_weight, which is free for goods of {dollars(free_postage_from)} or more. Express adds express_fee on the full postage, even if that's free."
    :parcel_weight => "Adds up line_weight for every line, plus {box_grams} g for the one box."
    :line_weight => "The weight of all the line's units, free or not."
    :postage =>
      "{dollars(first_kilo_price)}, plus kilo_rate for each of the billed_kilos after the first."
    :billed_kilos => "The weight, rounded up to whole kilos."
    :kilo_rate => "Local {dollars(kilo_rates[0])}, national {dollars(kilo_rates[1])}, overseas {dollars(kilo_rates[2])}."
    :express_fee =>
      "{express_percent} percent_of the postage, but at least {dollars(express_minimum)}."
    :percent_of => "That percent of the amount, to the nearest cent. Half a cent goes up."
    :round_cents => "Rounds to the nearest cent. Half a cent goes up."
  }
}

pub fn right_result(request: Request) -> Int {
  match request {
    :checkout(order) => {
      goods = right_result(:goods_total(order.lines, order.points, order.coupon))
      delivery = right_result(:delivery_fee(order.lines, goods, order.zone, order.is_express))
      goods + right_result(:sales_tax(goods, order.zone)) + delivery
    }
    :goods_total(lines, points, coupon) => {
      var due = lines.sum(line => line_cost(line))
      due -= right_result(:member_saving(due, points))
      if coupon is some(held) { due -= right_result(:coupon_saving(due, held)) }
      due
    }
    :basket_total(lines) => lines.sum(line => line_cost(line))
    :line_total(line) => line_cost(line)
    :sale_price(price, percent) => price - share(price, percent)
    :units_to_pay(quantity) => quantity / 3 * 2 + quantity % 3
    :bulk_saving(amount, quantity) => if quantity < bulk_units {
      0
    } else {
      share(amount, bulk_percent)
    }
    :member_saving(amount, points) =>
      min(member_limit, share(amount, right_result(:member_rate(points))))
    :member_rate(points) =>
      [low_tier, high_tier].last_where(tier => tier.points <= points)?.percent else 0
    :coupon_saving(amount, coupon) => if amount < coupon.minimum { 0 } else { coupon.value }
    :sales_tax(amount, zone) => share(amount, right_result(:tax_rate(zone)))
    :tax_rate(zone) => tax_rates[Int(zone)]
    :delivery_fee(lines, goods, zone, is_express) => {
      postage = right_result(:postage(right_result(:parcel_weight(lines)), zone))
      charged = if goods < free_postage_from { postage } else { 0 }
      if is_express { charged + right_result(:express_fee(postage)) } else { charged }
    }
    :parcel_weight(lines) => lines.sum(line => line.quantity * line.grams) + box_grams
    :line_weight(line) => line.quantity * line.grams
    :postage(grams, zone) => first_kilo_price + (grams - 1) / 1000 * right_result(:kilo_rate(zone))
    :billed_kilos(grams) => (grams + 999) / 1000
    :kilo_rate(zone) => kilo_rates[Int(zone)]
    :express_fee(postage) => max(express_minimum, share(postage, express_percent))
    :percent_of(amount, percent) => share(amount, percent)
    :round_cents(hundredths) => share(hundredths, 1)
  }
}

pub fn share(amount: Int, percent: Int) -> Int {
  exact = amount * percent
  if exact % 100 < 50 { exact / 100 } else { exact / 100 + 1 }
}

fn line_cost(line: Line) -> Int {
  cost = cost_of_units(line)
  cost - right_result(:bulk_saving(cost, line.quantity))
}

// Rings the units up one at a time.
pub fn cost_of_units(line: Line) -> Int {
  var cost = 0
  for unit in 1..=line.quantity {
    cost += match line.deal {
      :full_price => line.price
      :percent_off(percent) => line.price - share(line.price, percent)
      :three_for_two => if unit % 3 == 0 { 0 } else { line.price }
    }
  }

  cost
}
