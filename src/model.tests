// A plain version of the checkout, written from the purposes that the student reads. It calls
// nothing in checkout.stet.
import ./routines { Request }
import ./shop { Line }

pub fn right_result(request: Request) -> Int {
  match request {
    :checkout(order) => {
      goods = right_result(:goods_total(order.lines, order.points, order.coupon))
      delivery = right_result(:delivery_fee(order.lines, goods, order.zone, order.is_express))
      goods + right_result(:sales_tax(goods, order.zone)) + delivery
    }
    :goods_total(lines, points, coupon) => {
      var due = lines.sum(line => line_cost(line))
      due -= right_result(:member_saving(due, points))
      if coupon is some(held) { due -= right_result(:coupon_saving(due, held)) }
      due
    }
    :basket_total(lines) => lines.sum(line => line_cost(line))
    :line_total(line) => line_cost(line)
    :sale_price(price, percent) => price - share(price, percent)
    :units_to_pay(quantity) => quantity / 3 * 2 + quantity % 3
    :bulk_saving(amount, quantity) => if quantity < 5 { 0 } else { share(amount, 10) }
    :member_saving(amount, points) => min(800, share(amount, right_result(:member_rate(points))))
    :member_rate(points) => if points < 100 { 0 } else if points < 500 { 5 } else { 10 }
    :coupon_saving(amount, coupon) => if amount < coupon.minimum { 0 } else { coupon.value }
    :sales_tax(amount, zone) => share(amount, right_result(:tax_rate(zone)))
    :tax_rate(zone) => [5, 8, 0][Int(zone)]
    :delivery_fee(lines, goods, zone, is_express) => {
      postage = right_result(:postage(right_result(:parcel_weight(lines)), zone))
      charged = if goods < 7500 { postage } else { 0 }
      if is_express { charged + right_result(:express_fee(postage)) } else { charged }
    }
    :parcel_weight(lines) => lines.sum(line => line.quantity * line.grams) + 200
    :line_weight(line) => line.quantity * line.grams
    :postage(grams, zone) => 300 + (grams - 1) / 1000 * right_result(:kilo_rate(zone))
    :billed_kilos(grams) => (grams + 999) / 1000
    :kilo_rate(zone) => [50, 120, 250][Int(zone)]
    :express_fee(postage) => max(400, share(postage, 50))
    :percent_of(amount, percent) => share(amount, percent)
    :round_cents(hundredths) => share(hundredths, 1)
  }
}

fn share(amount: Int, percent: Int) -> Int {
  exact = amount * percent
  if exact % 100 < 50 { exact / 100 } else { exact / 100 + 1 }
}

// Rings the units up one at a time.
fn line_cost(line: Line) -> Int {
  var cost = 0
  for unit in 1..=line.quantity {
    cost += match line.deal {
      :full_price => line.price
      :percent_off(percent) => line.price - share(line.price, percent)
      :three_for_two => if unit % 3 == 0 { 0 } else { line.price }
    }
  }

  cost - right_result(:bulk_saving(cost, line.quantity))
}
