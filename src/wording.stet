// How a call's inputs and result are written for the student.
import ./routines { Request, Unit }
import ./shop { Coupon, Line, Zone }

pub fn value(number: Int, unit: Unit) -> Text {
  match unit {
    :cents => money(number)
    :grams => "{number} g"
    :kilos => "{number} kg"
    :units => number.with_noun("unit", "units")
    :percent => "{number}%"
  }
}

fn money(cents: Int) -> Text {
  require cents >= 0

  "${cents / 100}.{(cents % 100).zero_pad(2)}"
}

// Returns a row of text for each input, and for each line of an order.
pub fn inputs(request: Request) -> List<Text> {
  match request {
    :checkout(order) => order.lines.map(describe_line) + [
      describe_points(order.points),
      describe_coupon(order.coupon),
      describe_delivery(order.zone, order.is_express),
    ]
    :goods_total(lines, points, coupon) => {
      lines.map(describe_line) + [describe_points(points), describe_coupon(coupon)]
    }
    :basket_total(lines) | :parcel_weight(lines) => lines.map(describe_line)
    :line_total(line) | :line_weight(line) => [describe_line(line)]
    :sale_price(price, percent) => ["price {money(price)}", "{percent}% off"]
    :units_to_pay(quantity) => ["quantity {quantity}"]
    :bulk_saving(amount, quantity) => ["amount {money(amount)}", "quantity {quantity}"]
    :member_saving(amount, points) => ["amount {money(amount)}", describe_points(points)]
    :member_rate(points) => [describe_points(points)]
    :coupon_saving(amount, coupon) => ["amount {money(amount)}", describe_coupon(coupon)]
    :sales_tax(amount, zone) => ["amount {money(amount)}", "zone {zone.name}"]
    :tax_rate(zone) | :kilo_rate(zone) => ["zone {zone.name}"]
    :delivery_fee(lines, goods, zone, is_express) => {
      lines.map(describe_line) + ["goods {money(goods)}", describe_delivery(zone, is_express)]
    }
    :postage(grams, zone) => ["weight {grams} g", "zone {zone.name}"]
    :billed_kilos(grams) => ["weight {grams} g"]
    :express_fee(postage) => ["postage {money(postage)}"]
    :percent_of(amount, percent) => ["amount {money(amount)}", "percent {percent}"]
    :round_cents(hundredths) => ["amount {money(hundredths / 100)}{(hundredths % 100).zero_pad(2)}"]
  }
}

fn describe_line(line: Line) -> Text {
  deal = match line.deal {
    :full_price => ""
    :percent_off(percent) => " {percent}% off"
    :three_for_two => " 3 for 2"
  }

  price = money(line.price).pad_start(6)
  weight = value(line.grams, :grams).pad_start(5)
  "{line.quantity} × {line.item.pad_end(6)} {price} {weight} each{deal}"
}

fn describe_points(points: Int) -> Text { "{points} member points" }

fn describe_coupon(coupon: Coupon?) -> Text {
  held = coupon else return "no coupon"
  "coupon {money(held.value)}, min. spend {money(held.minimum)}"
}

fn describe_delivery(zone: Zone, is_express: Bool) -> Text {
  speed = if is_express { "express" } else { "standard" }
  "zone {zone.name}, {speed} delivery"
}
