// The checkout program that the student investigates. Its routines call each other only through
// `Run.call`, which records each call as it happens.
import ./routines { Request }
import ./shop { Coupon, Line, Order, Zone }

// One call in a run. `parent` is the position of the call that made it.
pub data Record { request: Request, result: Int, parent: Size? }

type Run { records: List<Record> = [], current: Size? = none }

// Runs a routine, and returns that call and every call under it, in the order they began.
pub fn record(request: Request) -> List<Record> {
  var run = Run {}
  _ = run.call(request)
  run.records
}

fn Run.call(edit self, request: Request) -> Int {
  (at, parent) = (@records.size, @current)
  @records.push(Record { request, result: 0, parent })
  @current = at
  value = @perform(request)
  @current = parent
  @records[at].result = value
  value
}

fn Run.perform(edit self, request: Request) -> Int {
  match request {
    :checkout(order) => @checkout(order)
    :goods_total(lines, points, coupon) => @goods_total(lines, points, coupon)
    :basket_total(lines) => @basket_total(lines)
    :line_total(line) => @line_total(line)
    :sale_price(price, percent) => @sale_price(price, percent)
    :units_to_pay(quantity) => units_to_pay(quantity)
    :bulk_saving(amount, quantity) => @bulk_saving(amount, quantity)
    :member_saving(amount, points) => @member_saving(amount, points)
    :member_rate(points) => member_rate(points)
    :coupon_saving(amount, coupon) => coupon_saving(amount, coupon)
    :sales_tax(amount, zone) => @sales_tax(amount, zone)
    :tax_rate(zone) => tax_rate(zone)
    :delivery_fee(lines, goods, zone, is_express) => @delivery_fee(lines, goods, zone, is_express)
    :parcel_weight(lines) => @parcel_weight(lines)
    :line_weight(line) => line_weight(line)
    :postage(grams, zone) => @postage(grams, zone)
    :billed_kilos(grams) => billed_kilos(grams)
    :kilo_rate(zone) => kilo_rate(zone)
    :express_fee(postage) => @express_fee(postage)
    :percent_of(amount, percent) => @percent_of(amount, percent)
    :round_cents(hundredths) => round_cents(hundredths)
  }
}

fn Run.checkout(edit self, order: Order) -> Int {
  goods = @call(:goods_total(order.lines, order.points, order.coupon))
  delivery = @call(:delivery_fee(order.lines, goods, order.zone, order.is_express))
  goods + delivery + @call(:sales_tax(goods, order.zone))
}

fn Run.goods_total(edit self, lines: List<Line>, points: Int, coupon: Coupon?) -> Int {
  basket = @call(:basket_total(lines))
  left = basket - @call(:member_saving(basket, points))
  presented = coupon else return left
  left - @call(:coupon_saving(left, presented))
}

fn Run.basket_total(edit self, lines: [Line]) -> Int {
  var total = 0
  for line in lines { total += @call(:line_total(line)) }
  total
}

fn Run.line_total(edit self, line: Line) -> Int {
  (price, units) = match line.deal {
    :full_price => (line.price, line.quantity)
    :percent_off(percent) => (@call(:sale_price(line.price, percent)), line.quantity)
    :three_for_two => (line.price, @call(:units_to_pay(line.quantity)))
  }

  amount = price * units
  amount - @call(:bulk_saving(amount, line.quantity))
}

fn Run.sale_price(edit self, price: Int, percent: Int) -> Int {
  price - @call(:percent_of(price, percent))
}

fn units_to_pay(quantity: Int) -> Int { quantity - quantity / 3 }

fn Run.bulk_saving(edit self, amount: Int, quantity: Int) -> Int {
  if quantity >= 5 { @call(:percent_of(amount, 10)) } else { 0 }
}

fn Run.member_saving(edit self, amount: Int, points: Int) -> Int {
  rate = @call(:member_rate(points))
  if rate == 0 { return 0 }
  min(@call(:percent_of(amount, rate)), 800)
}

fn member_rate(points: Int) -> Int {
  if points >= 500 { 10 } else if points >= 100 { 5 } else { 0 }
}

fn coupon_saving(amount: Int, coupon: Coupon) -> Int {
  if amount >= coupon.minimum { coupon.value } else { 0 }
}

fn Run.sales_tax(edit self, amount: Int, zone: Zone) -> Int {
  rate = @call(:tax_rate(zone))
  @call(:percent_of(amount, rate))
}

fn tax_rate(zone: Zone) -> Int {
  match zone {
    :local => 5
    :national => 8
    :overseas => 0
  }
}

fn Run.delivery_fee(edit self, lines: List<Line>, goods: Int, zone: Zone, is_express: Bool) -> Int {
  grams = @call(:parcel_weight(lines))
  postage = @call(:postage(grams, zone))
  express = if is_express { @call(:express_fee(postage)) } else { 0 }
  if goods >= 7500 { express } else { postage + express }
}

fn Run.parcel_weight(edit self, lines: [Line]) -> Int {
  var grams = 200
  for line in lines { grams += @call(:line_weight(line)) }
  grams
}

fn line_weight(line: Line) -> Int { line.grams * line.quantity }

fn Run.postage(edit self, grams: Int, zone: Zone) -> Int {
  kilos = @call(:billed_kilos(grams))
  300 + (kilos - 1) * @call(:kilo_rate(zone))
}

fn billed_kilos(grams: Int) -> Int { grams.ceil_div(1000) }

fn kilo_rate(zone: Zone) -> Int {
  match zone {
    :local => 50
    :national => 120
    :overseas => 250
  }
}

fn Run.express_fee(edit self, postage: Int) -> Int { max(@call(:percent_of(postage, 50)), 400) }

fn Run.percent_of(edit self, amount: Int, percent: Int) -> Int {
  @call(:round_cents(amount * percent))
}

fn round_cents(hundredths: Int) -> Int { (hundredths + 50) / 100 }
