// The checkout program that the student investigates. Its routines call each other only through
// `Run.call`, which records each call as it happens. Each has a faulty version, which differs only
// where it tests `@fault`.
import ./faults { Fault }
import ./routines { Request }
import ./shop { Coupon, Line, Order, Zone }

// One call in a run. `parent` is the position of the call that made it.
pub data Record { request: Request, result: Int, parent: Size? }

type Run { fault: Fault?, records: List<Record> = [], current: Size? = none }

// Runs a routine, and returns that call and every call under it, in the order they began.
pub fn record(request: Request, fault: Fault? = none) -> List<Record> {
  var run = Run { fault }
  _ = run.call(request)
  run.records
}

pub fn healthy_result(request: Request) -> Int { record(request)[0].result }

fn Run.call(edit self, request: Request) -> Int {
  (at, parent) = (@records.size, @current)
  @records.push(Record { request, result: 0, parent })
  @current = at
  value = @perform(request)
  @current = parent
  @records[at].result = value
  value
}

fn Run.perform(edit self, request: Request) -> Int {
  match request {
    :checkout(order) => @checkout(order)
    :goods_total(lines, points, coupon) => @goods_total(lines, points, coupon)
    :basket_total(lines) => @basket_total(lines)
    :line_total(line) => @line_total(line)
    :sale_price(price, percent) => @sale_price(price, percent)
    :units_to_pay(quantity) => @units_to_pay(quantity)
    :bulk_saving(amount, quantity) => @bulk_saving(amount, quantity)
    :member_saving(amount, points) => @member_saving(amount, points)
    :member_rate(points) => @member_rate(points)
    :coupon_saving(amount, coupon) => @coupon_saving(amount, coupon)
    :sales_tax(amount, zone) => @sales_tax(amount, zone)
    :tax_rate(zone) => @tax_rate(zone)
    :delivery_fee(lines, goods, zone, is_express) => @delivery_fee(lines, goods, zone, is_express)
    :parcel_weight(lines) => @parcel_weight(lines)
    :line_weight(line) => @line_weight(line)
    :postage(grams, zone) => @postage(grams, zone)
    :billed_kilos(grams) => @billed_kilos(grams)
    :kilo_rate(zone) => @kilo_rate(zone)
    :express_fee(postage) => @express_fee(postage)
    :percent_of(amount, percent) => @percent_of(amount, percent)
    :round_cents(hundredths) => @round_cents(hundredths)
  }
}

fn Run.checkout(edit self, order: Order) -> Int {
  goods = @call(:goods_total(order.lines, order.points, order.coupon))
  delivery = @call(:delivery_fee(order.lines, goods, order.zone, order.is_express))
  taxed = if @fault == :taxes_delivery { goods + delivery } else { goods }
  goods + delivery + @call(:sales_tax(taxed, order.zone))
}

fn Run.goods_total(edit self, lines: List<Line>, points: Int, coupon: Coupon?) -> Int {
  basket = @call(:basket_total(lines))
  if @fault == :coupon_first {
    return @after_member_saving(@after_coupon(basket, coupon), points)
  }

  @after_coupon(@after_member_saving(basket, points), coupon)
}

fn Run.after_member_saving(edit self, amount: Int, points: Int) -> Int {
  amount - @call(:member_saving(amount, points))
}

fn Run.after_coupon(edit self, amount: Int, coupon: Coupon?) -> Int {
  if coupon is some(held) { amount - @call(:coupon_saving(amount, held)) } else { amount }
}

fn Run.basket_total(edit self, lines: [Line]) -> Int {
  count = if @fault == :skips_last_line { lines.size - 1 } else { lines.size }
  var total = 0
  for line in lines[..count] { total += @call(:line_total(line)) }
  total
}

fn Run.line_total(edit self, line: Line) -> Int {
  (price, units) = match line.deal {
    :full_price => (line.price, line.quantity)
    :percent_off(percent) => (@call(:sale_price(line.price, percent)), line.quantity)
    :three_for_two => (line.price, @call(:units_to_pay(line.quantity)))
  }

  amount = price * units
  counted = if @fault == :bulk_ignores_free_units { units } else { line.quantity }
  amount - @call(:bulk_saving(amount, counted))
}

fn Run.sale_price(edit self, price: Int, percent: Int) -> Int {
  if @fault == :rounds_price { return @call(:percent_of(price, 100 - percent)) }
  price - @call(:percent_of(price, percent))
}

fn Run.units_to_pay(self, quantity: Int) -> Int {
  free = if @fault == :one_free_unit { min(quantity / 3, 1) } else { quantity / 3 }
  quantity - free
}

fn Run.bulk_saving(edit self, amount: Int, quantity: Int) -> Int {
  is_bulk = if @fault == :bulk_needs_six { quantity > 5 } else { quantity >= 5 }
  if is_bulk { @call(:percent_of(amount, 10)) } else { 0 }
}

fn Run.member_saving(edit self, amount: Int, points: Int) -> Int {
  rate = @call(:member_rate(points))
  if rate == 0 { return 0 }
  saving = @call(:percent_of(amount, rate))
  if @fault == :no_cap { saving } else { min(saving, 800) }
}

fn Run.member_rate(self, points: Int) -> Int {
  counted = if @fault == :late_tiers { points - 1 } else { points }
  if counted >= 500 { 10 } else if counted >= 100 { 5 } else { 0 }
}

fn Run.coupon_saving(self, amount: Int, coupon: Coupon) -> Int {
  spent = if @fault == :minimum_after_coupon { amount - coupon.value } else { amount }
  if spent >= coupon.minimum { coupon.value } else { 0 }
}

fn Run.sales_tax(edit self, amount: Int, zone: Zone) -> Int {
  rate = @call(:tax_rate(zone))
  taxed = if @fault == :taxes_whole_dollars { amount.round_up(100) } else { amount }
  @call(:percent_of(taxed, rate))
}

fn Run.tax_rate(self, zone: Zone) -> Int {
  match zone {
    :local => 5
    :national => if @fault == :old_national_tax { 7 } else { 8 }
    :overseas => 0
  }
}

fn Run.delivery_fee(edit self, lines: List<Line>, goods: Int, zone: Zone, is_express: Bool) -> Int {
  grams = @call(:parcel_weight(lines))
  postage = @call(:postage(grams, zone))
  express = if is_express { @call(:express_fee(postage)) } else { 0 }
  if goods < 7500 { return postage + express }
  if @fault == :free_express { 0 } else { express }
}

fn Run.parcel_weight(edit self, lines: [Line]) -> Int {
  boxes = if @fault == :box_for_each_line { lines.size } else { 1 }
  var grams = 200 * boxes
  for line in lines { grams += @call(:line_weight(line)) }
  grams
}

fn Run.line_weight(self, line: Line) -> Int {
  skips_free = @fault == :weightless_free_units and line.deal is :three_for_two
  line.grams * if skips_free { line.quantity - line.quantity / 3 } else { line.quantity }
}

fn Run.postage(edit self, grams: Int, zone: Zone) -> Int {
  kilos = @call(:billed_kilos(grams))
  extra_kilos = if @fault == :first_kilo_twice { kilos } else { kilos - 1 }
  300 + extra_kilos * @call(:kilo_rate(zone))
}

fn Run.billed_kilos(self, grams: Int) -> Int {
  if @fault == :nearest_kilo { (grams + 500) / 1000 } else { grams.ceil_div(1000) }
}

fn Run.kilo_rate(self, zone: Zone) -> Int {
  match zone {
    :local => 50
    :national => 120
    :overseas => if @fault == :swapped_digits { 205 } else { 250 }
  }
}

fn Run.express_fee(edit self, postage: Int) -> Int {
  half = @call(:percent_of(postage, 50))
  if @fault == :floor_as_ceiling { min(half, 400) } else { max(half, 400) }
}

fn Run.percent_of(edit self, amount: Int, percent: Int) -> Int {
  hundredths = if @fault == :divides_first {
    amount / 100 * percent * 100
  } else {
    amount * percent
  }

  @call(:round_cents(hundredths))
}

fn Run.round_cents(self, hundredths: Int) -> Int {
  (hundredths + if @fault == :halves_go_down { 49 } else { 50 }) / 100
}
