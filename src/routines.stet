// The checkout program that the student investigates. Its routines call each other only through
// `Run.call`, which records each call as it happens.
import ./shop { Line }

// A routine, with the inputs that it's called on.
pub type Request =
  | basket_total(List<Line>)
  | line_total(Line)
  | sale_price(price: Int, percent: Int)
  | units_to_pay(quantity: Int)
  | bulk_discount(amount: Int, quantity: Int)
  | percent_of(amount: Int, percent: Int)
  | round_cents(hundredths: Int)

pub type Routine =
  | basket_total
  | line_total
  | sale_price
  | units_to_pay
  | bulk_discount
  | percent_of
  | round_cents

pub fn Request.routine(self) -> Routine {
  match self {
    :basket_total(_) => :basket_total
    :line_total(_) => :line_total
    :sale_price(_, _) => :sale_price
    :units_to_pay(_) => :units_to_pay
    :bulk_discount(_, _) => :bulk_discount
    :percent_of(_, _) => :percent_of
    :round_cents(_) => :round_cents
  }
}

// One call in a run. `parent` is the position of the call that made it.
pub data Record { request: Request, result: Int, parent: Size? }

type Run { records: List<Record> = [], current: Size? = none }

// Runs a routine, and returns that call and every call under it, in the order they began.
pub fn record(request: Request) -> List<Record> {
  var run = Run {}
  _ = run.call(request)
  run.records
}

fn Run.call(edit self, request: Request) -> Int {
  (at, parent) = (@records.size, @current)
  @records.push(Record { request, result: 0, parent })
  @current = at
  value = @perform(request)
  @current = parent
  @records[at].result = value
  value
}

fn Run.perform(edit self, request: Request) -> Int {
  match request {
    :basket_total(lines) => @basket_total(lines)
    :line_total(line) => @line_total(line)
    :sale_price(price, percent) => @sale_price(price, percent)
    :units_to_pay(quantity) => units_to_pay(quantity)
    :bulk_discount(amount, quantity) => @bulk_discount(amount, quantity)
    :percent_of(amount, percent) => @percent_of(amount, percent)
    :round_cents(hundredths) => round_cents(hundredths)
  }
}

fn Run.basket_total(edit self, lines: [Line]) -> Int {
  var total = 0
  for line in lines { total += @call(:line_total(line)) }
  total
}

fn Run.line_total(edit self, line: Line) -> Int {
  (price, units) = match line.deal {
    :full_price => (line.price, line.quantity)
    :percent_off(percent) => (@call(:sale_price(line.price, percent)), line.quantity)
    :three_for_two => (line.price, @call(:units_to_pay(line.quantity)))
  }

  amount = price * units
  amount - @call(:bulk_discount(amount, line.quantity))
}

fn Run.sale_price(edit self, price: Int, percent: Int) -> Int {
  price - @call(:percent_of(price, percent))
}

fn units_to_pay(quantity: Int) -> Int { quantity - quantity / 3 }

fn Run.bulk_discount(edit self, amount: Int, quantity: Int) -> Int {
  if quantity >= 5 { @call(:percent_of(amount, 10)) } else { 0 }
}

fn Run.percent_of(edit self, amount: Int, percent: Int) -> Int {
  @call(:round_cents(amount * percent))
}

fn round_cents(hundredths: Int) -> Int { (hundredths + 50) / 100 }
