// The checkout's routines: what each is for, and the inputs that it takes.
import ./shop { Coupon, Line, Order, Zone }

pub type Unit = cents | grams | kilos | units | percent

// A student judges a result by its purpose, so each gives the whole rule. It names another routine
// wherever it leaves a part to that one, and names any amount that it works out and hands to it.
pub table Routine | unit: Unit | purpose: Str {
  checkout        | :cents     | "goods_total, plus sales_tax on the goods alone, plus delivery_fee on those goods."
  goods_total     | :cents     | "basket_total, less member_saving on that. Then less coupon_saving on what's left."
  basket_total    | :cents     | "Adds up line_total for every line."
  line_total      | :cents     | "Price times quantity, using sale_price or units_to_pay if there's a deal. Then less bulk_saving on that cost. Free units count in its quantity, but not in its amount."
  sale_price      | :cents     | "The price, less percent_of it."
  units_to_pay    | :units     | "Under 3 for 2, every third unit is free."
  bulk_saving     | :cents     | "For 5 units or more, 10 percent_of the amount. Otherwise nothing."
  member_saving   | :cents     | "percent_of the amount at the member_rate, but at most $8.00."
  member_rate     | :percent   | "5% from 100 points, and 10% from 500. Below 100, it's 0%."
  coupon_saving   | :cents     | "The coupon's value, if the amount reaches its minimum spend. Otherwise nothing."
  sales_tax       | :cents     | "percent_of the amount at the zone's tax_rate."
  tax_rate        | :percent   | "Local 5%, national 8%, overseas 0%."
  delivery_fee    | :cents     | "postage on parcel_weight, which is free for goods of $75.00 or more. Express adds express_fee on the full postage, even if that's free."
  parcel_weight   | :grams     | "Adds up line_weight for every line, plus 200 g for the one box."
  line_weight     | :grams     | "The weight of all the line's units, free or not."
  postage         | :cents     | "$3.00, plus kilo_rate for each of the billed_kilos after the first."
  billed_kilos    | :kilos     | "The weight, rounded up to whole kilos."
  kilo_rate       | :cents     | "Local $0.50, national $1.20, overseas $2.50."
  express_fee     | :cents     | "50 percent_of the postage, but at least $4.00."
  percent_of      | :cents     | "That percent of the amount, to the nearest cent. Half a cent goes up."
  round_cents     | :cents     | "Rounds to the nearest cent. Half a cent goes up."
}

// A routine, with the inputs that it's called on.
pub type Request =
  | checkout(Order)
  | goods_total(lines: List<Line>, points: Int, coupon: Coupon?)
  | basket_total(List<Line>)
  | line_total(Line)
  | sale_price(price: Int, percent: Int)
  | units_to_pay(quantity: Int)
  | bulk_saving(amount: Int, quantity: Int)
  | member_saving(amount: Int, points: Int)
  | member_rate(points: Int)
  | coupon_saving(amount: Int, coupon: Coupon)
  | sales_tax(amount: Int, zone: Zone)
  | tax_rate(Zone)
  | delivery_fee(lines: List<Line>, goods: Int, zone: Zone, is_express: Bool)
  | parcel_weight(List<Line>)
  | line_weight(Line)
  | postage(grams: Int, zone: Zone)
  | billed_kilos(grams: Int)
  | kilo_rate(Zone)
  | express_fee(postage: Int)
  | percent_of(amount: Int, percent: Int)
  | round_cents(hundredths: Int)

pub fn Request.routine(self) -> Routine {
  match self {
    :checkout(_) => :checkout
    :goods_total(_, _, _) => :goods_total
    :basket_total(_) => :basket_total
    :line_total(_) => :line_total
    :sale_price(_, _) => :sale_price
    :units_to_pay(_) => :units_to_pay
    :bulk_saving(_, _) => :bulk_saving
    :member_saving(_, _) => :member_saving
    :member_rate(_) => :member_rate
    :coupon_saving(_, _) => :coupon_saving
    :sales_tax(_, _) => :sales_tax
    :tax_rate(_) => :tax_rate
    :delivery_fee(_, _, _, _) => :delivery_fee
    :parcel_weight(_) => :parcel_weight
    :line_weight(_) => :line_weight
    :postage(_, _) => :postage
    :billed_kilos(_) => :billed_kilos
    :kilo_rate(_) => :kilo_rate
    :express_fee(_) => :express_fee
    :percent_of(_, _) => :percent_of
    :round_cents(_) => :round_cents
  }
}
