import ./shop { Order }

expect value(5, :cents) == "$0.05" and value(12_340, :cents) == "$123.40"
expect value(1, :units) == "1 unit" and value(4, :units) == "4 units"
expect value(950, :grams) == "950 g" and value(3, :kilos) == "3 kg" and value(8, :percent) == "8%"

const jam = Line { item: "jam", quantity: 5, price: 375, grams: 400, deal: :percent_off(10) }
const pens = Line { item: "pen", quantity: 3, price: 125, grams: 50, deal: :three_for_two }
const jam_row = "5 × jam     $3.75 400 g each 10% off"
const pen_row = "3 × pen     $1.25  50 g each 3 for 2"
const voucher = Coupon { value: 500, minimum: 4000 }
const voucher_row = "coupon $5.00, min. spend $40.00"

fn written(request: Request) -> Text { inputs(request).join("; ") }

test "every input of every routine is written out" {
  order = Order { lines: [jam, pens], points: 40, coupon: voucher, zone: :local, is_express: true }
  expect written(:checkout(order))
    == "{jam_row}; {pen_row}; 40 member points; {voucher_row}; zone local, express delivery"
  expect written(:goods_total([jam], 0, none)) == "{jam_row}; 0 member points; no coupon"
  expect written(:basket_total([jam, pens])) == "{jam_row}; {pen_row}"
  expect written(:line_total(jam)) == jam_row
  expect written(:sale_price(375, 10)) == "price $3.75; 10% off"
  expect written(:units_to_pay(7)) == "quantity 7"
  expect written(:bulk_saving(1685, 5)) == "amount $16.85; quantity 5"
  expect written(:member_saving(6316, 100)) == "amount $63.16; 100 member points"
  expect written(:member_rate(480)) == "480 member points"
  expect written(:coupon_saving(6000, voucher)) == "amount $60.00; {voucher_row}"
  expect written(:sales_tax(5500, :national)) == "amount $55.00; zone national"
  expect written(:tax_rate(:overseas)) == "zone overseas"
  expect written(:delivery_fee([pens], 250, :overseas, false))
    == "{pen_row}; goods $2.50; zone overseas, standard delivery"
  expect written(:parcel_weight([pens, jam])) == "{pen_row}; {jam_row}"
  expect written(:line_weight(pens)) == pen_row
  expect written(:postage(4000, :national)) == "weight 4000 g; zone national"
  expect written(:billed_kilos(950)) == "weight 950 g"
  expect written(:kilo_rate(:local)) == "zone local"
  expect written(:express_fee(660)) == "postage $6.60"
  expect written(:percent_of(375, 10)) == "amount $3.75; percent 10"
  expect written(:round_cents(10_205)) == "amount $1.0205"
}
