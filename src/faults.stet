// The faulty versions that a routine can be swapped for. Their code is in checkout.stet.
import ./routines { Routine }

// `story` finishes a sentence that begins with the routine's name.
pub table Fault           | routine: Routine | story: Str {
  taxes_delivery          | :checkout        | "charged sales tax on the delivery too."
  coupon_first            | :goods_total     | "took the coupon off before the member's saving."
  skips_last_line         | :basket_total    | "stopped one line early."
  bulk_ignores_free_units | :line_total      | "left free units out of the count for bulk_saving."
  rounds_price            | :sale_price      | "rounded the new price, and not the saving."
  one_free_unit           | :units_to_pay    | "never gave more than one free unit."
  bulk_needs_six          | :bulk_saving     | "tested for more than 5 units, and not 5 or more."
  no_cap                  | :member_saving   | "forgot its limit of $8.00."
  late_tiers              | :member_rate     | "needed one point too many for each rate."
  minimum_after_coupon    | :coupon_saving   | "tested the minimum spend after taking the coupon off."
  taxes_whole_dollars     | :sales_tax       | "rounded the amount up to whole dollars first."
  old_national_tax        | :tax_rate        | "still had last year's national rate of 7%."
  free_express            | :delivery_fee    | "waived the express fee along with the postage."
  box_for_each_line       | :parcel_weight   | "added a box for each line."
  weightless_free_units   | :line_weight     | "weighed only the units that were paid for."
  first_kilo_twice        | :postage         | "charged kilo_rate for the first kilo too."
  nearest_kilo            | :billed_kilos    | "rounded to the nearest kilo, and not up."
  swapped_digits          | :kilo_rate       | "had $2.05 for overseas, a typo for $2.50."
  floor_as_ceiling        | :express_fee     | "used min where it needed max."
  divides_first           | :percent_of      | "divided by 100 before multiplying, and lost the cents."
  halves_go_down          | :round_cents     | "rounded half a cent down."
}
