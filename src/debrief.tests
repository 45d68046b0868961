// What the debrief's rows say, during a case and after it.
import random
import ./cases { Case }
import ./halving
import ./helpers { Player, chosen, dialog_words, escape, home, style_near }

test "opening what halving opened ties, and her debrief's rows are halving's" {
  var player = Player.new(1)
  for name in ["goods_total", "delivery_fee", "parcel_weight", "line_weight"] { player.visit(name) }
  (question, verdict_words) = player.accuse()
  expect not question.contains("closed") and verdict_words.contains("A tie.")
  _ = player.press("d")
  expect player.debrief_rows() == [
    "goods_total $29.65 right 31 → 13",
    "delivery_fee $3.50 wrong 13 → 8",
    "parcel_weight 1950 g wrong 8 → 4",
    "line_weight 1 300 g wrong 4 → 1",
  ]
  for row in 0..4 {
    expect player.debrief_details(row).ends_with("under it. No split was more even.")
  }

  expect dialog_words(player.press(escape)) == verdict_words
}

test "an opening that's no longer of a suspect is spare" {
  var player = Player.new(1)
  for name in ["sales_tax", "tax_rate", "delivery_fee", "goods_total", "parcel_weight"] {
    player.visit(name)
  }

  for use in [3, 2] { player.visit("line_weight", use) }
  player.visit("delivery_fee", keys: "h")
  player.visit("sales_tax")
  player.visit("line_weight", 2, "")
  expect player.accuse().1.contains("Halving wins this one.")
  expect dialog_words(player.press("d")).contains("7 openings, 2 spare, 0 mistaken marks, 1 hint ")
  expect player.debrief_rows() == [
    "sales_tax $1.48 right 31 → 27",
    "tax_rate 5% right spare",
    "delivery_fee $3.50 wrong 27 → 8 hint",
    "goods_total $29.65 right spare",
    "parcel_weight 1950 g wrong 8 → 4",
    "line_weight 3 750 g right 4 → 3",
    "line_weight 2 700 g wrong 3 → 1",
  ]

  expect player.debrief_details(0)
    == "It had 4 of the 31 suspects at or under it. Halving would have opened goods_total, with 18."
  expect player.debrief_details(1) == "Your earlier openings had set it aside."
  expect player.debrief_details(2)
    == "Its result should be $4.00. It had 8 of the 27 suspects at or under it. Halving would have opened basket_total, with 12."

  // Halving would have taken line_weight 1, which is only as even.
  expect player.debrief_details(5)
    == "It had 1 of the 4 suspects at or under it. No split was more even."
}

fn after_mistaken_marks() -> Player {
  var player = Player.new(1)
  player.visit("goods_total", keys: "\rwr")
  player.visit("delivery_fee", keys: "\rr")
  player.visit("sales_tax", keys: "\rw")
  (question, verdict_words) = player.accuse()
  expect question.contains("2 calls of its proof are closed.")
    and verdict_words.contains("is innocent.")
  player
}

test "the debrief points out the mistaken marks that stood, and starts on the first" {
  var player = after_mistaken_marks()
  expect chosen(player.press("d")).starts_with("delivery_fee")
  expect dialog_words(player.screen()).contains("3 openings, 1 spare, 2 mistaken marks, 0 hints")
  expect player.debrief_rows() == [
    "goods_total $29.65 right 31 → 13",
    "delivery_fee $3.50 wrong 13 → 8 marked right",
    "sales_tax $1.48 right spare marked wrong",
  ]

  _ = player.press(escape)
  expect chosen(player.press("d\r")).contains("delivery_fee $3.50") and player.app.dialog is none
}

test "nothing that she does after the accusation changes the debrief" {
  var player = after_mistaken_marks()
  page = dialog_words(player.press("d"))
  _ = player.press("\r")
  for name in ["delivery_fee", "goods_total", "postage"] {
    player.visit(name, keys: "\r{each("r", "w", "h")}")
  }

  expect dialog_words(player.press("d")) == page
}

test "an opening with no hint isn't judged, and nor is what depends on it, until she takes one" {
  var player = Player.new(1)
  player.visit("goods_total", keys: "\rh")
  player.visit("basket_total")
  player.visit("delivery_fee")
  player.visit("parcel_weight", keys: "\rh")
  player.visit("member_saving", keys: "\rh")
  expect dialog_words(player.press("d"))
    .contains("5 openings, 2 spare, 0 mistaken marks, 3 hints (going by hints)")
  expect player.debrief_rows() == [
    "goods_total $29.65 right 31 → 13 hint",
    "basket_total $32.95 ? spare",
    "delivery_fee $3.50 ? 13 → ?",
    "parcel_weight 1950 g wrong ? → ? hint",
    "member_saving $3.30 right spare hint",
  ]
  expect player.debrief_details(2)
    == "A hint, or your accusation, will show whether its result is right. It had 8 of the 13 suspects at or under it. No split was more even."
  expect player.debrief_details(3)
    .ends_with(" g. Whether it was a suspect depends on an earlier opening with no hint.")

  _ = player.press(escape)
  player.visit("delivery_fee", keys: "hd")
  expect player.debrief_rows()[2..4]
    == ["delivery_fee $3.50 wrong 13 → 8 hint", "parcel_weight 1950 g wrong 8 → 4 hint"]
}

test "an even split has its count with no hint, since that's the same either way" {
  var player = Player.new(1)
  player.visit("delivery_fee", keys: "\rh")
  player.visit("parcel_weight")
  expect chosen(player.press("d")) == "parcel_weight 1950 g ? 8 → 4"
}

test "after an even split, the next debrief row that isn't spare starts with its count" {
  var player = Player.new(1)
  player.visit("delivery_fee", keys: "\rh")
  player.visit("parcel_weight")
  for name in ["goods_total", "line_weight"] { player.visit(name, keys: "\rh") }
  _ = player.press("d")
  expect player.debrief_rows() == [
    "delivery_fee $3.50 wrong 31 → 8 hint",
    "parcel_weight 1950 g ? 8 → 4",
    "goods_total $29.65 right spare hint",
    "line_weight 1 300 g wrong 4 → ? hint",
  ]

  _ = player.press(escape)
  player.visit("parcel_weight", keys: "hd")
  expect player.debrief_rows()[3] == "line_weight 1 300 g wrong 4 → 1 hint"
}

// Returns the two sides of a row's arrow, or none if it has no arrow.
fn counts_in(row: Str) -> (Text, Text)? {
  parts = row.words().list()
  arrow = try parts.find("→")
  ("{parts[arrow - 1]}", "{parts[arrow + 1]}")
}

// Halving's openings come first, since their splits are often even. Random ones follow.
test "each debrief row starts with the last one's count, and no count is taken back" {
  set_time_limit(120s)
  number = each(1..=25)
  calls = Case.numbered(number).calls
  best = halving.solve(calls).openings.map(opening => opening.at)
  var rng = random.new(number)
  for hints in 0..=best.size {
    var player = Player.new(number)
    others = List.filled_by(4, _ => Size(1 + rng.below(calls.size - 1)))
    for place, at in best.first_items(hints + 1).list() + others {
      player.app.selected = at
      _ = player.press(
        if place < hints or (place > hints and rng.chance(0.5)) { "\rh" } else { "\r" }
      )
    }

    _ = player.press("d")
    during = player.debrief_rows()
    _ = player.press(escape)
    _ = player.press("ayd")
    after = player.debrief_rows()

    var shown = "{calls.size}", remaining = "{calls.size}"
    for place, row in during {
      (start, stop) = counts_in(row) else continue
      expect start == shown and (start == "?" or start == remaining)
      if counts_in(after[place]) is some((_, final)) { remaining = final }
      expect stop == "?" or stop == remaining
      shown = stop
    }
  }
}

test "during a case, a debrief row ends with her mark" {
  var player = Player.new(1)
  player.visit("sales_tax", keys: "\rh")
  player.visit("tax_rate", keys: "\rhr")
  expect dialog_words(player.press("d"))
    .contains("2 openings, 1 spare, 0 mistaken marks, 2 hints sales_tax")
  expect player.debrief_rows()
    == ["sales_tax $1.48 right 31 → 27 hint", "tax_rate 5% right spare hint ✓"]
  expect player.debrief_details(0).ends_with("Halving would have opened goods_total, with 18.")
}

test "a debrief row's mark goes when she rubs it out, and when she accuses" {
  var player = Player.new(2)
  player.visit("basket_total", keys: "\rhwd")
  expect player.debrief_rows() == ["basket_total $44.98 wrong 33 → 14 hint ✗"]
  _ = player.press(escape)
  expect chosen(player.press("wd")) == "basket_total $44.98 wrong 33 → 14 hint"
  _ = player.press(escape)
  _ = player.press("wayd")
  expect player.debrief_rows() == [
    "basket_total $44.98 wrong 33 → 14 hint",
    "line_total 1 $13.50 not opened",
    "line_total 2 $22.48 not opened",
    "line_total 3 $9.00 not opened",
  ]
}

test "during a case, a mark is called mistaken only once she has taken the call's hint" {
  var player = Player.new(1)
  player.visit("delivery_fee", keys: "\rr")
  player.visit("sales_tax")
  expect dialog_words(player.press("d"))
    .contains("2 openings, 0 spare, 0 mistaken marks, 0 hints (going by hints)")
  expect player.debrief_rows() == ["delivery_fee $3.50 ? 31 → ? ✓", "sales_tax $1.48 ? ? → ?"]

  _ = player.press("{home}\r")
  expect chosen(player.press("hd")) == "sales_tax $1.48 ? spare"
  expect dialog_words(player.screen())
    .contains("2 openings, 1 spare, 1 mistaken mark, 1 hint (going by hints)")
  expect player.debrief_rows()[0] == "delivery_fee $3.50 wrong 31 → 8 hint marked right ✓"
}

test "right is green and wrong is red, in the debrief and in halving's steps, and ? is neither" {
  var player = Player.new(1)
  for name in ["goods_total", "delivery_fee"] { player.visit(name, keys: "\rh") }
  player.visit("parcel_weight")
  during = player.press("d")
  expect style_near(during, "$29.65 right", "right").color == :green
  expect style_near(during, "$3.50 wrong", "wrong").color == :red
  expect style_near(during, "1950 g ?", "?").color is not (:green | :red)

  _ = player.press(escape)
  after = player.press("ay")
  expect style_near(after, "$29.65 right", "right").color == :green
  for step in ["$3.50 wrong", "1950 g wrong", "300 g wrong"] {
    expect style_near(after, step, "wrong").color == :red
  }
}
