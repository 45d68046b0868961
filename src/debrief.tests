// Plays the debrief on the screen.
import random
import ./cases { Case }
import ./halving
import ./helpers {
  Player, call_pane_words, chosen, details_words, dialog_words, down, escape, home, tree_words, up,
  words,
}

test "opening what halving opened ties, and her rows are halving's" {
  var player = Player.new(1)
  for name in ["goods_total", "delivery_fee", "parcel_weight", "line_weight"] { player.visit(name) }
  (question, verdict_words) = player.accuse()
  expect not question.contains("closed") and verdict_words.contains("A tie.")
  _ = player.press("d")
  expect player.debrief_rows() == [
    "goods_total $29.65 right 31 → 13",
    "delivery_fee $3.50 wrong 13 → 8",
    "parcel_weight 1950 g wrong 8 → 4",
    "line_weight 1 300 g wrong 4 → 1",
  ]
  for row in 0..4 {
    expect player.debrief_details(row).ends_with("under it. No split was more even.")
  }

  expect dialog_words(player.press(escape)) == verdict_words
}

test "an opening that's no longer of a suspect is spare" {
  var player = Player.new(1)
  for name in ["sales_tax", "tax_rate", "delivery_fee", "goods_total", "parcel_weight"] {
    player.visit(name)
  }

  for use in [3, 2] { player.visit("line_weight", use) }
  player.visit("delivery_fee", keys: "h")
  player.visit("sales_tax")
  player.visit("line_weight", 2, "")
  expect player.accuse().1.contains("Halving wins this one.")
  expect dialog_words(player.press("d")).contains("7 openings, 2 spare, 0 mistaken marks, 1 hint ")
  expect player.debrief_rows() == [
    "sales_tax $1.48 right 31 → 27",
    "tax_rate 5% right spare",
    "delivery_fee $3.50 wrong 27 → 8 hint",
    "goods_total $29.65 right spare",
    "parcel_weight 1950 g wrong 8 → 4",
    "line_weight 3 750 g right 4 → 3",
    "line_weight 2 700 g wrong 3 → 1",
  ]

  expect player.debrief_details(0)
    == "It had 4 of the 31 suspects at or under it. Halving would have opened goods_total, with 18."
  expect player.debrief_details(1) == "Your earlier openings had set it aside."
  expect player.debrief_details(2)
    == "Its result should be $4.00. It had 8 of the 27 suspects at or under it. Halving would have opened basket_total, with 12."

  // Halving would have taken line_weight 1, which is only as even.
  expect player.debrief_details(5)
    == "It had 1 of the 4 suspects at or under it. No split was more even."
}

fn after_mistaken_marks() -> Player {
  var player = Player.new(1)
  player.visit("goods_total", keys: "\rwr")
  player.visit("delivery_fee", keys: "\rr")
  player.visit("sales_tax", keys: "\rw")
  (question, verdict_words) = player.accuse()
  expect question.contains("2 calls of its proof are closed.")
    and verdict_words.contains("is innocent.")
  player
}

test "the debrief points out the mistaken marks that stood, and starts on the first" {
  var player = after_mistaken_marks()
  expect chosen(player.press("d")).starts_with("delivery_fee")
  expect dialog_words(player.screen()).contains("3 openings, 1 spare, 2 mistaken marks, 0 hints")
  expect player.debrief_rows() == [
    "goods_total $29.65 right 31 → 13",
    "delivery_fee $3.50 wrong 13 → 8 marked right",
    "sales_tax $1.48 right spare marked wrong",
  ]

  _ = player.press(escape)
  expect chosen(player.press("d\r")).contains("delivery_fee $3.50") and player.app.dialog is none
}

test "nothing that she does after the accusation changes the debrief" {
  var player = after_mistaken_marks()
  page = dialog_words(player.press("d"))
  _ = player.press("\r")
  for name in ["delivery_fee", "goods_total", "postage"] {
    player.visit(name, keys: "\r{each("r", "w", "h")}")
  }

  expect dialog_words(player.press("d")) == page
}

fn Player.open_everything(edit self) { _ = @press("{down}\r".repeat(@app.work.call_count() - 1)) }

test "a long debrief scrolls, and Escape returns to the tree as it was" {
  var player = Player.new(3)
  player.open_everything()
  player.visit("line_weight", 2, "ay")
  tree = player.press(escape)
  expect dialog_words(player.press("d")).contains("44 openings, 39 spare,")
  expect chosen(player.press(down.repeat(43))) == "round_cents 8 $3.34 right spare"
  rows = player.debrief_rows()
  expect rows.size == 44 and rows.count(row => row.ends_with(" spare")) == 39
  expect rows.filter(row => not row.ends_with(" spare")) == [
    "goods_total $66.81 right 45 → 17",
    "delivery_fee $9.00 wrong 17 → 12",
    "parcel_weight 4900 g wrong 12 → 5",
    "line_weight 1 800 g right 5 → 4",
    "line_weight 2 1750 g wrong 4 → 1",
  ]
  expect player.press(escape).runs() == tree.runs()
  expect call_pane_words(tree).contains("line_weight · use 2 of 4")
}

test "a mistaken mark far down the list is in view from the start" {
  var player = Player.new(3)
  player.open_everything()
  expect chosen(player.press("hwayd")) == "round_cents 8 $3.34 right spare hint marked wrong"
}

test "Enter brings the call into view in the tree, whichever pane had the focus" {
  var player = Player.new(3)
  player.open_everything()
  _ = player.press("{home}{each("", "\t")}ayd{down.repeat(43)}")
  tree = player.press("\r")
  expect tree_words(tree).contains("percent_of $3.34 round_cents $3.34")
  expect call_pane_words(tree).contains("round_cents · use 8 of 8")
}

test "both footers offer the debrief, but only after the accusation" {
  var player = Player.new(3)
  expect not words(player.screen()).contains("debrief")
  expect dialog_words(player.press("ay")).contains("d debrief q quit")
  expect words(player.press(escape)).ends_with("d debrief / search b rules ? help q quit")
}

test "on any screen, she can choose any row and go to it, from the verdict or the tree" {
  set_time_limit(120s)
  var player = Player.new(3, each((80, 24), (79, 23), (40, 10), (20, 6), (10, 3)))
  way_in = each("vd", "d")
  player.open_everything()
  _ = player.press("ay{escape}")
  for row in 0..44 {
    _ = player.press("{way_in}{down.repeat(row + 1)}{if row < 43 { up } else { "" }}\r")
    expect player.app.selected == row + 1 and player.app.dialog is none
  }
}

test "on a small screen, the chosen row is still in view" {
  var player = Player.new(3, each((79, 23), (60, 15), (40, 10), (30, 8), (24, 7), (24, 6)))
  player.open_everything()
  _ = player.press("ayd")
  for at in 1..45 {
    expect chosen(player.screen()).starts_with(player.app.work.routine(at).name)
    _ = player.press(down)
  }
}

test "before she opens anything, the debrief says so, and Enter doesn't reach the tree" {
  var player = Player.new(1)
  tree = player.press(down)
  page = dialog_words(player.press("d"))
  expect page.contains("You opened nothing.") and dialog_words(player.press("\r")) == page
  expect player.press(escape).runs() == tree.runs()
  expect call_pane_words(tree).contains(" goods_total Closed.")
  expect words(tree).contains("Openings: 0")
}

test "during a case, the debrief starts on her latest opening, and Enter goes to a row's call" {
  var player = Player.new(1)
  for name in ["goods_total", "delivery_fee"] { player.visit(name, keys: "\rh") }
  frame = player.press("d")
  expect chosen(frame) == "delivery_fee $3.50 wrong 13 → 8 hint"
  expect details_words(frame).starts_with("Its result should be $4.00.")
  expect player.debrief_rows()
    == ["goods_total $29.65 right 31 → 13 hint", "delivery_fee $3.50 wrong 13 → 8 hint"]

  tree = player.press("{up}\r")
  expect player.app.dialog is none and call_pane_words(tree).contains(" goods_total Purpose")
  expect words(tree).contains("Openings: 2")
}

test "looking after each opening changes neither the verdict nor where the debrief then starts" {
  var player = Player.new(1)
  for name in ["goods_total", "delivery_fee", "parcel_weight", "line_weight"] {
    player.visit(name, keys: "\rh")
    expect chosen(player.press("d")).starts_with(name)
    _ = player.press(escape)
  }

  expect player.accuse().1.contains("You opened 4 calls with 4 hints, and halving opened 4. A tie.")
  expect chosen(player.press("d")).starts_with("goods_total")
}

test "her latest opening is in view, however long the list is" {
  var player = Player.new(3)
  _ = player.press("{down}\rh".repeat(44))
  expect dialog_words(player.press("d"))
    .contains("44 openings, 39 spare, 0 mistaken marks, 44 hints ")
  expect chosen(player.screen()) == "round_cents 8 $3.34 right spare hint"
  tree = player.press("{up.repeat(43)}\r")
  expect player.app.dialog is none and call_pane_words(tree).contains(" goods_total Purpose")
  expect chosen(player.press("d")) == "round_cents 8 $3.34 right spare hint"
}

test "an opening with no hint isn't judged, and nor is what depends on it, until she takes one" {
  var player = Player.new(1)
  player.visit("goods_total", keys: "\rh")
  player.visit("basket_total")
  player.visit("delivery_fee")
  player.visit("parcel_weight", keys: "\rh")
  player.visit("member_saving", keys: "\rh")
  expect dialog_words(player.press("d"))
    .contains("5 openings, 2 spare, 0 mistaken marks, 3 hints (going by hints)")
  expect player.debrief_rows() == [
    "goods_total $29.65 right 31 → 13 hint",
    "basket_total $32.95 ? spare",
    "delivery_fee $3.50 ? 13 → ?",
    "parcel_weight 1950 g wrong ? → ? hint",
    "member_saving $3.30 right spare hint",
  ]
  expect player.debrief_details(2)
    == "A hint, or your accusation, will show whether its result is right. It had 8 of the 13 suspects at or under it. No split was more even."
  expect player.debrief_details(3)
    .ends_with(" g. Whether it was a suspect depends on an earlier opening with no hint.")

  _ = player.press(escape)
  player.visit("delivery_fee", keys: "hd")
  expect player.debrief_rows()[2..4]
    == ["delivery_fee $3.50 wrong 13 → 8 hint", "parcel_weight 1950 g wrong 8 → 4 hint"]
}

test "an even split has its count with no hint, since that's the same either way" {
  var player = Player.new(1)
  player.visit("delivery_fee", keys: "\rh")
  player.visit("parcel_weight")
  expect chosen(player.press("d")) == "parcel_weight 1950 g ? 8 → 4"
}

test "the next row that isn't spare starts with an even split's count" {
  var player = Player.new(1)
  player.visit("delivery_fee", keys: "\rh")
  player.visit("parcel_weight")
  for name in ["goods_total", "line_weight"] { player.visit(name, keys: "\rh") }
  _ = player.press("d")
  expect player.debrief_rows() == [
    "delivery_fee $3.50 wrong 31 → 8 hint",
    "parcel_weight 1950 g ? 8 → 4",
    "goods_total $29.65 right spare hint",
    "line_weight 1 300 g wrong 4 → ? hint",
  ]

  _ = player.press(escape)
  player.visit("parcel_weight", keys: "hd")
  expect player.debrief_rows()[3] == "line_weight 1 300 g wrong 4 → 1 hint"
}

// Returns the two sides of a row's arrow, or none if it has no arrow.
fn counts_in(row: Str) -> (Text, Text)? {
  parts = row.words().list()
  arrow = try parts.find("→")
  ("{parts[arrow - 1]}", "{parts[arrow + 1]}")
}

// Halving's openings come first, since their splits are often even. Random ones follow.
test "each row starts with the count that the last one ended with, and no count is taken back" {
  set_time_limit(120s)
  number = each(1..=25)
  calls = Case.numbered(number).calls
  best = halving.solve(calls).openings.map(opening => opening.at)
  var rng = random.new(number)
  for hints in 0..=best.size {
    var player = Player.new(number)
    others = List.filled_by(4, _ => Size(1 + rng.below(calls.size - 1)))
    for place, at in best.first_items(hints + 1).list() + others {
      player.app.selected = at
      _ = player.press(
        if place < hints or (place > hints and rng.chance(0.5)) { "\rh" } else { "\r" }
      )
    }

    _ = player.press("d")
    during = player.debrief_rows()
    _ = player.press(escape)
    _ = player.press("ayd")
    after = player.debrief_rows()

    var shown = "{calls.size}", remaining = "{calls.size}"
    for place, row in during {
      (start, stop) = counts_in(row) else continue
      expect start == shown and (start == "?" or start == remaining)
      if counts_in(after[place]) is some((_, final)) { remaining = final }
      expect stop == "?" or stop == remaining
      shown = stop
    }
  }
}

test "d opens no debrief from the help, the rule book, a search or the question" {
  var player = Player.new(1)
  player.visit("goods_total")
  page = player.press(each("?", "b", "a"))
  expect player.press("d").runs() == page.runs()
  _ = player.press(escape)
  _ = player.press("/d")
  expect player.app.dialog == :search and player.app.search.text == "d"
}

test "during a case, a row ends with her mark" {
  var player = Player.new(1)
  player.visit("sales_tax", keys: "\rh")
  player.visit("tax_rate", keys: "\rhr")
  expect dialog_words(player.press("d"))
    .contains("2 openings, 1 spare, 0 mistaken marks, 2 hints sales_tax")
  expect player.debrief_rows()
    == ["sales_tax $1.48 right 31 → 27 hint", "tax_rate 5% right spare hint ✓"]
  expect player.debrief_details(0).ends_with("Halving would have opened goods_total, with 18.")
}

test "a row's mark goes when she rubs it out, and when she accuses" {
  var player = Player.new(2)
  player.visit("basket_total", keys: "\rhwd")
  expect player.debrief_rows() == ["basket_total $44.98 wrong 33 → 14 hint ✗"]
  _ = player.press(escape)
  expect chosen(player.press("wd")) == "basket_total $44.98 wrong 33 → 14 hint"
  _ = player.press(escape)
  _ = player.press("wayd")
  expect player.debrief_rows() == [
    "basket_total $44.98 wrong 33 → 14 hint",
    "line_total 1 $13.50 not opened",
    "line_total 2 $22.48 not opened",
    "line_total 3 $9.00 not opened",
  ]
}

test "during a case, a mark is called mistaken only once she has taken the call's hint" {
  var player = Player.new(1)
  player.visit("delivery_fee", keys: "\rr")
  player.visit("sales_tax")
  expect dialog_words(player.press("d"))
    .contains("2 openings, 0 spare, 0 mistaken marks, 0 hints (going by hints)")
  expect player.debrief_rows() == ["delivery_fee $3.50 ? 31 → ? ✓", "sales_tax $1.48 ? ? → ?"]

  _ = player.press("{home}\r")
  expect chosen(player.press("hd")) == "sales_tax $1.48 ? spare"
  expect dialog_words(player.screen())
    .contains("2 openings, 1 spare, 1 mistaken mark, 1 hint (going by hints)")
  expect player.debrief_rows()[0] == "delivery_fee $3.50 wrong 31 → 8 hint marked right ✓"
}

// Both play in one session, since a look could also leave a list scrolled or a pane focused.
test "a student who keeps looking ends with the same case and debrief as one who never does" {
  set_time_limit(120s)
  number = each(1..=6)
  var looker = Player.new(number), other = Player.new(number), rng = random.new(number)
  for _ in 0..25 {
    keys = "{down}\r{["", "h", "r", "w", "hr", "hw"][rng.below(6)]}"
    _ = looker.press("{keys}d")
    _ = looker.press("{up.repeat(rng.below(4))}{["", "r", "w", "h", " ", "a", "d"][rng.below(7)]}")
    expect looker.press(escape).runs() == other.press(keys).runs()
    expect looker.app.work == other.app.work and looker.app.marks == other.app.marks
  }

  for keys in ["a", "y", "d", down, "\r", "d"] {
    expect looker.press(keys).runs() == other.press(keys).runs()
  }

  expect looker.app == other.app
}

test "during a case, her latest opening is in view on a small screen, and she can go to any row" {
  set_time_limit(120s)
  var player = Player.new(3, each((80, 24), (79, 23), (40, 10), (24, 6)))
  player.open_everything()
  for back in [0, 1, 20, 43] {
    expect chosen(player.press("d")).starts_with("round_cents")
    _ = player.press("{up.repeat(back)}\r")
    expect player.app.selected == 44 - back and player.app.dialog is none
  }
}

test "the longest heading isn't cut off" {
  var player = Player.new(2102)
  _ = player.press("{down}\rhw".repeat(50))
  expect dialog_words(player.press("{down}\rd"))
    .contains(" mistaken marks, 50 hints (going by hints) ")
  expect dialog_words(player.screen()).contains("51 openings, ")
}
