// Opening the debrief, moving through it and leaving it, none of which costs her anything.
import random
import ./helpers {
  Player, call_pane_words, chosen, details_words, dialog_words, down, escape, home, tree_words, up,
  words,
}

fn Player.open_everything(edit self) { _ = @press("{down}\r".repeat(@app.work.call_count() - 1)) }

test "a long debrief scrolls, and Escape returns to the tree as it was" {
  var player = Player.new(3)
  player.open_everything()
  player.visit("line_weight", 2, "ay")
  tree = player.press(escape)
  expect dialog_words(player.press("d")).contains("44 openings, 39 spare,")
  expect chosen(player.press(down.repeat(43))) == "round_cents 8 $3.34 right spare"
  rows = player.debrief_rows()
  expect rows.size == 44 and rows.count(row => row.ends_with(" spare")) == 39
  expect rows.filter(row => not row.ends_with(" spare")) == [
    "goods_total $66.81 right 45 → 17",
    "delivery_fee $9.00 wrong 17 → 12",
    "parcel_weight 4900 g wrong 12 → 5",
    "line_weight 1 800 g right 5 → 4",
    "line_weight 2 1750 g wrong 4 → 1",
  ]
  expect player.press(escape).runs() == tree.runs()
  expect call_pane_words(tree).contains("line_weight · use 2 of 4")
}

test "a mistaken mark far down the debrief is in view from the start" {
  var player = Player.new(3)
  player.open_everything()
  expect chosen(player.press("hwayd")) == "round_cents 8 $3.34 right spare hint marked wrong"
}

test "Enter in the debrief brings the call into view in the tree, whichever pane had the focus" {
  var player = Player.new(3)
  player.open_everything()
  _ = player.press("{home}{each("", "\t")}ayd{down.repeat(43)}")
  tree = player.press("\r")
  expect tree_words(tree).contains("percent_of $3.34 round_cents $3.34")
  expect call_pane_words(tree).contains("round_cents · use 8 of 8")
}

test "the tree and the verdict offer the debrief, but only after the accusation" {
  var player = Player.new(3)
  expect not words(player.screen()).contains("debrief")
  expect dialog_words(player.press("ay")).contains("d debrief q quit")
  expect words(player.press(escape)).ends_with("d debrief / search b rules ? help q quit")
}

test "on any screen, she can go to any row of the debrief, from the verdict or the tree" {
  set_time_limit(120s)
  var player = Player.new(3, each((80, 24), (79, 23), (40, 10), (20, 6), (10, 3)))
  way_in = each("vd", "d")
  player.open_everything()
  _ = player.press("ay{escape}")
  for row in 0..44 {
    _ = player.press("{way_in}{down.repeat(row + 1)}{if row < 43 { up } else { "" }}\r")
    expect player.app.selected == row + 1 and player.app.dialog is none
  }
}

test "on a small screen, the debrief's chosen row is still in view" {
  var player = Player.new(3, each((79, 23), (60, 15), (40, 10), (30, 8), (24, 7), (24, 6)))
  player.open_everything()
  _ = player.press("ayd")
  for at in 1..45 {
    expect chosen(player.screen()).starts_with(player.app.work.routine(at).name)
    _ = player.press(down)
  }
}

test "before she opens anything, the debrief says so, and Enter doesn't reach the tree" {
  var player = Player.new(1)
  tree = player.press(down)
  page = dialog_words(player.press("d"))
  expect page.contains("You opened nothing.") and dialog_words(player.press("\r")) == page
  expect player.press(escape).runs() == tree.runs()
  expect call_pane_words(tree).contains(" goods_total Closed.")
  expect words(tree).contains("Openings: 0")
}

test "during a case, the debrief starts on her latest opening, and Enter goes to a row's call" {
  var player = Player.new(1)
  for name in ["goods_total", "delivery_fee"] { player.visit(name, keys: "\rh") }
  frame = player.press("d")
  expect chosen(frame) == "delivery_fee $3.50 wrong 13 → 8 hint"
  expect details_words(frame).starts_with("Its result should be $4.00.")
  expect player.debrief_rows()
    == ["goods_total $29.65 right 31 → 13 hint", "delivery_fee $3.50 wrong 13 → 8 hint"]

  tree = player.press("{up}\r")
  expect player.app.dialog is none and call_pane_words(tree).contains(" goods_total Purpose")
  expect words(tree).contains("Openings: 2")
}

test "a debrief after each opening changes neither the verdict nor where the last one starts" {
  var player = Player.new(1)
  for name in ["goods_total", "delivery_fee", "parcel_weight", "line_weight"] {
    player.visit(name, keys: "\rh")
    expect chosen(player.press("d")).starts_with(name)
    _ = player.press(escape)
  }

  expect player.accuse().1.contains("You opened 4 calls with 4 hints, and halving opened 4. A tie.")
  expect chosen(player.press("d")).starts_with("goods_total")
}

test "her latest opening is in view, however long the debrief is" {
  var player = Player.new(3)
  _ = player.press("{down}\rh".repeat(44))
  expect dialog_words(player.press("d"))
    .contains("44 openings, 39 spare, 0 mistaken marks, 44 hints ")
  expect chosen(player.screen()) == "round_cents 8 $3.34 right spare hint"
  tree = player.press("{up.repeat(43)}\r")
  expect player.app.dialog is none and call_pane_words(tree).contains(" goods_total Purpose")
  expect chosen(player.press("d")) == "round_cents 8 $3.34 right spare hint"
}

test "d opens no debrief from the help, the rule book, a search or the question" {
  var player = Player.new(1)
  player.visit("goods_total")
  page = player.press(each("?", "b", "a"))
  expect player.press("d").runs() == page.runs()
  _ = player.press(escape)
  _ = player.press("/d")
  expect player.app.dialog == :search and player.app.search.text == "d"
}

// Both play in one session, since a look could also leave a list scrolled or a pane focused.
test "a student who keeps looking at the debrief ends just as one who never does" {
  set_time_limit(120s)
  number = each(1..=6)
  var looker = Player.new(number), other = Player.new(number), rng = random.new(number)
  for _ in 0..25 {
    keys = "{down}\r{["", "h", "r", "w", "hr", "hw"][rng.below(6)]}"
    _ = looker.press("{keys}d")
    _ = looker.press("{up.repeat(rng.below(4))}{["", "r", "w", "h", " ", "a", "d"][rng.below(7)]}")
    expect looker.press(escape).runs() == other.press(keys).runs()
    expect looker.app.work == other.app.work and looker.app.marks == other.app.marks
  }

  for keys in ["a", "y", "d", down, "\r", "d"] {
    expect looker.press(keys).runs() == other.press(keys).runs()
  }

  expect looker.app == other.app
}

test "during a case, a small debrief shows her latest opening, and she can go to any row" {
  set_time_limit(120s)
  var player = Player.new(3, each((80, 24), (79, 23), (40, 10), (24, 6)))
  player.open_everything()
  for back in [0, 1, 20, 43] {
    expect chosen(player.press("d")).starts_with("round_cents")
    _ = player.press("{up.repeat(back)}\r")
    expect player.app.selected == 44 - back and player.app.dialog is none
  }
}

test "the debrief's longest heading isn't cut off" {
  var player = Player.new(2102)
  _ = player.press("{down}\rhw".repeat(50))
  expect dialog_words(player.press("{down}\rd"))
    .contains(" mistaken marks, 50 hints (going by hints) ")
  expect dialog_words(player.screen()).contains("51 openings, ")
}
