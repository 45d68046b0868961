import extra/term_ui as ui
import ./cases { Case }
import ./helpers {
  Player, call_pane_words, dialog_words, down, end, escape, left, page_down, question_words, right,
  set_aside, tall_screen, up, words,
}
import ./verdict

test "opening a call again, or the checkout, costs nothing" {
  var player = Player.new(3)
  expect words(player.press("\r{down}\r\r{down}\r{up}\r")).contains("Openings: 2")
}

// In case 3, line_weight leaves out the free mugs. That's row 32, under parcel_weight in row 30.
fn accuse_row(edit player: Player, row: Size) -> Text {
  dialog_words(player.press(down.repeat(row) + "ay"))
}

test "accusing the guilty call wins" {
  var player = Player.new(3)
  report = accuse_row(edit player, 32)
  expect report.contains("You found it. line_weight returned 1750 g instead of 2450 g")
  expect report.contains("The faulty routine was line_weight. It weighed only the units")
}

test "a call of the faulty routine is innocent if its result was right" {
  var player = Player.new(3)
  expect accuse_row(edit player, 33).contains("innocent. line_weight returned 1750 g, which is")
}

test "a call that only passed an error on was misled" {
  var player = Player.new(3)
  report = accuse_row(edit player, 30)
  expect report.contains(
    "misled by one that it made. parcel_weight returned 4900 g instead of 5600 g"
  )
  expect report.contains("but line_weight returned 1750 g instead of 2450 g.")
}

// In case 3, parcel_weight made four calls of line_weight, and the second is the guilty one.
test "the question counts the closed calls of the proof, whether or not the call is guilty" {
  (keys, expected) = each(
    ("", "3 calls of its proof are closed."),
    ("/parcel\r", "5 calls of its proof are closed."),
    ("/parcel\r\rhw", "4 calls of its proof are closed."),
    ("/line_w\r\rn\rn\rn\r{left}", "1 call of its proof is closed."),
    ("/line_w\r", "1 call of its proof is closed."),
    ("/line_w\rn", "1 call of its proof is closed."),
    ("/line_w\rn\r", "were right. You get one"),
    ("/goods\r\r/delivery\r\r/sales\r\r{left}", "were right. You get one"),
  )
  var player = Player.new(3)
  expect question_words(player.press(keys + "a")).contains(expected)
  _ = player.press("y")
  expect player.app.work.outcome is not none
}

test "an accusation can be called off" {
  var player = Player.new(3)
  _ = player.press("a" + each(escape, "n"))
  expect player.app.work.outcome is none and player.app.dialog is none
}

test "after the verdict, every call is open and there's no second accusation" {
  var player = Player.new(3)
  _ = accuse_row(edit player, 1)
  review = player.press(escape)
  expect ui.highlighted_text(review).contains("line_weight ◀")
  expect call_pane_words(review).contains("1750 g should be 2450 g Calls it made none ◀ This call")
  expect call_pane_words(player.press("{up}\ray")).contains("Result 800 g is right")
  expect player.app.work.outcome?.accused == 1 and player.app.work.openings.is_empty()
  expect words(player.press("v")).contains("That call is innocent.")
}

test "the next case starts fresh, and the first follows the last" {
  var player = Player.new(cases.case_count)
  _ = player.press("{down}\rayc")
  expect player.app == App.new(1)
}

test "the next case is the next number, from the verdict or from the tree" {
  var player = Player.new(3)
  _ = player.press("ay")
  _ = player.press(each("", escape))
  _ = player.press("c")
  expect player.app == App.new(4)
}

test "of several guilty calls, any one wins, and it's the one that she's then shown" {
  number = List
      .filled_by(200, at => at + 1)
      .first_where(other => verdict.guilty_calls(Case.numbered(other).calls).size > 1)
    else panic("a fault often strikes twice")
  for guilty in verdict.guilty_calls(Case.numbered(number).calls) {
    var player = Player.new(number)
    expect words(player.press(down.repeat(guilty) + "ay")).contains("You found it.")
    _ = player.press(escape)
    expect player.app.selected == guilty and player.app.dialog is none
  }
}

// The first guilty call here is use 3, in express_fee, and its error never reached the total.
test "after a wrong accusation she's shown halving's call, and each guilty call has its ◀" {
  var player = Player.new(1415)
  _ = player.press("ay")
  review = player.press(escape)
  expect call_pane_words(review).contains("percent_of · use 4 of 4")
  expect call_pane_words(review).contains("$3.84 should be $3.86")
  expect ui.highlighted_text(review).contains("percent_of ◀")

  earlier = player.press("N")
  expect call_pane_words(earlier).contains("percent_of · use 3 of 4")
  expect ui.highlighted_text(earlier).contains("percent_of ◀")
}

test "she's shown halving's call again when she brings the verdict back" {
  var player = Player.new(16)
  _ = player.press("ay")
  review = call_pane_words(player.press(escape))
  expect review.contains("percent_of · use 3 of 6") and review.contains("$2.60 should be $2.63")
  expect ui.highlighted_text(player.press(up.repeat(player.app.selected))).contains("checkout")
  _ = player.press("v")
  expect call_pane_words(player.press(escape)) == review
}

test "q quits from the tree, the help and the verdict, and only those offer it" {
  (keys, quits) = each(
    ("", true),
    ("?", true),
    ("ay", true),
    ("b", false),
    ("a", false),
    ("/", false),
    ("d", false),
    ("ayd", false),
  )
  var player = Player.new(3)
  expect words(player.press(keys)).contains("q quit") == quits
  _ = player.press("q")
  expect player.session.has_quit() == quits
}

test "the report sets her openings beside halving's" {
  (count, expected) = each(
    (1, "You opened 1 call, and halving opened 5. You beat it!"),
    (5, "You opened 5 calls, and halving opened 5. A tie."),
    (6, "You opened 6 calls, and halving opened 5. Halving wins this one."),
  )
  var player = Player.new(3)
  report =
    dialog_words(player.press("{down}\r".repeat(count - 1) + down.repeat(33 - count) + "\ray"))
  expect report.contains(expected)
  expect report.contains("basket_total $70.33 right 45 → 22")
  expect report.contains("line_weight 1750 g wrong 4 → 1")
}

test "a right accusation of a closed call isn't proved, whichever count is lower" {
  count = each(0, 4, 5, 6)
  var player = Player.new(3)
  report = dialog_words(player.press("{down}\r".repeat(count) + down.repeat(32 - count) + "ay"))
  expect report.contains("You found it.")
  expect report.contains("You opened {count} calls, and halving opened 5. You hadn't proved it.")
}

// In case 2, basket_total is guilty, and made three calls of line_total.
test "each call that it made has to be open too, and marks and hints make no difference" {
  (last, expected) = each(("", "You hadn't proved it."), ("\r", "You beat it!"))
  notes = each("", "r", "w", "h")
  var player = Player.new(2)
  _ = player.press("/basket\r\r{notes}{right}\r{notes}n\r{notes}n{last}{notes}{left}")
  expect dialog_words(player.press("ay")).contains("and halving opened 5. {expected}")
}

test "a wrong guess doesn't beat halving" {
  var player = Player.new(3)
  expect accuse_row(edit player, 0).contains("0 calls, and halving opened 5. Halving opens")
}

test "marks narrow the suspects, and can be taken back" {
  var player = Player.new(3)
  expect words(player.press(down)).contains("Calls · 45 suspects")
  expect call_pane_words(player.screen())
    .contains("leaves 28 suspects. If it's right, that leaves 17.")
  cleared = words(player.press("\rr{down}"))
  expect cleared.contains("17 suspects") and cleared.contains("goods_total $66.81 ✓")
  expect call_pane_words(player.screen()).contains(set_aside)
  expect words(player.press("/parcel\r\rw")).contains("Calls · 5 suspects")
  expect words(player.press("w")).contains("Calls · 17 suspects")
}

// In case 1, the first two calls of line_weight are guilty, and the third is innocent.
test "a true mark sets other calls aside, whether they're guilty or not" {
  var player = Player.new(1)
  marked = player.press("/line_weight\r\rw")
  expect call_pane_words(marked).contains("Result 300 g") and words(marked).contains("· 1 suspect ")

  (keys, judgment) =
    each(("n", "You found it."), ("nn", "That call is innocent."), (left, "misled"))
  expect call_pane_words(player.press(keys)).contains("open it. {set_aside}")
  expect words(player.press("ay")).contains(judgment)
}

test "a guilty call under one that's rightly marked right is set aside, and still wins" {
  var player = Player.new(1415)
  marked = player.press("/delivery_fee\r\rr")
  expect call_pane_words(marked).contains("Result $10.60") and words(marked).contains("23 suspects")
  expect call_pane_words(player.press("/express_fee\r{right}")).contains("open it. {set_aside}")
  expect words(player.press("ay")).contains("You found it.")
  expect call_pane_words(player.press(escape)).contains("percent_of · use 3 of 4")
}

test "a closed call can't be marked" {
  var player = Player.new(3)
  expect words(player.press(down + each("r", "w"))).contains("45 suspects")
}

test "a mistaken mark doesn't change the verdict" {
  var player = Player.new(3)
  expect words(player.press(down.repeat(32) + "\rray")).contains("You found it.")
}

test "the call that's judged is the one that she was asked about, whatever she has marked" {
  var player = Player.new(3)
  mark = each("r", "w")
  _ = player.press("/parcel\r\r{mark}{down}{down}\rw{left}")
  expect words(player.press("a")).contains("Accuse this call of parcel_weight?")
  expect dialog_words(player.press("y"))
    .contains("misled by one that it made. parcel_weight returned 4900 g")
}

test "before she opens anything, the only value on any page is the checkout's" {
  var player = Player.new(each(1..=10), tall_screen)
  for at in 1..player.app.work.call_count() {
    player.app.go_to(at)

    // These are the two totals in the header, and the checkout's row in the tree.
    page = words(player.press("rwh"))
    expect page.count("$") == 3
      and not [" g ", " kg ", "%", " units "].any(unit => page.contains(unit))
    search = words(player.press("/"))
    expect search.count("$") == 3 and search.count(" closed") == player.app.uses().0.size
  }
}

const keys_to_try = [
  up,
  down,
  down,
  down,
  left,
  right,
  page_down,
  end,
  "\t",
  escape,
  "\r",
  "\r",
  " ",
  "r",
  "w",
  "h",
  "n",
  "N",
  "/",
  "b",
  "?",
  "a",
  "y",
  "v",
  "c",
  "d",
  "e",
  "é",
]

test "under any keys and on any screen, the count is the number of calls she has seen" (
  number: cases.CaseNumber,
  columns: u8,
  rows: u8,
  choices: List<u8>,
) {
  set_time_limit(120s)
  var player = Player.new(number, (columns, rows))
  for choice in choices {
    before = copy player.app
    _ = player.press(keys_to_try[Int(choice) % keys_to_try.size])
    expect player.app.selected < player.app.work.call_count()

    if player.app.work.outcome is none {
      seen =
        List.filled_by(player.app.work.call_count(), at => player.app.work.look(at) is not none)
      expect player.app.work.openings.size == seen.count(is_seen => is_seen) - 1
    } else if before.work.outcome is not none {
      expect player.app.work == before.work
    }
  }
}

test "a student who halves by the screen's counts ties with halving" {
  set_time_limit(120s)
  var player = Player.new(each(1..=60))
  while player.app.suspects().total > 1 {
    suspects = player.app.suspects()
    candidates = List
      .filled_by(player.app.work.call_count(), at => Size(at))
      .filter(at => 0 < suspects.at_or_under[at] < suspects.total)
    best = candidates.min_by(at => (suspects.total - 2 * suspects.at_or_under[at]).abs())
    player.app.go_to(best else panic("there are two suspects"))
    is_right = call_pane_words(player.press("\rh")).contains(" is right ")
    _ = player.press(if is_right { "r" } else { "w" })
  }

  player.app.go_to(player.app.marks.findings(player.app.work.parents()).wrong)
  report = dialog_words(player.press("ay"))
  expect report.contains("You found it.") and report.contains("A tie.")
  expect report.contains("c next case")
}
