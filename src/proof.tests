// A call's proof is that call and each call that it made. These tests follow it through the
// question before an accusation, the verdict and the debrief.
import ./app { App }
import ./helpers { Player, dialog_words, down, escape, left, question_words, right, up }

// In case 3, parcel_weight made four calls of line_weight, and the second is the guilty one.
test "the question before an accusation counts its proof's closed calls, guilty or not" {
  (keys, expected) = each(
    ("", "3 calls of its proof are closed."),
    ("/parcel\r", "5 calls of its proof are closed."),
    ("/parcel\r\rhw", "4 calls of its proof are closed."),
    ("/line_w\r\rn\rn\rn\r{left}", "1 call of its proof is closed."),
    ("/line_w\r", "1 call of its proof is closed."),
    ("/line_w\rn", "1 call of its proof is closed."),
    ("/line_w\rn\r", "were right. You get one"),
    ("/goods\r\r/delivery\r\r/sales\r\r{left}", "were right. You get one"),
  )
  var player = Player.new(3)
  expect question_words(player.press(keys + "a")).contains(expected)
  _ = player.press("y")
  expect player.app.work.outcome is not none
}

test "a right accusation of a closed call isn't proved, whichever count is lower" {
  count = each(0, 4, 5, 6)
  var player = Player.new(3)
  verdict_words =
    dialog_words(player.press("{down}\r".repeat(count) + down.repeat(32 - count) + "ay"))
  expect verdict_words.contains("You found it.")
  expect verdict_words.contains(
    "You opened {count} calls, and halving opened 5. You hadn't proved it."
  )
}

// In case 2, basket_total is guilty, and made three calls of line_total.
test "a proof needs each call that the accused made to be open, whatever her marks and hints" {
  (last, expected) = each(("", "You hadn't proved it."), ("\r", "You beat it!"))
  notes = each("", "r", "w", "h")
  var player = Player.new(2)
  _ = player.press("/basket\r\r{notes}{right}\r{notes}n\r{notes}n{last}{notes}{left}")
  expect dialog_words(player.press("ay")).contains("and halving opened 5. {expected}")
}

test "a blind guess isn't proved, and the debrief lists its proof" {
  var player = Player.new(2)
  player.visit("basket_total", keys: "")
  (question, verdict_words) = player.accuse()
  expect question.contains("4 calls of its proof are closed.")
    and verdict_words.contains("You found it.")
  expect verdict_words.contains("You opened 0 calls, and halving opened 5. You hadn't proved it.")
  page = dialog_words(player.press("d"))
  expect page.contains("0 openings, 0 spare,") and not page.contains("opened nothing")
  expect player.debrief_rows() == [
    "basket_total $44.98 not opened",
    "line_total 1 $13.50 not opened",
    "line_total 2 $22.48 not opened",
    "line_total 3 $9.00 not opened",
  ]
}

test "a short proof beats halving, and the next case starts with a clean record" {
  var player = Player.new(2)
  player.visit("basket_total")
  for use in [3, 1, 2] { player.visit("line_total", use) }
  player.visit("basket_total", keys: "")
  expect player.accuse().1.contains("You opened 4 calls, and halving opened 5. You beat it!")
  _ = player.press("d")
  expect player.debrief_rows() == [
    "basket_total $44.98 wrong 33 → 14",
    "line_total 3 $9.00 right 14 → 9",
    "line_total 1 $13.50 right 9 → 6",
    "line_total 2 $22.48 right 6 → 1",
  ]

  _ = player.press(escape)
  _ = player.press("c")
  expect player.app == App.new(3)
  verdict_words = player.accuse().1
  expect dialog_words(player.press("d")).contains("You opened nothing.")
    and player.debrief_rows().is_empty()
  expect dialog_words(player.press("\r")).contains("You opened nothing.")
    and dialog_words(player.press(escape)) == verdict_words
}

test "spare openings count towards a proof" {
  var player = Player.new(1415)
  player.visit("delivery_fee")
  player.visit("express_fee", keys: "{down}\r{down}\r{up}")
  expect player.accuse().1.contains("You opened 3 calls, and halving opened 4. You beat it!")
  _ = player.press("d")
  expect player.debrief_rows() == [
    "delivery_fee $10.60 right 34 → 23",
    "percent_of 3 $3.00 wrong spare",
    "round_cents 3 $3.00 right spare",
  ]
  expect player.debrief_details(1)
    == "Its result should be $3.30. Your earlier openings had set it aside."
}

test "the checkout's proof is the calls that it made" {
  (keys, closed, score, last_row) = each(
    (
      "",
      "1 call of its proof is closed.",
      "2 calls, and halving opened 5. You hadn't proved it.",
      "not opened",
    ),
    ("\r", "were right. You get", "3 calls, and halving opened 5. You beat it!", "right 24 → 1"),
  )
  var player = Player.new(9)
  for name in ["sales_tax", "delivery_fee"] { player.visit(name) }
  player.visit("goods_total", keys: keys)
  player.visit("checkout", keys: "")
  (question, verdict_words) = player.accuse()
  expect question.contains(closed)
    and verdict_words.contains("You found it.")
    and verdict_words.contains(score)
  _ = player.press("d")
  expect player.debrief_rows() == [
    "sales_tax $4.71 right 40 → 36",
    "delivery_fee $9.40 right 36 → 24",
    "goods_total $49.43 {last_row}",
  ]
}
