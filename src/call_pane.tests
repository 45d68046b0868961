// The selected call's pane: what it shows when it's closed, open, hinted or judged.
import ./cases { Case }
import ./faults { Fault }
import ./helpers {
  Player, after_accusing, call_pane_words, chosen, down, end, first_case_with, squeezed, up, words,
}
import ./models/plain_calls { due, is_guilty, is_wrong, made_by, name, returned }
import ./wording

test "a call shows nothing until it's opened" {
  var player = Player.new(3)
  closed = player.press("{down}{down}")
  expect words(closed).contains("Closed.") and not words(closed).contains("70.33")
  expect not words(closed).contains("jam")

  opened = player.press("\r")
  expect call_pane_words(opened)
    .contains("Purpose Adds up line_total for every line. Inputs 2 × jam")
  expect call_pane_words(opened).contains("Result $70.33 Calls it made line_total closed")
  expect call_pane_words(player.press(up + " ")).contains("Calls it made basket_total $70.33")
}

test "an open call fits on a standard screen, with the values that the run gave it" {
  number = each(1..=30)
  var player = Player.new(number)
  for at, call in Case.numbered(number).calls {
    player.app.selected = at
    routine = call.request.routine()
    inputs = squeezed(wording.inputs(call.request).join(" "))
    value = wording.value(call.result, routine.unit)
    shown = call_pane_words(player.press("\r"))
    expect shown.contains("Purpose {routine.purpose} Inputs {inputs} Result {value} ")
    expect shown.count(" closed") == player.app.work.calls_made_by(at).size
  }
}

// The postage here would be $18.00, but is free. An express_fee on the free postage would be $4.00,
// which is just the wrong result.
test "delivery_fee's purpose says which postage the express fee goes by" {
  var player = Player.new(336)
  shown = call_pane_words(player.press("/delivery\r\rh"))
  expect shown.contains("goods $81.37 zone overseas, express delivery Result $4.00 should be $9.00")
  expect shown.contains("express_fee on the full postage, even if that's free")
}

// Five of these mugs are paid for. A bulk_saving on the price of all seven would leave $34.40.
test "line_total's purpose says that free units aren't in the amount for bulk_saving" {
  var player = Player.new(3)
  shown = call_pane_words(player.press("/line_total{down}\r\rh"))
  expect shown.contains("7 × mug $8.00 350 g each 3 for 2 Result $36.00 is right")
  expect shown.contains("Free units count in its quantity, but not in its amount.")
}

test "a hint shows an open call's right result, and the verdict counts it" {
  var player = Player.new(3)
  expect words(player.press("h/parcel\rh")).contains("Closed.") and player.app.work.hints.is_empty()
  expect call_pane_words(player.press("\r")).contains("Result 4900 g Calls it made")
  expect call_pane_words(player.press("hh")).contains("Result 4900 g should be 5600 g")
  expect words(player.press("ay")).contains("You opened 1 call with 1 hint, and halving")
}

test "after the verdict, each call shows its right result and what its own calls returned" {
  set_time_limit(120s)
  number = first_case_with(each(Fault.all))
  calls = Case.numbered(number).calls
  var player = after_accusing(number)
  for at, call in calls {
    player.app.selected = at
    check = if is_wrong(call) { "should be {due(call)}" } else { "is right" }
    made = made_by(calls, at).map(child => "{name(child)} {returned(child)}")
    list = if made.is_empty() { "none" } else { made.join(" ") }
    shown = call_pane_words(player.screen())
    expect shown.contains("Result {returned(call)} {check} Calls it made {list} ")
    expect shown.contains("This call is guilty.") == is_guilty(calls, at)
  }
}

test "after Tab, the keys scroll the call's pane, which starts at its top when she comes back" {
  var player = Player.new(1, (60, 12))
  lines = player.press("\t{end}").text().lines()
  border = lines.find_where(line => line.starts_with("╰")) else panic("the panes have a border")
  expect lines[border - 1].contains("sales_tax      closed") and player.app.selected == root
  expect chosen(player.press("\t{down}")).contains("goods_total")
  expect player.press(up).text().lines()[2].contains("│ Purpose")
}
