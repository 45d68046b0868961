// The verdict: what it says of her accusation, how she compares with halving, and where it leaves
// her.
import extra/term_ui as ui
import ./app { App }
import ./cases { Case }
import ./faults { Fault }
import ./halving
import ./helpers { Player, call_pane_words, dialog_words, down, escape, first_case_with, up, words }
import ./models/plain_calls { due, is_guilty, is_wrong, made_by, name, returned }
import ./tree { Call }
import ./verdict

// In case 3, line_weight leaves out the free mugs. That's row 32, under parcel_weight in row 30.
fn accuse_row(edit player: Player, row: Size) -> Text {
  dialog_words(player.press(down.repeat(row) + "ay"))
}

test "accusing the guilty call wins" {
  var player = Player.new(3)
  verdict_words = accuse_row(edit player, 32)
  expect verdict_words.contains("You found it. line_weight returned 1750 g instead of 2450 g")
  expect verdict_words.contains("The faulty routine was line_weight. It weighed only the units")
}

test "a call of the faulty routine is innocent if its result was right" {
  var player = Player.new(3)
  expect accuse_row(edit player, 33).contains("innocent. line_weight returned 1750 g, which is")
}

test "a call that only passed an error on was misled" {
  var player = Player.new(3)
  verdict_words = accuse_row(edit player, 30)
  expect verdict_words.contains(
    "misled by one that it made. parcel_weight returned 4900 g instead of 5600 g"
  )
  expect verdict_words.contains("but line_weight returned 1750 g instead of 2450 g.")
}

test "the verdict sets her openings beside halving's" {
  (count, expected) = each(
    (1, "You opened 1 call, and halving opened 5. You beat it!"),
    (5, "You opened 5 calls, and halving opened 5. A tie."),
    (6, "You opened 6 calls, and halving opened 5. Halving wins this one."),
  )
  var player = Player.new(3)
  verdict_words =
    dialog_words(player.press("{down}\r".repeat(count - 1) + down.repeat(33 - count) + "\ray"))
  expect verdict_words.contains(expected)
  expect verdict_words.contains("basket_total $70.33 right 45 → 22")
  expect verdict_words.contains("line_weight 1750 g wrong 4 → 1")
}

test "a wrong guess doesn't beat halving" {
  var player = Player.new(3)
  expect accuse_row(edit player, 0).contains("0 calls, and halving opened 5. Halving opens")
}

test "a student who halves by the screen's counts ties with halving" {
  set_time_limit(120s)
  var player = Player.new(each(1..=60))
  while player.app.suspects().total > 1 {
    suspects = player.app.suspects()
    candidates = List
      .filled_by(player.app.work.call_count(), at => Size(at))
      .filter(at => 0 < suspects.at_or_under[at] < suspects.total)
    best = candidates.min_by(at => (suspects.total - 2 * suspects.at_or_under[at]).abs())
    player.app.go_to(best else panic("there are two suspects"))
    is_right = call_pane_words(player.press("\rh")).contains(" is right ")
    _ = player.press(if is_right { "r" } else { "w" })
  }

  player.app.go_to(player.app.marks.findings(player.app.work.parents()).wrong)
  verdict_words = dialog_words(player.press("ay"))
  expect verdict_words.contains("You found it.") and verdict_words.contains("A tie.")
  expect verdict_words.contains("c next case")
}

test "after the verdict, every call is open and there's no second accusation" {
  var player = Player.new(3)
  _ = accuse_row(edit player, 1)
  afterwards = player.press(escape)
  expect ui.highlighted_text(afterwards).contains("line_weight ◀")
  expect call_pane_words(afterwards)
    .contains("1750 g should be 2450 g Calls it made none ◀ This call")
  expect call_pane_words(player.press("{up}\ray")).contains("Result 800 g is right")
  expect player.app.work.outcome?.accused == 1 and player.app.work.openings.is_empty()
  expect words(player.press("v")).contains("That call is innocent.")
}

test "of several guilty calls, any one wins, and it's the one that she's then shown" {
  number = List
      .filled_by(200, at => at + 1)
      .first_where(other => verdict.guilty_calls(Case.numbered(other).calls).size > 1)
    else panic("a fault often strikes twice")
  for guilty in verdict.guilty_calls(Case.numbered(number).calls) {
    var player = Player.new(number)
    expect words(player.press(down.repeat(guilty) + "ay")).contains("You found it.")
    _ = player.press(escape)
    expect player.app.selected == guilty and player.app.dialog is none
  }
}

// The first guilty call here is use 3, in express_fee, and its error never reached the total.
test "after a wrong accusation she's shown halving's call, and each guilty call has its ◀" {
  var player = Player.new(1415)
  _ = player.press("ay")
  afterwards = player.press(escape)
  expect call_pane_words(afterwards).contains("percent_of · use 4 of 4")
  expect call_pane_words(afterwards).contains("$3.84 should be $3.86")
  expect ui.highlighted_text(afterwards).contains("percent_of ◀")

  earlier = player.press("N")
  expect call_pane_words(earlier).contains("percent_of · use 3 of 4")
  expect ui.highlighted_text(earlier).contains("percent_of ◀")
}

test "she's shown halving's call again when she brings the verdict back" {
  var player = Player.new(16)
  _ = player.press("ay")
  afterwards = call_pane_words(player.press(escape))
  expect afterwards.contains("percent_of · use 3 of 6")
    and afterwards.contains("$2.60 should be $2.63")
  expect ui.highlighted_text(player.press(up.repeat(player.app.selected))).contains("checkout")
  _ = player.press("v")
  expect call_pane_words(player.press(escape)) == afterwards
}

fn expected_verdict(calls: [Call], at: Size) -> Text {
  call = calls[at]
  said = "{name(call)} returned {returned(call)}"
  if not is_wrong(call) {
    return "That call is innocent. {said}, which is right for its inputs."
  }

  made = made_by(calls, at).first_where(child => is_wrong(child))
    else return "You found it. {said} instead of {due(call)}, and no call that it made was wrong."
  blame = "{name(made)} returned {returned(made)} instead of {due(made)}"
  "That call was misled by one that it made. {said} instead of {due(call)}, but {blame}."
}

fn expected_halving(case: Case) -> Text {
  var steps = "", suspects = case.calls.size
  for opening in halving.solve(case.calls).openings {
    (call, remaining) = (case.calls[opening.at], opening.suspects_left)
    finding = if is_wrong(call) { "wrong" } else { "right" }
    steps.add(
      "{name(call)} {returned(call)} {finding} {suspects} → {remaining} {"■".repeat(remaining)} "
    )
    suspects = remaining
  }

  steps
}

test "whichever call she accuses, the whole verdict is true and fits on a standard screen" {
  set_time_limit(120s)
  fault = each(Fault.all)
  number = first_case_with(fault)
  case = Case.numbered(number)
  for at in 0..case.calls.size {
    var player = Player.new(number)
    player.app.selected = at
    verdict_words = dialog_words(player.press("ay"))
    expect verdict_words.contains(expected_verdict(case.calls, at))
    expect verdict_words.contains("The faulty routine was {fault.routine.name}. It {fault.story}")
    expect verdict_words.contains("under it: {expected_halving(case)}c next case")

    _ = player.press(escape)
    expect player.app.selected
      == if is_guilty(case.calls, at) { at } else { halving.solve(case.calls).accused }
  }
}

// With every call open and a hint for each, the line with her count is as long as it can be.
test "in every case, nothing in the verdict is cut off on a standard screen" {
  set_time_limit(120s)
  for number in 1..=cases.case_count {
    case = Case.numbered(number)
    var player = Player.new(number)
    for at in 0..case.calls.size {
      player.app.work.open(at)
      player.app.work.take_hint(at)
    }

    player.app.accuse()
    frame = player.screen()
    verdict_words = dialog_words(frame)
    expect frame.text()
      .contains("│ Halving opens the call with nearest to half the suspects at or under it: │")
    expect verdict_words.contains(expected_verdict(case.calls, 0))
      and verdict_words.contains(case.fault.story)
    expect verdict_words.contains("under it: {expected_halving(case)}c next case")
  }
}

// Halving doesn't ensure this on every tree, since it may open a wrong call under a right one.
test "in every case, a wrong accusation leads to a guilty call with only wrong calls above it" {
  set_time_limit(120s)
  for number in 1..=cases.case_count {
    calls = Case.numbered(number).calls
    var app = App.new(number)
    app.selected = tree.positions(calls, call => not is_wrong(call))[0]
    app.accuse()
    app.close_verdict()
    expect app.selected == halving.solve(calls).accused and is_guilty(calls, app.selected)

    var at = app.selected
    while calls[at].parent is some(caller) {
      expect is_wrong(calls[caller])
      at = caller
    }
  }
}
