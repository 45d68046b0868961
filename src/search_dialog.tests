// Searching for the uses of a function.
import random
import ./cases { Case }
import ./helpers {
  Player, after_accusing, backspace, call_pane_words, chosen_use, click, dialog_words, down, escape,
  page_down, page_up, search_list, standard_screen, up, wheel_down, wheel_up, words,
}
import ./models/plain_calls { name, returned }
import ./routines { Routine }
import ./tree { Call }
import ./wording

test "n and N go round the uses of the selected function, and open none" {
  var player = Player.new(3)
  expect words(player.press(down.repeat(3) + "n")).contains("line_total · use 2 of 4")
  expect player.app.selected == 8
  _ = player.press("nnn")
  expect player.app.selected == 3
  _ = player.press("N")
  expect player.app.selected == 20 and player.app.work.openings.is_empty()
}

test "a search lists the selected function's uses, with values only for the open ones" {
  var player = Player.new(3)
  found = dialog_words(player.press(down.repeat(5) + "\r/"))
  expect found.contains("percent_of in sale_price $0.94 amount $3.75, percent 25")
  expect found.contains("percent_of in sales_tax closed") and found.count("percent_of in") == 8
  expect found.count(" closed") == 7

  _ = player.press("{down}\r")
  expect player.app.selected == 11 and player.app.dialog is none and player.app.work.openings == [5]
}

test "a search shows an open use's order line with its deal, and a closed use on one row" {
  var player = Player.new(3)
  found = player.press("/line_total\r\rn\r/")
  expect search_list(found) == """
    line_total    in basket_total  $5.62
      2 × jam     $3.75 400 g each 25% off
    line_total    in basket_total  $36.00
      7 × mug     $8.00 350 g each 3 for 2
    line_total    in basket_total  closed
    line_total    in basket_total  closed
    """
  expect words(found).contains("Openings: 2")
}

test "a search shows all of the checkout's inputs at once" {
  var player = Player.new(3)
  expect search_list(player.press("/checkout")) == """
    checkout                       $79.15
      2 × jam     $3.75 400 g each 25% off
      7 × mug     $8.00 350 g each 3 for 2
      7 × tea     $4.50 250 g each 25% off
      4 × soap    $2.50 100 g each 25% off
      480 member points
      no coupon
      zone local, express delivery
    """
}

test "on a small screen, she can still choose any use in a search and go to it" {
  var player = Player.new(3, each((79, 23), (40, 10), (20, 6), (10, 3)))
  _ = player.press("ay{escape}")
  for place, at in player.app.work.calls_named("_") {
    _ = player.press("/_{down.repeat(place)}\r")
    expect player.app.selected == at and player.app.dialog is none
  }
}

test "a search takes part of any name, and its letters aren't shortcuts" {
  var player = Player.new(3)
  _ = player.press("/Tax ra\r")
  expect player.app.selected == 42 and player.app.dialog is none
  _ = player.press("/kilo{down}\r")
  expect player.app.selected == 37
  _ = player.press("/ WEIGHT \r")
  expect player.app.selected == 30
}

test "a search that finds nothing says so, and goes nowhere" {
  var player = Player.new(3)
  expect words(player.press("/qé\r")).contains("No call in this case has that name.")
  _ = player.press(escape)
  expect player.app.selected == 0 and player.app.dialog is none
}

// Returns the rows that a search should show for an open call. On a standard screen, there are 32
// columns beside its result.
fn expected_use(calls: [Call], at: Size) -> List<Text> {
  call = calls[at]
  caller = if call.parent is some(parent) { "in {name(calls[parent])}" } else { "" }
  title = "{name(call).pad_end(13)} {caller.pad_end(16)} {returned(call)}"
  inputs = wording.inputs(call.request)
  if inputs.join(", ").char_count() <= 32 { return ["{title.pad_end(38)} {inputs.join(", ")}"] }
  [title] + inputs
}

test "a search finds each use of a function, with its caller, its result and its inputs" {
  set_time_limit(120s)
  number = each(1..=5)
  calls = Case.numbered(number).calls
  var player = after_accusing(number)
  for routine in Routine.all {
    uses = tree.positions(calls, call => call.request.routine() == routine)
    player.app.dialog = none
    _ = player.press("/{routine.name}")
    expect player.app.search_results() == uses
    for at in uses {
      expect chosen_use(player.screen()) == expected_use(calls, at)
      _ = player.press(down)
    }
  }
}

// Uses whose texts are all as wide are laid out alike, so it draws just the first of each kind.
test "in every case, a search shows an open use in full, and on one row if it fits" {
  set_time_limit(120s)
  var kinds = Set<(Routine, Size, List<Size>)>()
  for number in 1..=cases.case_count {
    calls = Case.numbered(number).calls
    for at, call in calls {
      widths: List<Size> = wording.inputs(call.request).map(input => input.char_count())
      kind = (call.request.routine(), returned(call).size, widths)
      if kinds.has(kind) { continue }
      kinds.add(kind)

      var player = Player.new(number)
      player.app.selected = at
      expect chosen_use(player.press("\r/")) == expected_use(calls, at)
    }
  }
}

test "in a search, ↓ and ↑ move by a whole use, and bring it wholly into view" {
  calls = Case.numbered(3).calls
  var player = after_accusing(3, each((80, 24), (81, 25), (200, 60)))
  _ = player.press("/_")

  // These are all the calls but checkout and postage.
  uses = tree.positions(calls, call => name(call).contains("_"))
  expect uses.size == 43 and chosen_use(player.screen()) == expected_use(calls, uses[0])
  for (key, path) in [(down, copy uses[1..]), (up, uses[..42].reversed()), (down, copy uses[1..])] {
    for at in path {
      expect chosen_use(player.press(key)) == expected_use(calls, at)
    }
  }

  _ = player.press("\r")
  expect player.app.dialog is none
    and player.app.selected == 44
    and name(calls[44]) == "round_cents"
  expect calls[44].parent == 43 and calls[43].parent == 41 and name(calls[41]) == "sales_tax"
}

// These move through a search's uses, or change what it finds. The last four are the wheel, and
// clicks on the top and bottom rows, where a use may be only partly in view.
const search_keys: List<Text> = [
  up,
  down,
  page_up,
  page_down,
  "_",
  "t",
  backspace,
  wheel_up(10, 12),
  wheel_down(10, 12),
  click(10, 8),
  click(10, 18),
]

test "however she moves through a search, the chosen use is wholly in view" {
  set_time_limit(120s)
  number = each(1..=10)
  calls = Case.numbered(number).calls
  var player = after_accusing(number), rng = random.new(number)
  player.session.send_keys("/_")
  for _ in 0..200 {
    frame = player.screen()
    if player.app.search_results().get(player.app.search.row) is some(at) {
      expect chosen_use(frame) == expected_use(calls, at)
      player.session.send_keys(search_keys[rng.below(search_keys.size)])
    } else {
      player.session.send_keys(backspace)
    }

    if rng.chance(0.1) {
      player.session.resize((30, 8))
      _ = player.screen()
      player.session.resize(standard_screen)
    }
  }
}

test "a search starts on the selected use, and on the first one found once she types" {
  var player = Player.new(1)
  player.visit("line_weight", 3, "")
  uses = player.app.work.calls_named("line_weight")
  expect dialog_words(player.press("/")).contains("line_weight (or type another name)")
  expect player.app.search_results() == uses and player.app.search.row == 2

  found = player.press("line_t\r")
  expect call_pane_words(found).contains("line_total · use 1 of 3")
  expect words(found).contains("Openings: 0")
}
