// The proofs stop at what the screen is handed. These tests read the values and verdicts back off
// each part of the screen, and compare them with the run and with the plain version.
import random
import extra/term_ui as ui
import extra/tui { Frame }
import ./app { App }
import ./cases { Case, CaseNumber }
import ./faults { Fault }
import ./halving
import ./helpers {
  Player, backspace, call_pane_words, click, dialog_words, down, escape, page_down, page_up,
  squeezed, standard_screen, tall_screen, up, wheel_down, wheel_up, words,
}
import ./models/plain_calls { depth, due, is_guilty, is_wrong, made_by, name, returned }
import ./routines { Routine }
import ./tree { Call }
import ./wording

fn first_case_with(fault: Fault) -> CaseNumber {
  for number in 1..=cases.case_count {
    if Case.numbered(number).fault == fault { return number }
  }

  panic("every fault is in some case")
}

// Returns a call's row in the tree, with blanks for its branches.
fn tree_row(frame: Frame, at: Size) -> Text {
  var row = ""
  for char in frame.text().lines()[2 + at].char_list()[1..33] {
    row.push_char(if char is '─'..='╿' { ' ' } else { char })
  }

  row
}

fn after_accusing(number: CaseNumber, size: (Int, Int) = standard_screen) -> Player {
  var player = Player.new(number, size)
  _ = player.press("ay{escape}")
  player
}

test "each call's row has its depth and its result, and after the verdict, whether it's guilty" {
  number = first_case_with(each(Fault.all))
  calls = Case.numbered(number).calls
  var playing = Player.new(number, tall_screen), over = after_accusing(number, tall_screen)
  for at in 0..calls.size { playing.app.work.open(at) }
  over.app.selected = 0
  (before, after) = (playing.screen(), over.screen())
  expect words(before).contains("came to {returned(calls[0])}, but should be {due(calls[0])}.")

  for at, call in calls {
    expect tree_row(before, at).starts_with("  ".repeat(depth(calls, at)) + name(call))
    expect squeezed(tree_row(before, at)) == "{name(call)} {returned(call)}"

    pointer = if is_guilty(calls, at) { " ◀" } else { "" }
    expect squeezed(tree_row(after, at)) == "{name(call)}{pointer} {returned(call)}"
    result = after.runs()[2 + at].first_where(run => run.text.contains(returned(call)))
    expect result?.style.color == if is_wrong(call) { :red } else { :green }
  }
}

test "after the verdict, each call shows its right result and what its own calls returned" {
  set_time_limit(120s)
  number = first_case_with(each(Fault.all))
  calls = Case.numbered(number).calls
  var player = after_accusing(number)
  for at, call in calls {
    player.app.selected = at
    check = if is_wrong(call) { "should be {due(call)}" } else { "is right" }
    made = made_by(calls, at).map(child => "{name(child)} {returned(child)}")
    list = if made.is_empty() { "none" } else { made.join(" ") }
    shown = call_pane_words(player.screen())
    expect shown.contains("Result {returned(call)} {check} Calls it made {list} ")
    expect shown.contains("This call is guilty.") == is_guilty(calls, at)
  }
}

// Returns the rows that a search should show for an open call. On a standard screen, there are 32
// columns beside its result.
fn expected_use(calls: [Call], at: Size) -> List<Text> {
  call = calls[at]
  caller = if call.parent is some(parent) { "in {name(calls[parent])}" } else { "" }
  title = "{name(call).pad_end(13)} {caller.pad_end(16)} {returned(call)}"
  inputs = wording.inputs(call.request)
  if inputs.join(", ").char_count() <= 32 { return ["{title.pad_end(38)} {inputs.join(", ")}"] }
  [title] + inputs
}

fn chosen_use(frame: Frame) -> List<Text> { ui.highlighted_text(frame).lines().map(row => "{row}") }

test "a search finds each use of a function, with its caller, its result and its inputs" {
  set_time_limit(120s)
  number = each(1..=5)
  calls = Case.numbered(number).calls
  var player = after_accusing(number)
  for routine in Routine.all {
    uses = tree.positions(calls, call => call.request.routine() == routine)
    player.app.dialog = none
    _ = player.press("/{routine.name}")
    expect player.app.search_results() == uses
    for at in uses {
      expect chosen_use(player.screen()) == expected_use(calls, at)
      _ = player.press(down)
    }
  }
}

// Uses whose texts are all as wide are laid out alike, so it draws just the first of each kind.
test "in every case, a search shows an open use in full, and on one row if it fits" {
  set_time_limit(120s)
  var kinds = Set<(Routine, Size, List<Size>)>()
  for number in 1..=cases.case_count {
    calls = Case.numbered(number).calls
    for at, call in calls {
      widths: List<Size> = wording.inputs(call.request).map(input => input.char_count())
      kind = (call.request.routine(), returned(call).size, widths)
      if kinds.has(kind) { continue }
      kinds.add(kind)

      var player = Player.new(number)
      player.app.selected = at
      expect chosen_use(player.press("\r/")) == expected_use(calls, at)
    }
  }
}

test "↓ and ↑ move by a whole use, and bring it wholly into view" {
  calls = Case.numbered(3).calls
  var player = after_accusing(3, each((80, 24), (81, 25), (200, 60)))
  _ = player.press("/_")

  // These are all the calls but checkout and postage.
  uses = tree.positions(calls, call => name(call).contains("_"))
  expect uses.size == 43 and chosen_use(player.screen()) == expected_use(calls, uses[0])
  for (key, path) in [(down, copy uses[1..]), (up, uses[..42].reversed()), (down, copy uses[1..])] {
    for at in path {
      expect chosen_use(player.press(key)) == expected_use(calls, at)
    }
  }

  _ = player.press("\r")
  expect player.app.dialog is none
    and player.app.selected == 44
    and name(calls[44]) == "round_cents"
  expect calls[44].parent == 43 and calls[43].parent == 41 and name(calls[41]) == "sales_tax"
}

// These move through a search's uses, or change what it finds. The last four are the wheel, and
// clicks on the top and bottom rows, where a use may be only partly in view.
const search_keys: List<Text> = [
  up,
  down,
  page_up,
  page_down,
  "_",
  "t",
  backspace,
  wheel_up(10, 12),
  wheel_down(10, 12),
  click(10, 8),
  click(10, 18),
]

test "however she moves through a search, the chosen use is wholly in view" {
  set_time_limit(120s)
  number = each(1..=10)
  calls = Case.numbered(number).calls
  var player = after_accusing(number), rng = random.new(number)
  player.session.send_keys("/_")
  for _ in 0..200 {
    frame = player.screen()
    if player.app.search_results().get(player.app.search.row) is some(at) {
      expect chosen_use(frame) == expected_use(calls, at)
      player.session.send_keys(search_keys[rng.below(search_keys.size)])
    } else {
      player.session.send_keys(backspace)
    }

    if rng.chance(0.1) {
      player.session.resize((30, 8))
      _ = player.screen()
      player.session.resize(standard_screen)
    }
  }
}

fn expected_verdict(calls: [Call], at: Size) -> Text {
  call = calls[at]
  said = "{name(call)} returned {returned(call)}"
  if not is_wrong(call) {
    return "That call is innocent. {said}, which is right for its inputs."
  }

  made = made_by(calls, at).first_where(child => is_wrong(child))
    else return "You found it. {said} instead of {due(call)}, and no call that it made was wrong."
  blame = "{name(made)} returned {returned(made)} instead of {due(made)}"
  "That call was misled by one that it made. {said} instead of {due(call)}, but {blame}."
}

// Halving doesn't ensure this on every tree, since it may open a wrong call under a right one.
test "in every case, a wrong accusation leads to a guilty call with only wrong calls above it" {
  set_time_limit(120s)
  for number in 1..=cases.case_count {
    calls = Case.numbered(number).calls
    var app = App.new(number)
    app.selected = tree.positions(calls, call => not is_wrong(call))[0]
    app.accuse()
    app.review()
    expect app.selected == halving.solve(calls).accused and is_guilty(calls, app.selected)

    var at = app.selected
    while calls[at].parent is some(caller) {
      expect is_wrong(calls[caller])
      at = caller
    }
  }
}

fn expected_halving(case: Case) -> Text {
  var steps = "", suspects = case.calls.size
  for opening in halving.solve(case.calls).openings {
    (call, remaining) = (case.calls[opening.at], opening.suspects_left)
    finding = if is_wrong(call) { "wrong" } else { "right" }
    steps.add(
      "{name(call)} {returned(call)} {finding} {suspects} → {remaining} {"■".repeat(remaining)} "
    )
    suspects = remaining
  }

  steps
}

test "whichever call she accuses, the whole verdict is true and fits on a standard screen" {
  set_time_limit(120s)
  fault = each(Fault.all)
  number = first_case_with(fault)
  case = Case.numbered(number)
  for at in 0..case.calls.size {
    var player = Player.new(number)
    player.app.selected = at
    report = dialog_words(player.press("ay"))
    expect report.contains(expected_verdict(case.calls, at))
    expect report.contains("The faulty routine was {fault.routine.name}. It {fault.story}")
    expect report.contains("under it: {expected_halving(case)}c next case")

    _ = player.press(escape)
    expect player.app.selected
      == if is_guilty(case.calls, at) { at } else { halving.solve(case.calls).accused }
  }
}

// With every call open and a hint for each, the line with her count is as long as it can be.
test "in every case, nothing in the verdict is cut off on a standard screen" {
  set_time_limit(120s)
  for number in 1..=cases.case_count {
    case = Case.numbered(number)
    var player = Player.new(number)
    for at in 0..case.calls.size {
      player.app.work.open(at)
      player.app.work.take_hint(at)
    }

    player.app.accuse()
    frame = player.screen()
    report = dialog_words(frame)
    expect frame.text()
      .contains("│ Halving opens the call with nearest to half the suspects at or under it: │")
    expect report.contains(expected_verdict(case.calls, 0)) and report.contains(case.fault.story)
    expect report.contains("under it: {expected_halving(case)}c next case")
  }
}
