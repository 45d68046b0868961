// The proofs stop at what the screen is handed. These tests read the values and verdicts back off
// each part of the screen, and compare them with the run and with the plain version.
import random
import extra/term_ui as ui
import extra/tui { Frame }
import ./app { App }
import ./cases { Case, CaseNumber }
import ./faults { Fault }
import ./halving
import ./helpers { call_pane_words, dialog_words, down, squeezed, tall_screen, up, words }
import ./model
import ./routines { Routine }
import ./tree { Call }
import ./view { press }
import ./wording

fn first_case_with(fault: Fault) -> CaseNumber {
  for number in 1..=cases.case_count {
    if Case.numbered(number).fault == fault { return number }
  }

  panic("every fault is in some case")
}

pub fn name(call: Call) -> Str { call.request.routine().name }

fn amount(call: Call, number: Int) -> Text {
  match call.request.routine() {
    :units_to_pay => if number == 1 { "1 unit" } else { "{number} units" }
    :member_rate | :tax_rate => "{number}%"
    :parcel_weight | :line_weight => "{number} g"
    :billed_kilos => "{number} kg"
    else => model.dollars(number)
  }
}

pub fn returned(call: Call) -> Text { amount(call, call.result) }

pub fn due(call: Call) -> Text { amount(call, model.right_result(call.request)) }

pub fn is_wrong(call: Call) -> Bool { call.result != model.right_result(call.request) }

fn made_by(calls: [Call], at: Size) -> List<Call> { calls.filter(call => call.parent == at) }

pub fn is_guilty(calls: [Call], at: Size) -> Bool {
  is_wrong(calls[at]) and not made_by(calls, at).any(call => is_wrong(call))
}

fn depth(calls: [Call], at: Size) -> Int {
  if calls[at].parent is some(parent) { 1 + depth(calls, parent) } else { 0 }
}

// Returns a call's row in the tree, with blanks for its branches.
fn tree_row(frame: Frame, at: Size) -> Text {
  var row = ""
  for char in frame.text().lines()[2 + at].char_list()[1..33] {
    row.push_char(if char is '─'..='╿' { ' ' } else { char })
  }

  row
}

fn after_accusing(number: CaseNumber) -> App {
  var app = App.new(number)
  _ = press(edit app, "ay\x1b")
  app
}

test "each call's row has its depth and its result, and after the verdict, whether it's guilty" {
  number = first_case_with(each(Fault.all))
  calls = Case.numbered(number).calls
  var playing = App.new(number), over = after_accusing(number)
  for at in 0..calls.size { playing.work.open(at) }
  over.selected = 0
  (before, after) = (press(edit playing, "", tall_screen), press(edit over, "", tall_screen))
  expect words(before).contains("came to {returned(calls[0])}, but should be {due(calls[0])}.")

  for at, call in calls {
    expect tree_row(before, at).starts_with("  ".repeat(depth(calls, at)) + name(call))
    expect squeezed(tree_row(before, at)) == "{name(call)} {returned(call)}"

    pointer = if is_guilty(calls, at) { " ◀" } else { "" }
    expect squeezed(tree_row(after, at)) == "{name(call)}{pointer} {returned(call)}"
    result = after.runs()[2 + at].first_where(run => run.text.contains(returned(call)))
    expect result?.style.color == if is_wrong(call) { :red } else { :green }
  }
}

test "after the verdict, each call shows its right result and what its own calls returned" {
  set_time_limit(120s)
  number = first_case_with(each(Fault.all))
  calls = Case.numbered(number).calls
  var app = after_accusing(number)
  for at, call in calls {
    app.selected = at
    check = if is_wrong(call) { "should be {due(call)}" } else { "is right" }
    made = made_by(calls, at).map(child => "{name(child)} {returned(child)}")
    list = if made.is_empty() { "none" } else { made.join(" ") }
    shown = call_pane_words(press(edit app, ""))
    expect shown.contains("Result {returned(call)} {check} Calls it made {list} ")
    expect shown.contains("This call is guilty.") == is_guilty(calls, at)
  }
}

// Returns the rows that a search should show for an open call. On a standard screen, there are 32
// columns beside its result.
fn expected_use(calls: [Call], at: Size) -> List<Text> {
  call = calls[at]
  caller = if call.parent is some(parent) { "in {name(calls[parent])}" } else { "" }
  title = "{name(call).pad_end(13)} {caller.pad_end(16)} {returned(call)}"
  inputs = wording.inputs(call.request)
  if inputs.join(", ").char_count() <= 32 { return ["{title.pad_end(38)} {inputs.join(", ")}"] }
  [title] + inputs
}

fn chosen_use(frame: Frame) -> List<Text> { ui.highlighted_text(frame).lines().map(row => "{row}") }

test "a search finds each use of a function, with its caller, its result and its inputs" {
  set_time_limit(120s)
  number = each(1..=5)
  calls = Case.numbered(number).calls
  var app = after_accusing(number)
  for routine in Routine.all {
    uses = tree.positions(calls, call => call.request.routine() == routine)
    app.dialog = none
    _ = press(edit app, "/{routine.name}")
    expect app.search_results() == uses
    for at in uses {
      expect chosen_use(press(edit app, "")) == expected_use(calls, at)
      _ = press(edit app, down)
    }
  }
}

// Uses whose texts are all as wide are laid out alike, so it draws just the first of each kind.
test "in every case, a search shows an open use in full, and on one row if it fits" {
  set_time_limit(120s)
  var kinds = Set<(Routine, Size, List<Size>)>()
  for number in 1..=cases.case_count {
    calls = Case.numbered(number).calls
    for at, call in calls {
      widths: List<Size> = wording.inputs(call.request).map(input => input.char_count())
      kind = (call.request.routine(), returned(call).size, widths)
      if kinds.has(kind) { continue }
      kinds.add(kind)

      var app = App.new(number)
      app.selected = at
      expect chosen_use(press(edit app, "\r/")) == expected_use(calls, at)
    }
  }
}

// A list remembers how far it has scrolled only within one session.
fn draw(edit session: ui.Session, edit app: App) -> Frame {
  session.render((edit provider) => with ui.View = edit provider { view.show(edit app) })
}

test "↓ and ↑ move by a whole use, and bring it wholly into view" {
  calls = Case.numbered(3).calls
  var app = after_accusing(3), session = ui.Session.new(each((80, 24), (81, 25), (200, 60)))
  session.send_keys("/_")

  // These are all the calls but checkout and postage.
  uses = tree.positions(calls, call => name(call).contains("_"))
  expect uses.size == 43
    and chosen_use(draw(edit session, edit app)) == expected_use(calls, uses[0])
  for (key, path) in [(down, copy uses[1..]), (up, uses[..42].reversed()), (down, copy uses[1..])] {
    for at in path {
      session.send_keys(key)
      expect chosen_use(draw(edit session, edit app)) == expected_use(calls, at)
    }
  }

  session.send_keys("\r")
  _ = draw(edit session, edit app)
  expect app.dialog is none and app.selected == 44 and name(calls[44]) == "round_cents"
  expect calls[44].parent == 43 and calls[43].parent == 41 and name(calls[41]) == "sales_tax"
}

// These move through a search's uses, or change what it finds. The last four are the wheel, and
// clicks on the top and bottom rows, where a use may be only partly in view.
const search_keys = [
  up,
  down,
  "\x1b[5~",
  "\x1b[6~",
  "_",
  "t",
  "\x7f",
  "\x1b[<64;10;12M",
  "\x1b[<65;10;12M",
  "\x1b[<0;10;8M\x1b[<0;10;8m",
  "\x1b[<0;10;18M\x1b[<0;10;18m",
]

test "however she moves through a search, the chosen use is wholly in view" {
  set_time_limit(120s)
  number = each(1..=10)
  calls = Case.numbered(number).calls
  var app = after_accusing(number), session = ui.Session.new((80, 24)), rng = random.new(number)
  session.send_keys("/_")
  for _ in 0..200 {
    frame = draw(edit session, edit app)
    if app.search_results().get(app.search.row) is some(at) {
      expect chosen_use(frame) == expected_use(calls, at)
      session.send_keys(search_keys[rng.below(search_keys.size)])
    } else {
      session.send_keys("\x7f")
    }

    if rng.chance(0.1) {
      session.resize((30, 8))
      _ = draw(edit session, edit app)
      session.resize((80, 24))
    }
  }
}

fn expected_verdict(calls: [Call], at: Size) -> Text {
  call = calls[at]
  said = "{name(call)} returned {returned(call)}"
  if not is_wrong(call) {
    return "That call is innocent. {said}, which is right for its inputs."
  }

  made = made_by(calls, at).first_where(child => is_wrong(child))
    else return "You found it. {said} instead of {due(call)}, and no call that it made was wrong."
  blame = "{name(made)} returned {returned(made)} instead of {due(made)}"
  "That call was misled by one that it made. {said} instead of {due(call)}, but {blame}."
}

// Halving doesn't ensure this on every tree, since it may open a wrong call under a right one.
test "in every case, a wrong accusation leads to a guilty call with only wrong calls above it" {
  set_time_limit(120s)
  for number in 1..=cases.case_count {
    calls = Case.numbered(number).calls
    var app = App.new(number)
    app.selected = tree.positions(calls, call => not is_wrong(call))[0]
    app.accuse()
    app.review()
    expect app.selected == halving.solve(calls).accused and is_guilty(calls, app.selected)

    var at = app.selected
    while calls[at].parent is some(caller) {
      expect is_wrong(calls[caller])
      at = caller
    }
  }
}

fn expected_halving(case: Case) -> Text {
  var steps = "", suspects = case.calls.size
  for opening in halving.solve(case.calls).openings {
    (call, left) = (case.calls[opening.at], opening.suspects_left)
    finding = if is_wrong(call) { "wrong" } else { "right" }
    steps.add("{name(call)} {returned(call)} {finding} {suspects} → {left} {"■".repeat(left)} ")
    suspects = left
  }

  steps
}

test "whichever call she accuses, the whole verdict is true and fits on a standard screen" {
  set_time_limit(120s)
  fault = each(Fault.all)
  number = first_case_with(fault)
  case = Case.numbered(number)
  for at in 0..case.calls.size {
    var app = App.new(number)
    app.selected = at
    report = dialog_words(press(edit app, "ay"))
    expect report.contains(expected_verdict(case.calls, at))
    expect report.contains("The faulty routine was {fault.routine.name}. It {fault.story}")
    expect report.contains("under it: {expected_halving(case)}c next case")

    _ = press(edit app, "\x1b")
    expect app.selected
      == if is_guilty(case.calls, at) { at } else { halving.solve(case.calls).accused }
  }
}

// With every call open and a hint for each, the line with her count is as long as it can be.
test "in every case, nothing in the verdict is cut off on a standard screen" {
  set_time_limit(120s)
  for number in 1..=cases.case_count {
    case = Case.numbered(number)
    var app = App.new(number)
    for at in 0..case.calls.size {
      app.work.open(at)
      app.work.take_hint(at)
    }

    app.accuse()
    frame = press(edit app, "")
    report = dialog_words(frame)
    expect frame.text()
      .contains("│ Halving opens the call with nearest to half the suspects at or under it: │")
    expect report.contains(expected_verdict(case.calls, 0)) and report.contains(case.fault.story)
    expect report.contains("under it: {expected_halving(case)}c next case")
  }
}
