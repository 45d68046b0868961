// The proofs stop at what the screen is handed. These tests read the values and verdicts back off
// each part of the screen, and compare them with the run and with the plain version.
import ./app { App }
import ./cases { Case }
import ./faults { Fault }
import ./halving
import ./helpers { Player, dialog_words, escape, first_case_with }
import ./models/plain_calls { due, is_guilty, is_wrong, made_by, name, returned }
import ./tree { Call }

fn expected_verdict(calls: [Call], at: Size) -> Text {
  call = calls[at]
  said = "{name(call)} returned {returned(call)}"
  if not is_wrong(call) {
    return "That call is innocent. {said}, which is right for its inputs."
  }

  made = made_by(calls, at).first_where(child => is_wrong(child))
    else return "You found it. {said} instead of {due(call)}, and no call that it made was wrong."
  blame = "{name(made)} returned {returned(made)} instead of {due(made)}"
  "That call was misled by one that it made. {said} instead of {due(call)}, but {blame}."
}

// Halving doesn't ensure this on every tree, since it may open a wrong call under a right one.
test "in every case, a wrong accusation leads to a guilty call with only wrong calls above it" {
  set_time_limit(120s)
  for number in 1..=cases.case_count {
    calls = Case.numbered(number).calls
    var app = App.new(number)
    app.selected = tree.positions(calls, call => not is_wrong(call))[0]
    app.accuse()
    app.review()
    expect app.selected == halving.solve(calls).accused and is_guilty(calls, app.selected)

    var at = app.selected
    while calls[at].parent is some(caller) {
      expect is_wrong(calls[caller])
      at = caller
    }
  }
}

fn expected_halving(case: Case) -> Text {
  var steps = "", suspects = case.calls.size
  for opening in halving.solve(case.calls).openings {
    (call, remaining) = (case.calls[opening.at], opening.suspects_left)
    finding = if is_wrong(call) { "wrong" } else { "right" }
    steps.add(
      "{name(call)} {returned(call)} {finding} {suspects} → {remaining} {"■".repeat(remaining)} "
    )
    suspects = remaining
  }

  steps
}

test "whichever call she accuses, the whole verdict is true and fits on a standard screen" {
  set_time_limit(120s)
  fault = each(Fault.all)
  number = first_case_with(fault)
  case = Case.numbered(number)
  for at in 0..case.calls.size {
    var player = Player.new(number)
    player.app.selected = at
    report = dialog_words(player.press("ay"))
    expect report.contains(expected_verdict(case.calls, at))
    expect report.contains("The faulty routine was {fault.routine.name}. It {fault.story}")
    expect report.contains("under it: {expected_halving(case)}c next case")

    _ = player.press(escape)
    expect player.app.selected
      == if is_guilty(case.calls, at) { at } else { halving.solve(case.calls).accused }
  }
}

// With every call open and a hint for each, the line with her count is as long as it can be.
test "in every case, nothing in the verdict is cut off on a standard screen" {
  set_time_limit(120s)
  for number in 1..=cases.case_count {
    case = Case.numbered(number)
    var player = Player.new(number)
    for at in 0..case.calls.size {
      player.app.work.open(at)
      player.app.work.take_hint(at)
    }

    player.app.accuse()
    frame = player.screen()
    report = dialog_words(frame)
    expect frame.text()
      .contains("│ Halving opens the call with nearest to half the suspects at or under it: │")
    expect report.contains(expected_verdict(case.calls, 0)) and report.contains(case.fault.story)
    expect report.contains("under it: {expected_halving(case)}c next case")
  }
}
