// The verdict on her accusation, and how she compares with halving.
part of view

fn verdict_dialog(edit app: App) {
  page(edit app, "verdict", "Verdict", :fixed(76), verdict_text, verdict_keys)
}

fn verdict_text(app: App) {
  outcome = app.work.outcome else panic("the verdict follows an accusation")
  ui.column(() => ruling(app.work, outcome))
  ui.text("The faulty routine was {outcome.fault.routine.name}. It {outcome.fault.story}")
  comparison(app.work, outcome)
}

fn verdict_keys(edit app: App, edit keys: PageKeys) {
  if keys.is_pressed(:char('c'), "next case") { app.next_case() }
  if keys.is_pressed(:escape, "see the guilty call") { app.close_verdict() }
  if keys.is_pressed(:char('d'), "debrief") { app.start_debrief() }
  if keys.is_pressed(:char('q'), "quit") { quit_or_ask(edit app) }
}

fn ruling(work: Investigation, outcome: Outcome) {
  accused = what_it_returned(work, outcome.accused)
  match outcome.verdict {
    :guilty => {
      ui.label("✓ You found it.", style: good)
      ui.text("{accused}, and no call that it made was wrong.")
    }
    :innocent => {
      ui.label("✗ That call is innocent.", style: bad)
      ui.text("{accused}, which is right for its inputs.")
    }
    :misled(made) => {
      ui.label("✗ That call was misled by one that it made.", style: bad)
      ui.text("{accused}, but {what_it_returned(work, made)}.")
    }
  }
}

fn what_it_returned(work: Investigation, at: Size) -> Text {
  sight = work.sight(at)
  returned = "{work.routine(at).name} returned {result_text(sight)}"
  if correction(sight) is some(due) { "{returned} instead of {due}" } else { returned }
}

fn comparison(work: Investigation, outcome: Outcome) {
  (hers, halving) = (work.openings.size, outcome.halving.openings.size)
  hints = if work.hints.is_empty() {
    ""
  } else {
    " with {work.hints.size.with_noun("hint", "hints")}"
  }

  score = "You opened {hers.with_noun("call", "calls")}{hints}, and halving opened {halving}."
  ui.column(() => {
    ui.text("{score} {remark(outcome.standing)}", style: strong)
    ui.text(
      "Halving opens the call with nearest to half the suspects at or under it:",
      style: faint,
    )
    var suspects = work.call_count()
    for opening in outcome.halving.openings {
      halving_step(work, opening, suspects)
      suspects = opening.suspects_left
    }
  })
}

table remark(standing: Standing) -> Str {
  :missed   => ""
  :unproved => "You hadn't proved it."
  :won      => "You beat it!"
  :tied     => "A tie."
  :lost     => "Halving wins this one."
}

fn halving_step(work: Investigation, opening: Opening, suspects: Int) {
  sight = work.sight(opening.at)
  correctness = sight.correctness()
  ui.row(gap: 2, padding: (1, 0), () => {
    ui.label(work.routine(opening.at).name, width: :fixed(13))
    ui.label(result_text(sight), align: :right, width: :fixed(7))
    ui.label(correctness_word(correctness), style: correctness_style(correctness))
    ui.label("{suspects} → {opening.suspects_left}", align: :right, width: :fixed(7))
    ui.label("■".repeat(opening.suspects_left), style: Style { color: :cyan }, width: :fill)
  })
}
