// The selected call: its purpose, its inputs, its result and the calls it made.
part of view

fn call_pane(app: App) {
  uses = app.work.uses(app.selected)
  name = app.work.routine(app.selected).name
  title = uses.number().map(number => "{name} · use {number} of {uses.calls.size}") else name
  ui.panel(title, width: :fill, padding: (1, 0), () => {
    // The name makes each call's text start at the top.
    ui.component("call {app.selected}", () => ui.scroll("details", () => {
      if app.work.look(app.selected) is some(sight) {
        if app.work.outcome is none and app.marks.came_too_late(app.work.parents(), app.selected) {
          ui.text("Your earlier marks had set it aside.", style: faint)
        }

        open_call(app.work, app.selected, sight)
      } else {
        closed_call(app.suspects(), app.selected)
      }
    }))
  })
}

fn closed_call(suspects: Suspects, at: Size) {
  ui.text("Closed. Press Enter to open it.")
  ui.label("")
  count = suspects.at_or_under[at]
  if count == 0 {
    // It may still be guilty, since a case can have several guilty calls.
    return ui.text(
      "Your marks set it aside. If they're true, a guilty call is among the suspects that are left.",
      style: faint,
    )
  }

  ui.text(
    "If its result is wrong, that leaves {count.with_noun("suspect", "suspects")}. If it's right, that leaves {suspects.total - count}.",
    style: faint,
  )
}

fn open_call(work: Investigation, at: Size, sight: Sight) {
  section("Purpose", () => ui.text(work.routine(at).purpose))
  section("Inputs", () => ui.text(wording.inputs(sight.request).join("\n")))

  var runs: List<Run> = [Run { text: result_text(sight), style: strong }]
  if sight.correctness() is :right { runs.push(Run { text: "  is right", style: good }) }
  if correction(sight) is some(due) { runs.push(Run { text: "  should be {due}", style: bad }) }

  section("Result", () => ui.styled_text(runs))
  section("Calls it made", () => calls_made(work, at))
  if sight.correctness() is :unknown {
    ui.label("Check it: r right  w wrong  h hint", style: faint)
  }

  if work.outcome is some(outcome) and outcome.guilty_calls.has(at) {
    ui.label("◀ This call is guilty.", style: bad)
  }
}

fn section(title: Str, children: fn()) {
  ui.label(title, style: heading)
  ui.column(padding: (1, 0), children)
}

fn calls_made(work: Investigation, at: Size) {
  made = work.calls_made_by(at)
  if made.is_empty() { ui.label("none", style: faint) }
  for child in made {
    ui.row(() => {
      ui.label(work.routine(child).name, width: :fixed(15))
      if shown_result(work, child) is some(text) {
        ui.label(text, style: result_style(work, child))
      } else {
        ui.label("closed", style: faint)
      }
    })
  }
}
