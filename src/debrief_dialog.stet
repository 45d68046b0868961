// Her own search, an opening at a time.
part of view

fn debrief_dialog(edit app: App) {
  rows = app.debrief_rows()
  ui.dialog("debrief", "Debrief", width: :fixed(76), height: :percent(90), () => {
    ui.label(debrief_heading(app.work, rows), style: heading)
    if rows.is_empty() {
      ui.label("You opened nothing.")
      ui.spacer()
      ui.label("escape back", style: faint)
    } else {
      app.debrief_place.row =
        ui.list("rows", rows.size, app.debrief_place.row, row => debrief_row(app.work, rows[row]))
      chosen = rows[app.debrief_place.row]

      // The details take a share of the height, so that a short screen still has room for the list.
      ui.column(height: :percent(25), () => {
        ui.separator()
        row_details(app.work, chosen)
      })

      if ui.is_pressed(:enter) { app.go_to(chosen.at) }
      ui.label("↑↓ choose  enter go there  escape back", style: faint)
    }

    if ui.is_pressed(:escape) { app.dialog = app.debrief_place.came_from }
  })
}

fn debrief_heading(work: Investigation, rows: [Row]) -> Text {
  counts = [
    rows.count(row => row.kind is not :not_opened).with_noun("opening", "openings"),
    "{rows.count(row => row.kind is :spare(_))} spare",
    rows.count(row => row.has_mistaken_mark()).with_noun("mistaken mark", "mistaken marks"),
    rows.count(row => row.notes() is some(notes) and notes.has_hint).with_noun("hint", "hints"),
  ].join(", ")

  // A count of 0 mistaken marks mustn't seem to vouch for marks that weren't checked.
  is_partial = rows.any(row => work.sight(row.at).correctness() is :unknown)
  if is_partial { "{counts} (going by hints)" } else { counts }
}

fn debrief_row(work: Investigation, row: Row) {
  sight = work.sight(row.at)
  ui.row(gap: 2, () => {
    ui.label(name_and_use(work, row.at), width: :fixed(15))
    ui.label(result_text(sight), align: :right, width: :fixed(7))
    match row.kind {
      :spare(notes) => opening_columns(sight, "spare", notes)
      :split(notes, split) =>
        opening_columns(sight, arrow(split.before.size, split.count_after()), notes)
      :unsure(notes, count_before) => opening_columns(sight, arrow(count_before, none), notes)
      :not_opened => ui.label("not opened")
    }
  })
}

fn opening_columns(sight: Sight, effect: Str, notes: Notes) {
  correctness = sight.correctness()
  ui.label(correctness_word(correctness), style: correctness_style(correctness), width: :fixed(5))
  ui.label(effect, align: :right, width: :fixed(7))
  if notes.has_hint { ui.label("hint") }
  if notes.mistaken_mark is some(mark) { ui.label("marked {mark.name}", style: bad) }
  if notes.present_mark is some(mark) {
    ui.label(mark.symbol, style: if mark is :right { good } else { bad })
  }
}

fn arrow(count_before: Int?, count_after: Int?) -> Text {
  [count_before, count_after].map(count => count.map(known => "{known}") else "?").join(" → ")
}

fn row_details(work: Investigation, row: Row) {
  sight = work.sight(row.at)
  if sight.correctness() is :unknown {
    ui.text("A hint, or your accusation, will show whether its result is right.")
  }

  if correction(sight) is some(due) { ui.text("Its result should be {due}.", style: bad) }

  match row.kind {
    :spare(_) => ui.text("Your earlier openings had set it aside.")
    :split(_, split) => split_details(work, split)
    :unsure(_, _) => ui.text("Whether it was a suspect depends on an earlier opening with no hint.")
    :not_opened => ui.text("It's part of your accusation's proof, and it was closed.")
  }
}

fn split_details(work: Investigation, split: Split) {
  ui.text("It had {split.at_or_under} of the {split.before.size} suspects at or under it.")
  better = split.better else return ui.text("No split was more even.")
  ui.text("Halving would have opened {name_and_use(work, better.at)}, with {better.at_or_under}.")
}

fn name_and_use(work: Investigation, at: Size) -> Text {
  name = work.routine(at).name
  work.uses(at).number().map(number => "{name} {number}") else name
}
