// The pages that a student can read for free.
part of view

const key_guide = [
  ("↑↓ ←→", "move through the calls, or go to the caller or first call made"),
  ("enter", "open the call, which counts as one opening"),
  ("r w", "mark its result right or wrong, to narrow the suspects"),
  ("h", "take a hint, which shows the right result of an open call"),
  ("b", "read the rule book, which has every routine's purpose"),
  ("/ n N", "search for a function, or go to its next or previous use"),
  ("tab", "switch panes, to scroll a call on a small screen"),
  ("a", "accuse the call"),
  ("d", "see the debrief of your openings, during a case or after it"),
]

fn help_dialog(edit app: App) {
  page(edit app, "help", "Find the Guilty Function", :fixed(76), _ => help_text(), help_keys)
}

fn help_text() {
  ui.text(
    "One routine in this shop's checkout has been swapped for a faulty version. Find a guilty call: one that returned a wrong result, although all the calls it made were right. Its proof is that call and each call it made. To beat or tie halving, open all its proof before you accuse."
  )
  ui.text(
    "Open a call, and check its result against its own inputs, even if those look wrong. Use as few openings as you can. A number such as (12) counts the suspects at or under a call, so try to halve them each time."
  )
  ui.column(() => for (keys, meaning) in key_guide { guide_row(keys, 5, meaning) })
}

fn help_keys(edit app: App, edit keys: PageKeys) {
  if keys.is_pressed(:enter, "play") or ui.is_pressed(:escape) { app.dialog = none }
  if keys.is_pressed(:char('q'), "quit") { quit_or_ask(edit app) }
}

// A call near the top can't be judged without the purposes of the routines under it.
fn rule_book_dialog(edit app: App) {
  ui.dialog("rules", "Rule book", width: :fixed(76), height: :percent(90), () => {
    ui.scroll("routines", () => {
      for routine in Routine.all { guide_row(routine.name, 13, routine.purpose) }
    })

    if ui.is_pressed(:escape) or ui.is_pressed(:char('b')) { app.dialog = none }
    ui.label("↑↓ scroll  escape close", style: faint)
  })
}

fn guide_row(term: Str, term_width: Size, meaning: Str) {
  ui.row(gap: 2, () => {
    ui.label(term, style: heading, width: :fixed(term_width))
    ui.text(meaning, width: :fill)
  })
}
