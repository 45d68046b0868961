// Finding the other uses of a function.
part of view

// The columns that the dialog has left after its border, its scrollbar and a use's other labels.
const room_for_inputs = 32

fn search_dialog(edit app: App) {
  ui.dialog("search", "Uses of a function", width: :fixed(76), height: :fixed(16), () => {
    hint = "{app.work.routine(app.selected).name} (or type another name)"
    is_chosen = ui.text_input("name", edit app.search.text, placeholder: hint)
    if ui.has_changed("name", app.search.text) { app.search.row = 0 }
    ui.separator()

    found = app.search_results()
    if found.is_empty() {
      ui.label("No call in this case has that name.", style: faint)
    }

    app.search.row = ui.list("uses", found.size, app.search.row, takes_focus: false, row => {
      search_use(app.work, found[row])
    })

    if is_chosen and found.get(app.search.row) is some(at) { app.go_to(at) }
    if ui.is_pressed(:escape) { app.dialog = none }
    ui.label("↑↓ choose  enter go there  escape close", style: faint)
  })
}

// Inputs that don't fit beside the result go under it, with a row for each, as in the call's pane.
fn search_use(work: Investigation, at: Size) {
  inputs = work.look(at).map(sight => wording.inputs(sight.request)) else []
  joined = inputs.join(", ")
  if joined.char_count() <= room_for_inputs { return search_row(work, at, joined) }

  search_row(work, at, "")
  ui.column(padding: (2, 0), () => for input in inputs { ui.label(input) })
}

fn search_row(work: Investigation, at: Size, inputs: Str) {
  caller = if work.parent(at) is some(parent) { "in {work.routine(parent).name}" } else { "" }
  ui.row(gap: 1, () => {
    ui.label(work.routine(at).name, width: :fixed(13))
    ui.label(caller, style: faint, width: :fixed(16))
    ui.label(shown_result(work, at) else "closed", style: result_style(work, at), width: :fixed(7))
    ui.label(inputs, width: :fill)
  })
}
