// What the screen shows, and what each key does.
import extra/term_ui as ui
import extra/tui { Run, Style }
import ./app { App }
import ./investigation { Investigation }
import ./tree { root }
import ./wording

part tree_pane, call_pane

const strong = Style { bold: true }
const faint = Style { dim: true }
const heading = Style { color: :cyan, bold: true }
const good = Style { color: :green, bold: true }
const bad = Style { color: :red, bold: true }

// This runs again after every key, so it changes the state only inside a handler.
pub fn show(edit app: App) {
  header(app)
  ui.row(height: :fill, () => {
    tree_pane(edit app)
    call_pane(app.work, app.selected)
  })

  shortcuts(edit app)
  ui.key_help()
}

fn header(app: App) {
  ui.row(gap: 2, () => {
    ui.label("Case {app.number}", style: heading)
    ui.label(complaint(app.work), width: :fill)
    ui.label("Openings: {app.work.openings.size}", style: strong)
  })
}

fn complaint(work: Investigation) -> Text {
  sight = work.look(root) else panic("the checkout starts open")
  due = sight.right_result else panic("the right total is never hidden")
  "The checkout charged {wording.value(sight.result, :cents)}, not {wording.value(due, :cents)}."
}

fn shortcuts(edit app: App) {
  if ui.is_pressed(:enter, help: "open") or ui.is_pressed(:char(' ')) {
    app.work.open(app.selected)
  }

  if ui.is_pressed(:left) { app.go_to_caller() }
  if ui.is_pressed(:right) { app.go_to_first_call_made() }
  if ui.is_pressed(:char('q'), help: "quit") { ui.quit() }
}
