// What the screen shows, and what each key does.
import extra/term_ui as ui
import ./app { App }
import ./tree { Call }

// This runs again after every key, so it changes the state only inside a handler.
pub fn show(edit app: App) {
  ui.panel("Case {app.number}", () => {
    app.selected = ui.list("calls", app.case.calls.size, app.selected, at => {
      ui.label("{branches(app.case.calls, at)}{app.case.calls[at].request.routine().name}")
    })
  })

  if ui.is_pressed(:char('q'), help: "quit") { ui.quit() }
  ui.key_help()
}

// Returns the lines that join a call's row to the rest of the tree.
fn branches(calls: [Call], at: Size) -> Text {
  var drawn = "", child = at
  while calls[child].parent is some(parent) {
    has_later_sibling = calls[child + 1..].any(call => call.parent == parent)
    drawn.insert(0, branch(child == at, has_later_sibling))
    child = parent
  }

  drawn
}

table branch(is_own: Bool, has_later_sibling: Bool) -> Str {
  true  | true  => "├ "
  true  | false => "└ "
  false | true  => "│ "
  false | false => "  "
}
