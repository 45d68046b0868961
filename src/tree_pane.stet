// The whole tree of calls, with a row for each.
part of view

fn tree_pane(edit app: App) {
  ui.panel("Calls", width: :percent(46), () => {
    app.selected = ui.list("calls", app.work.call_count(), app.selected, at => tree_row(app, at))
  })
}

fn tree_row(app: App, at: Size) {
  is_other_use = at != app.selected and app.work.routine(at) == app.work.routine(app.selected)
  ui.row(() => {
    ui.label(branches(app.work, at), style: faint)
    ui.label(
      row_title(app.work, at),
      style: if is_other_use { same_function } else { Style {} },
      width: :fill,
    )
    ui.label(shown_result(app.work, at) else "", style: result_style(app.work, at))
  })
}

fn row_title(work: Investigation, at: Size) -> Text {
  is_guilty = work.outcome is some(outcome) and outcome.guilty_calls.has(at)
  "{work.routine(at).name}{if is_guilty { " ◀" } else { "" }}"
}

// A result is colored only once the right one is known.
fn result_style(work: Investigation, at: Size) -> Style {
  sight = work.look(at) else return faint
  right = sight.right_result else return strong
  if sight.result == right { good } else { bad }
}

// Returns none if the call is closed.
fn shown_result(work: Investigation, at: Size) -> Text? {
  sight = try work.look(at)
  wording.value(sight.result, work.routine(at).unit)
}

// Returns the lines that join a call's row to the rest of the tree.
fn branches(work: Investigation, at: Size) -> Text {
  var drawn = "", child = at
  while work.parent(child) is some(parent) {
    has_later_sibling = work.calls_made_by(parent).last() != child
    drawn.insert(0, branch(child == at, has_later_sibling))
    child = parent
  }

  drawn
}

table branch(is_own: Bool, has_later_sibling: Bool) -> Str {
  true  | true  => "├ "
  true  | false => "└ "
  false | true  => "│ "
  false | false => "  "
}
