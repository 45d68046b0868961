// The whole tree of calls, with a row for each.
part of view

fn tree_pane(edit app: App) {
  suspects = app.suspects()
  title = if app.work.outcome is none {
    "Calls · {suspects.total.with_noun("suspect", "suspects")}"
  } else {
    "Calls · ◀ is guilty"
  }

  ui.panel(title, width: :percent(46), () => {
    app.selected =
      ui.list("calls", app.work.call_count(), app.selected, at => { tree_row(app, suspects, at) })
  })
}

// A closed call shows its number of suspects where an open one shows its result.
fn tree_row(app: App, suspects: Suspects, at: Size) {
  count = suspects.at_or_under[at]
  ui.row(() => {
    ui.label(branches(app.work, at), style: faint)
    ui.label(row_title(app.work, at), style: title_style(app, at, count == 0), width: :fill)
    if shown_result(app.work, at) is some(text) {
      ui.label(text, style: result_style(app.work, at))
    } else if count > 0 {
      ui.label("({count})", style: faint)
    }

    mark = app.marks.get(at)
    ui.label(" {mark?.symbol else " "}", style: if mark == :right { good } else { bad })
  })
}

fn title_style(app: App, at: Size, is_set_aside: Bool) -> Style {
  is_other_use = at != app.selected and app.work.routine(at) == app.work.routine(app.selected)
  Style {
    color: if is_other_use { :yellow } else { :usual },
    dim: is_set_aside and app.work.outcome is none,
  }
}

fn row_title(work: Investigation, at: Size) -> Text {
  is_guilty = work.outcome is some(outcome) and outcome.guilty_calls.has(at)
  "{work.routine(at).name}{if is_guilty { " ◀" } else { "" }}"
}

// Returns the lines that join a call's row to the rest of the tree.
fn branches(work: Investigation, at: Size) -> Text {
  var drawn = "", child = at
  while work.parent(child) is some(parent) {
    has_later_sibling = work.calls_made_by(parent).last() != child
    drawn.insert(0, branch(child == at, has_later_sibling))
    child = parent
  }

  drawn
}

table branch(is_own: Bool, has_later_sibling: Bool) -> Str {
  true  | true  => "├ "
  true  | false => "└ "
  false | true  => "│ "
  false | false => "  "
}
