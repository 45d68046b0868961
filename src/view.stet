// What the screen shows, and what each key does.
import bytes
import extra/term_ui as ui
import extra/tui { Run, Style }
import ./app { App, Suspects }
import ./debrief { Notes, Row }
import ./halving { Opening }
import ./investigation { Correctness, Investigation, Outcome, Sight, Standing }
import ./replay { Split }
import ./routines { Routine }
import ./tree { root }
import ./wording

part tree_pane
part call_pane
part results
part search_dialog
part accusation_dialog
part verdict_dialog
part debrief_dialog
part guides
part quit
part page

const strong = Style { bold: true }
const faint = Style { dim: true }
const heading = Style { color: :cyan, bold: true }
const good = Style { color: :green, bold: true }
const bad = Style { color: :red, bold: true }

// This runs again after every key, so it changes the state only inside a handler.
pub fn show(edit app: App) {
  header(app)
  ui.row(height: :fill, () => {
    tree_pane(edit app)
    call_pane(app)
  })

  shortcuts(edit app)
  footer(app)
  match app.dialog {
    none => {}
    some(:accusation) => accusation_dialog(edit app)
    some(:search) => search_dialog(edit app)
    some(:rule_book) => rule_book_dialog(edit app)
    some(:help) => help_dialog(edit app)
    some(:verdict) => verdict_dialog(edit app)
    some(:debrief) => debrief_dialog(edit app)
  }

  if app.is_asked_to_quit { quit_dialog(edit app) }
}

fn header(app: App) {
  ui.row(gap: 2, () => {
    ui.label("Case {app.number}", style: heading)
    ui.label(complaint(app.work), width: :fill)
    ui.label("Openings: {app.work.openings.size}", style: strong)
  })
}

// On a narrow screen, the tree's keys take more rows than those of the question about quitting. The
// footer keeps those rows while she's asked, or the panes would grow and lose their places.
fn footer(app: App) {
  ui.with_state("footer", "rows", 1, bytes.try_decode<Int>, bytes.encode_to<Int>, (edit kept) => {
    if app.is_asked_to_quit { return ui.column(height: :fixed(kept), () => ui.key_help()) }
    ui.with_size(height: :fit, (_, rows) => {
      kept = rows
      ui.key_help()
    })
  })
}

fn complaint(work: Investigation) -> Text {
  total = work.sight(root)
  due = correction(total) else panic("no case has the right total")
  "The total came to {result_text(total)}, but should be {due}."
}

fn shortcuts(edit app: App) {
  if app.work.outcome is none {
    if ui.is_pressed(:enter, help: "open") or ui.is_pressed(:char(' ')) {
      app.work.open(app.selected)
    }

    if ui.is_pressed(:char('r'), help: "right") { app.mark(:right) }
    if ui.is_pressed(:char('w'), help: "wrong") { app.mark(:wrong) }
    if ui.is_pressed(:char('h')) { app.work.take_hint(app.selected) }
    if ui.is_pressed(:char('a'), help: "accuse") { app.dialog = :accusation }
  } else {
    if ui.is_pressed(:char('c'), help: "next case") { app.next_case() }
    if ui.is_pressed(:char('v'), help: "verdict") { app.dialog = :verdict }
  }

  // Until she accuses, the footer has no room for this key.
  debrief_help = if app.work.outcome is none { "" } else { "debrief" }
  if ui.is_pressed(:char('d'), help: debrief_help) { app.start_debrief() }
  if ui.is_pressed(:char('/'), help: "search") { app.start_search() }
  if ui.is_pressed(:char('n')) { app.step_through_uses(1) }
  if ui.is_pressed(:char('N')) { app.step_through_uses(-1) }
  if ui.is_pressed(:left) { app.go_to_caller() }
  if ui.is_pressed(:right) { app.go_to_first_call_made() }
  if ui.is_pressed(:char('b'), help: "rules") { app.dialog = :rule_book }
  if ui.is_pressed(:char('?'), help: "help") { app.dialog = :help }
  if ui.is_pressed(:char('q'), help: "quit") { quit_or_ask(edit app) }
}
