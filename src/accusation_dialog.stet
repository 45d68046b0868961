// The question before an accusation.
part of view

fn accusation_dialog(edit app: App) {
  title = "Accuse this call of {app.work.routine(app.selected).name}?"
  page(edit app, "accuse", title, :fixed(50), accusation_text, accusation_keys)
}

fn accusation_text(app: App) {
  ui.text("You're right if it returned a wrong result although all the calls it made were right.")
  closed = app.work.closed_proof(app.selected).size
  if closed > 0 {
    subject = closed.with_noun("call of its proof is", "calls of its proof are")
    ui.text("{subject} closed.", style: strong)
  }

  ui.text("You get one accusation for each case.")
}

fn accusation_keys(edit app: App, edit keys: PageKeys) {
  if keys.is_pressed(:char('y'), "accuse") { app.accuse() }
  if keys.is_pressed(:escape, "keep looking") or ui.is_pressed(:char('n')) { app.dialog = none }
}
