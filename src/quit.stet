// Quitting, and the question that comes first in the middle of a case.
part of view

fn quit_or_ask(edit app: App) {
  if app.has_work_to_lose() { app.is_asked_to_quit = true } else { ui.quit() }
}

fn quit_dialog(edit app: App) {
  ui.dialog("quit", "Quit case {app.number}?", gap: 1, () => {
    ui.text("Your openings and marks won't be saved.")
    if ui.is_pressed(:char('q'), help: "quit") { ui.quit() }
    if ui.is_pressed(:escape, help: "go back") { app.is_asked_to_quit = false }
    ui.key_help()
  })
}
