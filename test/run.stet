// Types into the built program, PROGRAM, on a terminal of its own, and checks what it draws.
//
// It plays one case to the end. Whole screens are tested in src, by the Player of helpers.tests.
import exec
import net
import settings
import tasks
import extra/tui

// Plays the program's output on `screen`, which is a terminal emulator, until that shows `text`.
fn wait_for(terminal: net.Conn, edit screen: tui.Pane, text: Str) {
  while not screen.frame(0).text().contains(text) {
    output = tasks.limit_waits(10s, () => terminal.next()) catch _ { none }
    _ = screen.push(output else panic("it didn't show {text}, but {screen.frame(0).text()}"))
  }
}

fn main() {
  program = settings.program("PROGRAM") else panic("PROGRAM isn't set")
  options = exec.Start {
    input: :terminal,
    output: :terminal,
    rows: 24,
    columns: 80,
    input_permit: exec.any_input(),
  }

  :started(child) = exec.start("{program} 3", options) else panic("it didn't start")
  terminal = Exec.stream(child, :input) else panic("it has no terminal")
  var screen = tui.Pane.new(80, 24, 0)
  wait_for(terminal, edit screen, "Find the Guilty Function")

  // Close the help, and open the first call.
  terminal.add("\r\x1b[B\r".bytes)
  wait_for(terminal, edit screen, "Openings: 1")

  // Now q asks first, and Escape goes back. The footer is drawn last, and it has to change each
  // time, or the next key could follow Escape so soon that it's read as Alt.
  terminal.add("q".bytes)
  wait_for(terminal, edit screen, "Quit case 3?")
  wait_for(terminal, edit screen, "\nq quit  escape go back")
  terminal.add("\x1b".bytes)
  wait_for(terminal, edit screen, "enter open")

  // The debrief doesn't judge that call until she takes its hint.
  terminal.add("d".bytes)
  wait_for(terminal, edit screen, "45 → ?")
  terminal.add("\rhd".bytes)
  wait_for(terminal, edit screen, "45 → 17  hint")
  terminal.add("\r".bytes)

  // The checkout has the most inputs, and a search shows the last of them.
  terminal.add("/checkout".bytes)
  wait_for(terminal, edit screen, "│   zone local, express delivery")

  // Find the second line_weight, open it and accuse it.
  terminal.add("\r/line_w\x1b[B\r\ray".bytes)
  wait_for(
    terminal,
    edit screen,
    "You opened 2 calls with 1 hint, and halving opened 5. You beat it!",
  )

  // The debrief's second row is that call, and Enter goes to it in the tree.
  terminal.add("d\x1b[B".bytes)
  wait_for(terminal, edit screen, "It had 1 of the 17 suspects at or under it.")
  terminal.add("\r".bytes)
  wait_for(terminal, edit screen, "◀ This call is guilty.")
  terminal.add("q".bytes)

  // Read to the end, since it can't end while the terminal's buffer is full.
  while tasks.limit_waits(10s, () => terminal.next()) is not none {}
  if not exec.wait_for_end(child) is :exited(0) { panic("it didn't end cleanly") }
}
