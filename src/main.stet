// guilty [CASE]
//
// Find the Guilty Function, a game that teaches debugging.
import cli
import io
import screen_io { ScreenIo }
import terminal
import extra/term_ui as ui
import ./app { App }
import ./cases { CaseNumber }
import ./view

// Find the function that made a shop's checkout go wrong.
data Options {
  case: CaseNumber?,  // start at this case, from 1 to 9999, and not at a random one
}

Options is cli.Cli { case as "CASE" }

// How long the program has to finish after a signal such as SIGTERM.
const time_to_stop = 5s

// Takes over the terminal, runs the view until it ends, and then puts the terminal back.
fn run_on_screen(edit app: App) -> ui.Ending {
  (ending, received) = terminal.full_screen(time_to_stop, screen => with ScreenIo = screen.io() {
    ui.run(edit app, (edit draft, edit provider) => with ui.View = edit provider {
      view.show(edit draft)
    })
  })

  // If a signal stopped the program, it exits by that signal once main has returned.
  if received is some(signal) { Signals.exit_with_signal(signal) }
  ending
}

fn main() -> u8 {
  options = cli.read<Options>("guilty") catch e { return cli.report(e) }
  var app = App.new(options.case else (1 + Random.below(cases.case_count)))
  app.dialog = :help
  ending = run_on_screen(edit app) catch e {
    return io.report(1, "guilty: can't use the terminal: {e}")
  }

  match ending {
    :quit => 0
    :interrupted => 130  // as a shell reports Ctrl-C
  }
}
