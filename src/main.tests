// These tests run the real main on a fake terminal. Time is simulated, so waiting takes no time.
import sockets { FakeSignals }
import system { FakeEnv, FakeLog, FakeStdin, FakeStdout }
import unix { FakeTerminal }

with Env = FakeEnv.new(),
  Log = FakeLog.new(),
  Signals = FakeSignals.new(),
  Stdin = FakeStdin { input: [], stays_open: true },
  Stdout, Console = FakeStdout.new(),
  Terminal = FakeTerminal.new()

test "q quits, and the terminal is put back" {
  // If the q were lost, the program would rightly keep running.
  run_as_written()
  Stdin.after(1s, "\r")
  Stdin.after(2s, "q")
  expect main() == 0 and Terminal.mode is :normal
  expect Stdout.out.contains("basket_total")
}

test "Ctrl-C isn't a success" {
  run_as_written()
  Stdin.after(1s, "\x03")
  expect main() == 130
}

test "once she has opened a call, it takes a second q to quit, but only one Ctrl-C" {
  run_as_written()
  (keys, status) = each(("q", 0), ("\x03", 130))
  Env.arguments = ["16"]
  Stdin.after(1s, "\r\x1b[B\rq")
  Stdin.after(2s, keys)
  expect main() == status and Terminal.mode is :normal
  expect Stdout.out.contains("Quit case 16?")
}

test "the terminal is put back after SIGTERM" {
  run_as_written()  // If the signal were lost, the program would rightly keep running.
  Signals.after(1s, :term)
  _ = main()
  expect Terminal.mode is :normal and Signals.exit_signal == :term
}

test "with no terminal, the game says so and exits with 1" {
  Terminal.attached = false
  expect main() == 1 and Log.lines.any(line => line.contains("can't use the terminal"))
}

test "a number on the command line chooses the case" {
  run_as_written()
  Env.arguments = ["9999"]
  Stdin.after(1s, "q")
  expect main() == 0 and Stdout.out.contains("Case 9999")
}

test "with no number, the case is chosen at random from all of them" {
  run_as_written()
  draw = each(0, 9_998)
  Random.below.answer_next(draw)
  Stdin.after(1s, "q")
  expect main() == 0 and Stdout.out.contains("Case {draw + 1}")
  expect Random.below.calls[0].args.n == 9_999
}

test "a case that doesn't exist is refused" {
  Env.arguments = [each("0", "10000", "x")]
  expect main() == 2 and Stdout.out.is_empty()
}
