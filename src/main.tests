// These tests run the real main on a fake terminal. Time is simulated, so waiting takes no time.
import sockets { FakeSignals }
import system { FakeEnv, FakeLog, FakeStdin, FakeStdout }
import unix { FakeTerminal }

with Env = FakeEnv.new(),
  Log = FakeLog.new(),
  Signals = FakeSignals.new(),
  Stdin = FakeStdin { input: [], stays_open: true },
  Stdout, Console = FakeStdout.new(),
  Terminal = FakeTerminal.new()

test "q quits, and the terminal is put back" {
  // If the q were lost, the program would rightly keep running.
  run_as_written()
  Stdin.after(1s, each("", "lu"))
  Stdin.after(2s, "q")
  expect main() == 0 and Terminal.mode is :normal
  expect Stdout.out.contains("The Gatehouse") and not Stdout.out.contains("Quit?")
}

test "after a move, q asks, and then y or q quits" {
  run_as_written()
  Stdin.after(1s, "l")
  Stdin.after(2s, "q")
  Stdin.after(3s, each("y", "q"))
  expect main() == 0 and Terminal.mode is :normal
  expect Stdout.out.contains("The Gatehouse") and Stdout.out.contains("Quit?")
}

test "Ctrl-C isn't a success" {
  run_as_written()
  Stdin.after(1s, "\x03")
  expect main() == 130
}

test "Ctrl-C doesn't ask, or wait for an answer" {
  run_as_written()
  Stdin.after(1s, each("l", "lmq\rq"))
  Terminal.after(2s, columns: 10, rows: 3)
  Stdin.after(3s, "\x03")
  expect main() == 130 and Terminal.mode is :normal
}

test "the terminal is put back after SIGTERM" {
  run_as_written()  // If the signal were lost, the program would rightly keep running.
  Stdin.after(500ms, each("", "l", "lq"))
  Signals.after(1s, :term)
  _ = main()
  expect Terminal.mode is :normal and Signals.exit_signal == :term
}

test "it says so if there's no terminal" {
  Terminal.attached = false
  expect main() == 1 and Log.lines.any(line => line.contains("can't use the terminal"))
}
