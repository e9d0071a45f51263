// These tests run the real main on a fake terminal. Time is simulated, so waiting takes no time.
import sockets { FakeSignals }
import system { FakeEnv, FakeLog, FakeStdin, FakeStdout }
import unix { FakeTerminal }

with Env = FakeEnv.new(),
  Log = FakeLog.new(),
  Signals = FakeSignals.new(),
  Stdin = FakeStdin { input: [], stays_open: true },
  Stdout, Console = FakeStdout.new(),
  Terminal = FakeTerminal.new()

test "q quits, and the terminal is put back" {
  // If the q were lost, the program would rightly keep running.
  run_as_written()
  Stdin.after(1s, "\r")
  Stdin.after(2s, "qq")
  expect main() == 0 and Terminal.mode is :normal
  expect Stdout.out.contains("Next step")
}

test "a strain is drawn before it slumps the wall, however near to the tick her step comes" {
  run_as_written()
  Stdin.after(1s, "\r" + "\x1b[A".repeat(7) + "\x1b[D".repeat(8))
  Stdin.after(each(1999ms, 2s, 2001ms), "\x1b[D")
  Stdin.after(3200ms, "qq")
  expect main() == 0

  (before_slump, rest) = Stdout.out.cut_bytes("The wall slumped!")
  expect rest is not none and (before_slump.contains("56!") or before_slump.contains("55!"))
}

test "Esc pauses, even if a step comes hard on its heels" {
  run_as_written()
  Stdin.after(1s, "\r")
  Stdin.after(2s, "\x1b")
  Stdin.after(2030ms, " ")
  Stdin.after(3s, "\x03")
  expect main() == 130 and Stdout.out.contains("Paused")
}

test "Ctrl-C isn't a success" {
  run_as_written()
  Stdin.after(1s, "\x03")
  expect main() == 130
}

test "the terminal is put back after SIGTERM" {
  run_as_written()  // If the signal were lost, the program would rightly keep running.
  Signals.after(1s, :term)
  _ = main()
  expect Terminal.mode is :normal and Signals.exit_signal == :term
}

test "it says so if there's no terminal" {
  Terminal.attached = false
  expect main() == 1 and Log.lines.any(line => line.contains("can't use the terminal"))
}
