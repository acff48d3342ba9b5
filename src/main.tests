// These tests run the real main on a fake terminal. Time is simulated, so waiting takes no time.
import sockets { FakeSignals }
import system { FakeEnv, FakeLog, FakeStdin, FakeStdout }
import unix { FakeTerminal }
import ./helpers { to_swaps_after, whole_game }

with Env = FakeEnv.new(),
  Log = FakeLog.new(),
  Signals = FakeSignals.new(),
  Stdin = FakeStdin { input: [], stays_open: true },
  Stdout, Console = FakeStdout.new(),
  Terminal = FakeTerminal.new()

test "q quits, and the terminal is put back" {
  // If the q were lost, the program would rightly keep running.
  run_as_written()
  Stdin.after(2s, "q")
  expect main() == 0 and Terminal.mode is :normal
  expect Stdout.out.contains("STICKERS")
}

test "a house number chooses the deal" {
  run_as_written()
  Env.arguments = ["4294967295"]
  Stdin.after(1s, whole_game())
  Stdin.after(2s, "q")
  expect main() == 0 and Stdout.out.contains("House 4294967295")
}

test "without a number, the house is drawn at random" {
  run_as_written()
  Random.below.answer_next(4321)
  Stdin.after(1s, whole_game())
  Stdin.after(2s, "q")
  expect main() == 0 and Stdout.out.contains("House 4321")
}

test "a house number that's out of range is refused" {
  Env.arguments = [each("-1", "4294967296", "seven")]
  expect main() == 2
}

test "Ctrl-C isn't a success" {
  run_as_written()
  Stdin.after(1s, "\x03")
  expect main() == 130
}

test "Ctrl-C quits a game under way at once, with no question" {
  run_as_written()
  last_question = "\r{to_swaps_after(:attic)}m"
  swaps = "\r{to_swaps_after(:hall)}"
  Stdin.after(1s, each("\r12", "\r11223344\r", swaps, "\rn", "\r?", last_question))
  Stdin.after(2s, "\x03")
  expect main() == 130 and Terminal.mode is :normal
  expect not Stdout.out.contains("Walk out?")
}

test "the terminal is put back after SIGTERM" {
  run_as_written()  // If the signal were lost, the program would rightly keep running.
  Signals.after(1s, :term)
  _ = main()
  expect Terminal.mode is :normal and Signals.exit_signal == :term
}

test "it says so if there's no terminal" {
  Terminal.attached = false
  expect main() == 1 and Log.lines.any(line => line.contains("can't use the terminal"))
}
