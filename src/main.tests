// These tests run the real main on a fake terminal. Time is simulated, so waiting takes no time.
import sockets { FakeSignals }
import system { FakeEnv, FakeLog, FakeStdin, FakeStdout }
import unix { FakeTerminal }
import ./player { skip_month }

with Env = FakeEnv.new(),
  Log = FakeLog.new(),
  Signals = FakeSignals.new(),
  Stdin = FakeStdin { input: [], stays_open: true },
  Stdout, Console = FakeStdout.new(),
  Terminal = FakeTerminal.new()

test "q quits, and the terminal is put back" {
  // If the q were lost, the program would rightly keep running.
  run_as_written()
  Stdin.after(1s, "k")
  Stdin.after(2s, "q")
  expect main() == 0 and Terminal.mode is :normal
  expect Stdout.out.contains("Switchbacks")
}

test "Ctrl-C isn't a success" {
  run_as_written()
  Stdin.after(1s, "\x03")
  expect main() == 130
}

test "the terminal is put back after SIGTERM" {
  run_as_written()  // If the signal were lost, the program would rightly keep running.
  Signals.after(1s, :term)
  _ = main()
  expect Terminal.mode is :normal and Signals.exit_signal == :term
}

test "it says so if there's no terminal" {
  Terminal.attached = false
  expect main() == 1 and Log.lines.any(line => line.contains("can't use the terminal"))
}

test "the map and the tally are left on the terminal" {
  run_as_written()
  Env.arguments = ["42"]
  Stdin.after(1s, skip_month)
  Stdin.after(2s, "qy")
  expect main() == 0
  expect Stdout.out.contains("Slope 42 in May, season 1") and Stdout.out.contains("Your crew: ")
}

test "quitting from a small terminal asks first, and leaves the map and the tally" {
  run_as_written()
  Env.arguments = ["3"]
  Stdin.after(1s, "d")
  Terminal.after(2s, 60, 20)
  Stdin.after(3s, "q")
  if each(true, false) { Terminal.after(4s, 80, 24) }
  Stdin.after(5s, "y")
  expect main() == 0 and Stdout.out.contains("y/n.")
  expect Stdout.out.contains("Slope 3 in April, season 1") and Stdout.out.contains("Your crew: ")
}

test "however the game ends, the tallies leave out a month that isn't over" {
  run_as_written()
  Env.arguments = ["--wild", "1"]
  Stdin.after(1s, "p{"k".repeat(19)}pg\rf")
  is_may_open = each(false, true)
  if is_may_open { Stdin.after(2s, "\ry") }
  match each(0..3) {
    0 => Stdin.after(4s, "qy")
    1 => Stdin.after(4s, "\x03")
    else => Signals.after(4s, :term)
  }

  _ = main()
  tallies = """
    Your crew: 12 reached the top, 0 turned back, 48 units of soil lost.
    No crew:   7 reached the top, 5 turned back, 38 units of soil lost.
    """

  last_line = if is_may_open { "May isn't counted, since it wasn't over.\n" } else { "" }
  expect Stdout.out.ends_with("\n{tallies}\n{last_line}")
}

test "a seed that isn't a number is refused" {
  Env.arguments = ["steep"]
  Terminal.attached = false
  expect main() == 2
}

test "--wild gives a wild slope, with or without a seed" {
  run_as_written()
  (arguments, title) = each(
    ("--wild", "Wild slope "),
    ("--wild 42", "Wild slope 42 in April"),
    ("42 --wild", "Wild slope 42 in April"),
  )

  Env.arguments = arguments.words().map(word => "{word}")
  Stdin.after(1s, "q")
  expect main() == 0
  farewell = Stdout.out.cut_bytes(title).1 else panic("the farewell has no {title}")
  expect farewell.contains("★") and not farewell.contains("░░")
}
