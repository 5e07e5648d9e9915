// These tests run the real main on a fake terminal. Time is simulated, so waiting takes no time.
import sockets { FakeSignals }
import system { FakeEnv, FakeLog, FakeStdin, FakeStdout }
import unix { FakeTerminal }
import /test/keys { ctrl_c, ctrl_z, enter, escape, up }

with Env = FakeEnv.new(),
  Log = FakeLog.new(),
  Signals = FakeSignals.new(),
  Stdin = FakeStdin { input: [], stays_open: true },
  Stdout, Console = FakeStdout.new(),
  Terminal = FakeTerminal.new()

fn resize_after(time: Duration, columns: Int, rows: Int) {
  Terminal.after(time, columns, rows)
  Signals.after(time, :winch)
}

test "q and y quit, and the terminal is put back" {
  // If the q were lost, the program would rightly keep running.
  run_as_written()
  Stdin.after(2s, "qy")
  expect main() == 0 and Terminal.mode is :normal
  expect Stdout.out.contains("Echoes")
}

test "Ctrl-C isn't a success" {
  run_as_written()
  Stdin.after(1s, ctrl_c)
  expect main() == 130
}

test "the game outlasts a window of 1 by 1, and Ctrl-C quits from there" {
  run_as_written()
  (Terminal.columns, Terminal.rows) = (40, 10)
  resize_after(1s, 1, 1)
  Stdin.after(2s, "qy")
  Stdin.after(3s, ctrl_c)
  expect main() == 130 and Terminal.mode is :normal
  expect Stdout.out.contains("small.")
}

test "Ctrl-Z gives the terminal back to the shell, but not while the window is too small" {
  run_as_written()
  (rows, suspensions) = each((22, 1), (21, 0))
  Terminal.rows = rows
  Stdin.after(1s, ctrl_z)
  Stdin.after(2s, ctrl_c)
  expect main() == 130

  // This leaves the full screen, as quitting does too.
  expect Stdout.out.utf8_lossy().count("\x1b[?1049l") == suspensions + 1
}

// Asks to quit, shrinks the window, types the keys and enlarges it after the delay. Returns whether
// y then quits, as it does only if the question is still waiting.
fn question_outlasts(keys: Str, delay: Duration) -> Bool {
  Stdin.after(1s, "q")
  resize_after(2s, 79, 24)
  Stdin.after(3s, keys)
  resize_after(3s + delay, 80, 24)
  Stdin.after(5s, "y")
  Stdin.after(6s, ctrl_c)
  main() == 0
}

test "an Escape at the notice isn't kept for when the window has grown" {
  run_as_written()
  expect question_outlasts(escape, 10ms)
}

test "no key at the notice acts later, however soon the window grows" {
  run_as_written()

  // The last four are two unfinished codes, Alt-n and a pasted n.
  key = each("n", escape, up, "\x1b[", "\x1bO", "\x1bn", "\x1b[200~n\x1b[201~")
  expect question_outlasts(key.repeat(each(1..=3)), each(2ms, 49ms, 51ms, 1s))
}

test "the terminal is put back after SIGTERM" {
  run_as_written()  // If the signal were lost, the program would rightly keep running.
  Signals.after(1s, :term)
  _ = main()
  expect Terminal.mode is :normal and Signals.exit_signal == :term
}

test "it says so if there's no terminal" {
  Terminal.attached = false
  expect main() == 1 and Log.lines.any(line => line.contains("can't use the terminal"))
}

test "the options choose the building and the day" {
  run_as_written()
  Env.arguments = ["--seed", "42", "--day", "tuesday"]
  Stdin.after(1s, enter)
  Stdin.after(2s, "qy")
  expect main() == 0 and Stdout.out.contains("Tuesday, seed 42")
}

test "a bad option is refused, with the reason" {
  (option, value, reason) = each(
    ("--day", "saturday", "--day has to be one of monday, tuesday, wednesday, thursday, friday"),
    ("--seed", "x", "--seed has to be an integer"),
  )
  Env.arguments = [option, value]
  expect main() == 2 and Log.lines.any(line => line.contains(reason))
}
