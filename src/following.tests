// Follows echoes with the keys, in the smallest window.
import ./puzzle { Day }
import ./window { Window }

const right = "\x1b[C"

// Starts as `--seed 1` does, and leaves the help.
fn new_game(day: Day = :monday) -> Window {
  var game = Window(80, 22, day)
  _ = game.press("\r")
  game
}

// Returns the lines about the echo and its path, which are above the advice and the footer.
fn lines_after(edit game: Window, keys: Str) -> (Text, Text) {
  lines = game.press(keys).lines().map(line => "{line.trim_end()}")
  (lines[18], lines[19])
}

test "e explains the echo at the cursor for free, and leaves nothing behind" {
  var game = new_game(), never_followed = new_game()
  expect lines_after(edit game, "e") == ("Sound wiring: no path", "")
  expect lines_after(edit game, right)
    == ("Sound wiring: 1 path, sum -333.33 mV", "Path 1: -333.33 mV, turns at junction 1 m")
  expect lines_after(edit game, right.repeat(5))
    == ("Sound wiring: 1 path, sum +222.22 mV", "Path 1: +222.22 mV, turns at socket 6 m")

  screen = game.press("e")
  expect screen == never_followed.press(right.repeat(6)) and screen.contains("Pay $400")
}

test "paths that cancel still count" {
  var game = new_game()
  expect lines_after(edit game, "e{right.repeat(10)}")
    == ("Sound wiring: 3 paths, sum 0 mV", "Path 1: +98.77 mV, turns at socket 10 m")
}

test "while the job is on, every view has the sound wiring's paths" {
  var game = new_game()
  at_fault = lines_after(edit game, "v]e")
  expect at_fault.0 == "Sound wiring: 9 paths, sum +44.51, rest +3.35 mV"
  for _ in 0..3 { expect lines_after(edit game, "v") == at_fault }

  (summary, path) = lines_after(edit game, "m{right.repeat(8)}")
  expect summary.starts_with("Sound wiring: 96 paths, sum +99.26, rest ")
  expect path == "Path 1: +43.90 mV, turns at socket 23 m"
}

test "a finished job's difference has the paths that the fault changed" {
  var game = new_game()
  expect game.press("ev]m1y]m\t\ry").contains("Pay $370")
  expect lines_after(edit game, "")
    == (
      "Changed by the fault: 1 path, sum -444.44 mV",
      "Path 1: new, -444.44 mV, turns at fault 17 m",
    )

  expect lines_after(edit game, "0{right.repeat(8)}")
    == (
      "Changed by the fault: 14 paths, sum -60.15, rest -22.76 mV",
      "Path 1: lost, -43.90 mV, turned at socket 23 m",
    )

  expect lines_after(edit game, "\x1b[H{right.repeat(14)}") == ("Changed by the fault: no path", "")
  expect game.press("n") == new_game(:tuesday).press("")
}

test "a lost job's other views have today's paths" {
  var game = new_game()
  expect lines_after(edit game, "wa\rya\rye{right.repeat(15)}{each("", "vv")}")
    == (
      "Today's wiring: 10 paths, sum -43.29, rest +11.58 mV",
      "Path 1: -87.79 mV, turns at fault 15 m",
    )
}

test "the end of a Friday's trace has over 99 paths, and a wider window lists more turns" {
  var game = new_game(:friday)
  (summary, path) = lines_after(edit game, "{right.repeat(127)}e")
  expect summary.starts_with("Sound wiring: over 99 paths, sum -0.15, rest ")
  expect path.ends_with(" m, …")

  _ = game.resize(250, 22)
  whole = lines_after(edit game, "").1
  expect whole.starts_with(path.trim_suffix("…")) and whole.ends_with(" m")
}

test "the plan, the trace, its heights and the advice stay in view" {
  var game = new_game(:friday)
  before = game.press("v]m").lines().map(line => "{line}")
  after = game.press("e").lines().map(line => "{line}")
  expect after[0] == before[0] and after[10] == before[10]
  expect after[11].contains("+500mV") and after[14].contains("-500mV")
  expect after[15..18] == before[17..20] and after[20..] == before[20..]
}
