// Plays in a window that's resized, or too small.
import ./moves { win_monday }
import ./player { Player }
import ./screen { Screen }
import /test/keys { enter, escape, tab }

// Whether the screen has the whole notice, however it's wrapped, and nothing else.
fn is_notice(screen: Screen, columns: Int, rows: Int) -> Bool {
  screen.text.words().list().join(" ")
    == "Window too small. It needs 80 by 22, and has {columns} by {rows}. Ctrl-C quits."
}

test "a short window says that it's too small, and sells me nothing" {
  var player = Player.launch(rows: 12)
  for keys in ["", enter, "1", "y", "q", "y"] { expect is_notice(player.press(keys), 80, 12) }
  expect not player.has_quit()
  expect player.resize(80, 24).contains("Press Enter to get to work.")
  screen = player.press(enter)
  expect screen.contains("Pay $400") and screen.contains("1 4B Rossi        $30")
}

test "a question waits while the window is too narrow" {
  var player = Player(rows: 24)
  before = player.press("v]m1y]m{tab}{enter}")
  expect is_notice(player.resize(79, 24), 79, 24)
  for key in ["y", "n", escape] { expect is_notice(player.press(key), 79, 24) }
  expect player.resize(80, 24) == before and before.contains("Open this wall (corridor)?")
  screen = player.press("y")
  expect screen.contains("You found the short!") and screen.contains("Pay $370")
}

test "a job can be won at 80 by 22, and can't be left at 80 by 21" {
  var player = Player()
  won = player.press(win_monday)
  expect won.contains("Monday")
    and won.contains("You found the short!")
    and won.contains("Pay $370")
  expect is_notice(player.resize(80, 21), 80, 21)
  expect is_notice(player.press("n"), 80, 21)
  expect player.resize(80, 22) == won
}

test "the notice wraps, and a tiny window shows the start of it" {
  var player = Player.launch(columns: 40, rows: 10)
  expect is_notice(player.look(), 40, 10)
  expect player.resize(10, 2).text.starts_with("Window too\nsmall.")
}

// Each step is from the one before: the help, a job, a refusal, each kind of question, a wrong
// wall, the help again, a finished job and the payslip. It's for Friday, which has the most sockets
// to list.
const tour: List<Text> = [
  "",
  enter,
  enter,
  "1",
  "yv]m",
  "h",
  "y",
  "q",
  "nsa{enter}",
  "y",
  "?",
  "{enter}a{enter}y",
  "n",
]

test "every page is whole at 80 by 22, and gives way to the notice just below that" {
  var player = Player.launch(:friday)
  for keys in tour {
    before = player.press(keys)
    expect not before.contains("…") and not before.contains("too small")
    if player.app.page is :workbench {
      expect before.contains("+500mV") and before.contains("-500mV")
      expect before.contains(if player.app.job.is_over() { "✓*" } else { "$5*" })
    }

    for (columns, rows) in [(79, 22), (80, 21), (79, 200), (200, 21)] {
      expect is_notice(player.resize(columns, rows), columns, rows)
    }

    expect player.resize(80, 22) == before
  }

  expect player.app.page is :payslip
}

type Choices = List<u8> where it.size <= 12

test "whatever is typed in a small window, the game goes on as if it had never shrunk" (
  columns: u8,
  rows: u8,
  mashed: Choices,
) {
  (width, height) = each((Int(columns) % 80, Int(rows)), (Int(columns), Int(rows) % 22))
  var player = Player.launch(:friday, rows: 24)
  var undisturbed = Player.resume(player.app, rows: 24)
  for keys in tour {
    screen = undisturbed.press(keys)
    expect player.press(keys) == screen
    _ = player.resize(width, height)
    for choice in mashed { _ = player.press(moves.pick(moves.anything, choice)) }
    expect player.resize(80, 24) == screen and not player.has_quit()
  }
}
