// Plays in a window that's resized. One Session lasts through each test, as it does in a game.
import extra/term_ui as ui
import ./app { App }
import ./view
import ./week { Week }

type Window { game: App, session: ui.Session }

// Starts as `--seed 1` does, on the help.
fn Window.new(columns: Int, rows: Int) -> Window {
  var game = App.new(Week.new(1, :monday))
  game.open_help()
  Window { game, session: ui.Session.new((columns, rows)) }
}

// Returns the text on the screen after these keys are typed.
fn Window.press(edit self, keys: Str) -> Text {
  edit game = @game
  @session.send_keys(keys)
  @session.render((edit provider) => with ui.View = edit provider { view.show(edit game) }).text()
}

fn Window.resize(edit self, columns: Int, rows: Int) -> Text {
  @session.resize((columns, rows))
  @press("")
}

// Whether the screen has the whole notice, however it's wrapped, and nothing else.
fn is_notice(screen: Str, columns: Int, rows: Int) -> Bool {
  screen.words().list().join(" ")
    == "Window too small. It needs 80 by 22, and has {columns} by {rows}. Ctrl-C quits."
}

test "a short window says that it's too small, and sells me nothing" {
  var window = Window(80, 12)
  for keys in ["", "\r", "1", "y", "q", "y"] { expect is_notice(window.press(keys), 80, 12) }
  expect not window.session.has_quit()
  expect window.resize(80, 24).contains("Press Enter to get to work.")
  screen = window.press("\r")
  expect screen.contains("Pay $400") and screen.contains("1 4B Rossi        $30")
}

test "a question waits while the window is too narrow" {
  var window = Window(80, 24)
  before = window.press("\rv]m1y]m\t\r")
  expect is_notice(window.resize(79, 24), 79, 24)
  for key in ["y", "n", "\x1b"] { expect is_notice(window.press(key), 79, 24) }
  expect window.resize(80, 24) == before and before.contains("Open this wall (corridor)?")
  screen = window.press("y")
  expect screen.contains("You found the short!") and screen.contains("Pay $370")
}

test "a job can be won at 80 by 22, and can't be left at 80 by 21" {
  var window = Window(80, 22)
  help = window.press("")
  expect help.contains("Echoes in the Wiring") and help.contains("Press Enter to get to work.")
  expect not help.contains("…")
  won = window.press("\rv]m1y]m\t\ry")
  expect won.contains("Monday")
    and won.contains("You found the short!")
    and won.contains("Pay $370")
  expect is_notice(window.resize(80, 21), 80, 21)
  expect is_notice(window.press("n"), 80, 21)
  expect window.resize(80, 22) == won
}

test "the notice wraps, and a tiny window shows the start of it" {
  var window = Window(40, 10)
  expect is_notice(window.press(""), 40, 10)
  expect window.resize(10, 2).starts_with("Window too\nsmall.")
}
