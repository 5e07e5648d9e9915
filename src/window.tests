// Plays in a window that's resized. One Session lasts through each test, as it does in a game.
import extra/term_ui as ui
import ./app { App }
import ./moves
import ./puzzle { Day }
import ./view
import ./week { Week }
import /test/keys { down, enter, escape, home, left, right, tab, up }

pub type Window { game: App, session: ui.Session }

// Starts as the program does, on the help.
pub fn Window.new(columns: Int, rows: Int, day: Day = :monday, seed: Int = 1) -> Window {
  var game = App.new(Week.new(seed, day))
  game.open_help()
  Window { game, session: ui.Session.new((columns, rows)) }
}

// Returns the text on the screen after these keys are typed.
pub fn Window.press(edit self, keys: Str) -> Text {
  edit game = @game
  @session.send_keys(keys)
  @session.render((edit provider) => with ui.View = edit provider { view.show(edit game) }).text()
}

pub fn Window.resize(edit self, columns: Int, rows: Int) -> Text {
  @session.resize((columns, rows))
  @press("")
}

// Whether the screen has the whole notice, however it's wrapped, and nothing else.
fn is_notice(screen: Str, columns: Int, rows: Int) -> Bool {
  screen.words().list().join(" ")
    == "Window too small. It needs 80 by 22, and has {columns} by {rows}. Ctrl-C quits."
}

test "a short window says that it's too small, and sells me nothing" {
  var window = Window(80, 12)
  for keys in ["", enter, "1", "y", "q", "y"] { expect is_notice(window.press(keys), 80, 12) }
  expect not window.session.has_quit()
  expect window.resize(80, 24).contains("Press Enter to get to work.")
  screen = window.press(enter)
  expect screen.contains("Pay $400") and screen.contains("1 4B Rossi        $30")
}

test "a question waits while the window is too narrow" {
  var window = Window(80, 24)
  before = window.press("{enter}v]m1y]m{tab}{enter}")
  expect is_notice(window.resize(79, 24), 79, 24)
  for key in ["y", "n", escape] { expect is_notice(window.press(key), 79, 24) }
  expect window.resize(80, 24) == before and before.contains("Open this wall (corridor)?")
  screen = window.press("y")
  expect screen.contains("You found the short!") and screen.contains("Pay $370")
}

test "a job can be won at 80 by 22, and can't be left at 80 by 21" {
  var window = Window(80, 22)
  help = window.press("")
  expect help.contains("Echoes in the Wiring") and help.contains("Press Enter to get to work.")
  expect not help.contains("…")
  won = window.press("{enter}v]m1y]m{tab}{enter}y")
  expect won.contains("Monday")
    and won.contains("You found the short!")
    and won.contains("Pay $370")
  expect is_notice(window.resize(80, 21), 80, 21)
  expect is_notice(window.press("n"), 80, 21)
  expect window.resize(80, 22) == won
}

test "the notice wraps, and a tiny window shows the start of it" {
  var window = Window(40, 10)
  expect is_notice(window.press(""), 40, 10)
  expect window.resize(10, 2).starts_with("Window too\nsmall.")
}

// Each step is from the one before: the help, a job, a refusal, each kind of question, a wrong
// wall, the help again, a finished job and the payslip.
const tour: List<Text> = [
  "",
  enter,
  enter,
  "1",
  "yv]m",
  "h",
  "y",
  "q",
  "nsa{enter}",
  "y",
  "?",
  "{enter}a{enter}y",
  "n",
]

// Friday has the most sockets to list, and is followed by the payslip.
fn friday(columns: Int, rows: Int) -> Window { Window(columns, rows, :friday) }

test "every page is whole at 80 by 22, and gives way to the notice just below that" {
  var window = friday(80, 22)
  for keys in tour {
    before = window.press(keys)
    expect not before.contains("…") and not before.contains("too small")
    if window.game.page is :workbench {
      expect before.contains("+500mV") and before.contains("-500mV")
      expect before.contains(if window.game.job.is_over() { "✓*" } else { "$5*" })
    }

    for (columns, rows) in [(79, 22), (80, 21), (79, 200), (200, 21)] {
      expect is_notice(window.resize(columns, rows), columns, rows)
    }

    expect window.resize(80, 22) == before
  }

  expect window.game.page is :payslip
}

type Keys = List<u8> where it.size <= 12

test "whatever is typed in a small window, the game goes on as if it had never shrunk" (
  columns: u8,
  rows: u8,
  mashed: Keys,
) {
  (width, height) = each((Int(columns) % 80, Int(rows)), (Int(columns), Int(rows) % 22))
  var window = friday(80, 24)
  var undisturbed = Window { game: window.game, session: ui.Session.new((80, 24)) }
  for keys in tour {
    screen = undisturbed.press(keys)
    expect window.press(keys) == screen
    _ = window.resize(width, height)
    for choice in mashed { _ = window.press(moves.pick(moves.anything, choice)) }
    expect window.resize(80, 24) == screen and not window.session.has_quit()
  }
}

// Every key that types a character, and the others that the game knows.
fn all_keys() -> List<Text> {
  others: List<Text> = [up, down, right, left, home, tab, enter, escape]
  List.filled_by(95, code => "{Char(u8(32 + code))}") + others
}

// Returns the finished job or the payslip that's on the screen, by its stars and its pay.
fn Window.result(edit self) -> Text? {
  screen = @press("")
  if @session.has_quit() or not (screen.contains("★") or screen.contains("☆")) { return none }
  if screen.contains("payslip") { "the payslip" } else { "{@game.week.today.title}'s stars" }
}

test "pressing any key again never takes away a result that it has just shown" {
  var window = friday(80, 22), results = Set<Text>()
  for keys in "{enter}hy2yhy{tab}{enter}y".char_list() {
    _ = window.press("{keys}")
    before = window.result()
    for key in all_keys() {
      var trial = Window { game: window.game, session: ui.Session.new((80, 22)) }
      _ = trial.press(key)
      shown = trial.result() else continue
      if shown == before { continue }
      results.add(shown)
      for _ in 0..3 {
        _ = trial.press(key)
        expect trial.result() == shown
      }
    }
  }

  expect results == Set.of(["Friday's stars", "the payslip"])
}

test "only Enter and q do anything on the payslip" {
  var window = friday(80, 22)
  payslip = window.press("{enter}hy2yhy{tab}{enter}yn")
  for key in all_keys() {
    var trial = Window { game: window.game, session: ui.Session.new((80, 22)) }
    expect (trial.press(key) == payslip) == (key != enter)
    expect trial.session.has_quit() == (key == "q")
  }
}
