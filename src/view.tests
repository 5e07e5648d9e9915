// A Session runs the view with no terminal.

import extra/tui { Frame, Style }
import ./cells { Cell }
import ./moves
import ./puzzle
import ./week { Week }
import /test/keys { down, enter, escape, home, left, right, tab, up }

fn monday() -> App { App.new(Week.new(1, :monday)) }

fn frame_after(edit app: App, keys: Str, rows: Int = 24) -> Frame {
  var session = ui.Session.new((80, rows))
  session.send_keys(keys)
  session.render((edit provider) => with ui.View = edit provider { show(edit app) })
}

// Returns the text on the screen after these keys are typed.
fn screen_after(edit app: App, keys: Str) -> Text { frame_after(edit app, keys).text() }

fn style_of(frame: Frame, text: Str) -> Style? {
  frame.runs().flat_map(row => row).first_where(run => run.text.contains(text))?.style
}

test "the plan shows every flat" {
  var app = monday()
  screen = screen_after(edit app, "")
  for flat in app.job.floor().flats {
    expect screen.contains(flat.number) and screen.contains(flat.resident)
  }
}

test "the plan shows the cable and its sockets" {
  var app = monday()
  rows = screen_after(edit app, "").lines().map(line => line.char_list())
  for socket in app.job.cables().spots_with(:socket) {
    at = app.job.cables().spots[socket].at
    number = app.job.offers().find_where(offer => offer.spot == socket)
    expect "{rows[1 + at.y][1 + 2 * at.x]}" == if number is some(digit) { "{digit}" } else { "o" }
  }
}

test "the arrows and letters work the scope" {
  var app = monday()
  expect screen_after(edit app, "{right}{right}{right}{left}").contains("step 4 = 2 m")
  expect screen_after(edit app, up).contains("+200mV")
  expect screen_after(edit app, "v").contains("today minus installation day")
  expect not screen_after(edit app, "]").contains("change 0 mV")
  expect screen_after(edit app, "+") != screen_after(edit app, "-")
}

test "each of the scope's keys has one that undoes it" {
  (key, undo) = each((up, down), (down, up), ("]", "["), ("+", "-"), ("-", "="), ("v", "vv"))
  var app = monday()
  before = screen_after(edit app, "]")
  expect screen_after(edit app, key) != before
  expect screen_after(edit app, undo) == before
  expect screen_after(edit app, home).contains("step 0 = 0 m")
}

test "on a tall screen, ] stops at a first change that a short one doesn't show" {
  var app = App.new(Week.new(0, :wednesday))
  expect frame_after(edit app, "v3y]", rows: 50).text().contains("step 56 = 28 m")
}

test "] goes by the screen's new height, even straight after a resize or the help" {
  var app = App.new(Week.new(0, :wednesday)), session = ui.Session.new((80, 24))
  (before, after) = each(("v3y", "]"), ("v3y?", "{enter}]"))
  session.send_keys(before)
  _ = session.render((edit provider) => with ui.View = edit provider { show(edit app) })
  session.resize((80, 50))
  session.send_keys(after)
  _ = session.render((edit provider) => with ui.View = edit provider { show(edit app) })
  expect app.scope.cursor == 28
}

// Reads the first 72 m off the screen, whose cursor has to be at the start.
fn drawn_echoes(frame: Frame, rows_below: Int = 5) -> List<Int> {
  plot = cells.of(frame)[11..frame.rows - rows_below]
  List.filled_by(72, metres => Int(metres)).filter(metres => {
    plot.any(row => row[8 + metres].glyph is not ' ' | '┊' | '⠉' | '⠤')
  })
}

// Presses a key until the cursor stays put, and returns its stops within the first 72 m.
fn stops(edit app: App, key: Str, rows: Int) -> List<Int> {
  var found = List<Int>()
  loop {
    before = app.scope.cursor
    _ = frame_after(edit app, key, rows)
    if app.scope.cursor == before or app.scope.cursor >= 72 { return found }
    found.push(app.scope.cursor)
  }
}

type Rows = Int where 22 <= it <= 70

test "[ and ] stop at every echo that's drawn, and nowhere else" (seed: u8, rows: Rows, knobs: u8) {
  var app = App.new(Week.new(seed, :monday))
  drawn =
    drawn_echoes(frame_after(edit app, "v".repeat(knobs % 3) + down + up.repeat(knobs % 10), rows))
  expect stops(edit app, "]", rows) == drawn
  app.scope.move_cursor_to(72)
  expect stops(edit app, "[", rows) == drawn.reversed()
}

test "following changes neither the echoes that are drawn nor where [ and ] stop" (
  seed: u8,
  rows: Rows,
  knobs: u8,
) {
  var app = App.new(Week.new(seed, :monday))
  drawn =
    drawn_echoes(frame_after(edit app, "v".repeat(knobs % 3) + down + up.repeat(knobs % 10), rows))
  expect drawn_echoes(frame_after(edit app, "e", rows), rows_below: 7) == drawn
  expect stops(edit app, "]", rows) == drawn
  app.scope.move_cursor_to(72)
  expect stops(edit app, "[", rows) == drawn.reversed()
}

test "] stops at the same faint echo straight after e, on or off" {
  var app = monday()
  _ = frame_after(edit app, each("", "e") + right.repeat(10), rows: 22)
  var other = copy app
  _ = frame_after(edit app, "]]]]]]]]", rows: 22)
  _ = frame_after(edit other, "e]e]e]e]e]e]e]e]", rows: 22)
  expect app.scope.cursor == other.scope.cursor
}

test "the legend has the trace's colors, and the list highlights the trace's socket" {
  var app = monday()
  frame = frame_after(edit app, "1y")
  expect style_of(frame, "⡇same") == styles.signal
  expect style_of(frame, "⡇today") == styles.today_only
  expect style_of(frame, "⡇installation day") == styles.installed_only
  expect style_of(frame, "1 4B Rossi") == styles.selected
  expect style_of(frame, "0 cabinet") == styles.plain
}

test "an echo that has grown isn't called the same when both days' run off the plot" {
  var app = App.new(Week.new(0, :monday))
  frame = frame_after(edit app, right.repeat(15) + up.repeat(5))
  expect frame.text().contains("-10mV") and frame.text().contains("-213.99   installed -16.46")

  // This is the bottom of the plot, at 15 m.
  expect cells.of(frame)[18][23].style == styles.today_only
}

// Returns a column of the plot from the top down, on a screen of 22 rows. The line runs along the
// top of the fourth cell, or of the third while following.
fn plot_column(frame: Frame, column: Int, rows_below: Int = 5) -> List<Cell> {
  cells.of(frame)[11..22 - rows_below].map(row => row[8 + column])
}

fn glyphs(column: [Cell]) -> Text { column.map(cell => "{cell.glyph}").join("") }

test "a change shows in the overlay though neither day's echo is tall enough for a dot" {
  (seed, metres) = each((24, 21), (2, 30))
  var app = App.new(Week.new(seed, :friday))
  column = plot_column(frame_after(edit app, right.repeat(metres - 1) + "]", rows: 22), metres)
  expect app.scope.cursor == metres
  expect glyphs(column) == "┊┊⡀⠉┊┊" and column[2].style == styles.installed_only

  squeezed = plot_column(frame_after(edit app, "e{left}]", rows: 22), metres, rows_below: 7)
  expect app.scope.cursor == metres
  expect glyphs(squeezed) == "┊⡀⠉┊" and squeezed[1].style == styles.installed_only
}

fn colors(column: [Cell]) -> List<Style> { column.map(cell => cell.style) }

test "at the widest zoom, a vanished echo that shares its cells with a new one is mixed" {
  var app = App.new(Week.new(7, :monday))
  before = frame_after(edit app, right.repeat(17) + up.repeat(2), rows: 22)
  expect colors(plot_column(before, 17)[..3]) == List.filled(3, styles.installed_only)
  expect not before.text().contains("mixed")

  // Column 8 has 16 and 17 m.
  widest = frame_after(edit app, "-", rows: 22)
  expect style_of(widest, "⡇mixed") == styles.mixed
  expect colors(plot_column(widest, 8)[..3]) == List.filled(3, styles.mixed)
  neighbor = plot_column(widest, 7).filter(cell => cell.glyph is not ' ' | '⠉')
  expect not neighbor.is_empty() and neighbor.all(cell => cell.style == styles.installed_only)
  expect frame_after(edit app, "+", rows: 22).runs() == before.runs()
}

test "at the widest zoom, the tips of an echo that shrank and one that grew are mixed" {
  var app = App.new(Week.new(1, :friday))
  frame = frame_after(edit app, right.repeat(22) + up.repeat(3) + "-", rows: 22)
  expect colors(plot_column(frame, 11)[..4]) == [styles.mixed] + List.filled(3, styles.signal)
}

test "the legend has mixed only in the overlay at the widest zoom" {
  var app = monday()
  (zoom, view) = (each("-", "", "+", "++"), each("", "v", "vv"))
  expect screen_after(edit app, zoom + view).contains("mixed") == (zoom == "-" and view == "")
}

test "a socket with no record says so before and after it's bought" {
  var app = App.new(Week.new(1, :friday))
  screen = screen_after(edit app, "3")

  // Socket 3 is in the wall between 4B and 4C.
  expect screen.contains("3 4B Abara         $5*") and screen.contains("* no installation trace")
  expect screen.contains("for $5? No record. Other echoes may hide the fault's.  y/n")
  expect screen_after(edit app, "y").contains("No record here.")
  expect screen_after(edit app, "2").contains("Test from socket 2 for $30?  y/n")
}

test "a socket with no record doesn't send me to the ?s before there are any" {
  var app = App.new(Week.new(1, :wednesday))
  screen = screen_after(edit app, "1y")
  expect screen.contains("First find some walls") and not screen.contains("Look at each ?")
  expect screen_after(edit app, "0v]m1").contains("Look at each ?")
}

fn doubts_socket(screen: Str, number: Int) -> Bool {
  screen.contains(
    "No wall fits your marks. Doubt the mark on socket {number} first: it has no record."
  )
}

test "a bad mark on a socket with no record is doubted there and at the cabinet" {
  var app = App.new(Week.new(1, :wednesday))
  question = "Test from socket 1 for $5? No record. Other echoes may hide the fault's.  y/n"
  expect screen_after(edit app, "v]m1").contains(question)
  expect doubts_socket(screen_after(edit app, "y{right.repeat(3)}m"), 1)
  expect doubts_socket(screen_after(edit app, "0"), 1)
  expect screen_after(edit app, "1m0").contains("5 walls fit.")
}

test "of two marked sockets with no record, the lower is doubted" {
  var app = App.new(Week.new(1, :friday))
  expect doubts_socket(screen_after(edit app, "5ym"), 5)
  expect doubts_socket(screen_after(edit app, "3ym"), 3)
  expect doubts_socket(screen_after(edit app, "m5"), 5)
}

test "a bad mark on a trace that has a record sends me to an earlier change" {
  var app = monday()
  advised = "No wall fits your marks. Raise the gain: is there an earlier, fainter change?"
  expect screen_after(edit app, "m").contains(advised)
}

test "Escape declines a purchase, a wall or quitting" {
  var app = monday()
  before = screen_after(edit app, "wa")
  expect screen_after(edit app, each("1", enter, "q")).contains("y/n")
  expect screen_after(edit app, escape) == before
  expect screen_after(edit app, "y") == before and not app.wants_to_quit
}

test "m flags the ruler and the suspects, and Tab points at one" {
  var app = monday()
  expect screen_after(edit app, "").contains("[0]")
  screen = screen_after(edit app, "v]m{tab}")
  expect screen.contains("─M─") and screen.contains("[?]")
  expect not screen_after(edit app, "a").contains("[?]")
  expect screen_after(edit app, "d").contains("[?]")
}

test "the screen in README.md is what the game shows" {
  var app = monday()
  expect screen_after(edit app, "v{up}]m").lines().map(line => line.trim_end()) == [
    " Echoes in the Wiring   Monday, seed 1                                 Pay $400",
    " ┌───────────┏━━━━━━━?━━━━━1─┬─────────┬─────────────┐  0 cabinet      M 15 m",
    " │ 4A        ┃ 4B            │ 4C      │ 4D          │  1 4B Rossi        $30",
    " │ Eriksen   ┃ Rossi         │ Costa   │ Haddad      │  2 4C Costa        $40",
    " ┏━━━━━━━━━━━┻━━━━━┳━━━━━━━┳━━━━━━━━━2─┴─────────────┤",
    " ?                 ┃      [0]                        │",
    " ┃───────────┬─────┗━━━━━o─┬───────────┬─────────────┤",
    " ┃ 4E        │ 4F          │ 4G        │ 4H          │",
    " ┃ Mbeki     │ Kowal       │ Dubois    │ Tanaka      │",
    " ┗━━━━━━━o───┴─────────────┴───────────┴─────────────┘  [ ] is 0 m from 0",
    "Cabinet: today minus installation day",
    " +200mV                ┊",
    "                       ┊",
    "                       ┊",
    "                       ┊                          ⡀    ⡀  ⡀",
    "      0 ⠉⠉⠉⠉⠉⠉⠉⠉⠉⠉⠉⠉⠉⠉⠉⡏⠉⠉⠋⠋⡏⠉⡏⡏⠉⡏⠋⡏⡏⠏⡏⠉⠏⡏⠏⡏⠉⠋⠏⠉⠉⠉⠉⠉⠉⠉⠉⠉⠉⠉⠉⠉⠉⠉⠉⠉⠉⠉⠉⠉⠉⠉⠉⠉⠉⠉⠉⠉⠉⠉⠉⠉",
    "                       ⡇    ⡇  ⠃ ⡇ ⠁⠁ ⡇  ⠁",
    "                       ┊    ⠃    ⠃",
    " -200mV                ┊",
    "        ┬─────────┬────M────┬─────────┬─────────┬─────────┬─────────┬─────────┬─",
    " metres 0         10        20        30        40        50        60        70",
    "step 30 = 15 m   today -43.29   installed +44.51   change -87.79 mV",
    "2 walls fit. Which socket would best tell them apart? Press its number.",
    "←→[] cursor ↑↓ gain +- zoom v view m mark e follow Tab point Enter open ? help",
  ]
}

// These distances were counted on that screen's plan.
test "the pointer's distance is along the cable, from the socket whose trace is shown" {
  var app = monday()
  expect screen_after(edit app, "").contains("[ ] is 0 m from 0")
  expect screen_after(edit app, "waaaass").contains("[ ] is 7 m from 0")
  expect screen_after(edit app, "2y").contains("[ ] is 11 m from 2")
  expect screen_after(edit app, "1y").contains("[ ] is 15 m from 1")
  expect not screen_after(edit app, "s").contains("[ ] is")
}

test "a trace is bought only after y, and looking again is free and shows the same" {
  var app = monday()
  price = app.job.offers()[1].price
  expect screen_after(edit app, "1").contains("Test from socket 1 for ${price}?")
  expect screen_after(edit app, "2vmn").contains("Cabinet: both days") and app.job.earnings() == 400
  bought = screen_after(edit app, "1y")
  expect bought.contains("Socket 1: both days") and bought.contains("Pay ${400 - price}")
  expect screen_after(edit app, "0") != bought
  expect screen_after(edit app, "1y") == bought
}

test "a number that no socket has does nothing" {
  var app = monday()
  expect screen_after(edit app, "") == screen_after(edit app, "9y")
}

test "a job can be won with the keys" {
  var app = monday()
  expect screen_after(edit app, "v]m1y]m2y]m").contains("One wall fits your marks")
  expect screen_after(edit app, "{tab}{enter}").contains("A mistake costs $150.")
  expect not app.job.is_over()
  screen = screen_after(edit app, "y")
  expect screen.contains("You found the short!") and screen.contains("[X]")
  expect screen.contains("★★☆ Traces cost $70. Par is $30.")
}

test "two wrong walls lose the job, and show where the fault was" {
  var app = monday()
  expect screen_after(edit app, enter).contains("The fault is in plain cable")
  first = screen_after(edit app, "wa{enter}y")
  expect first.contains("one more try") and first.contains("[#]") and first.contains("Pay $250")
  expect not first.contains("X")
  expect screen_after(edit app, enter).contains("opened this wall already")
  expect screen_after(edit app, "a").contains("Find the first echo")
  expect screen_after(edit app, enter).contains("A mistake ends the job.")
  last = screen_after(edit app, "y")
  expect last.contains("The short was at the X.") and last.contains("Pay $0")
  expect last.count("X") == 3
}

test "after a job, a break is called one, and each ruler has its X under the first change" {
  var app = App.new(Week.new(1, :tuesday))
  _ = screen_after(edit app, "v{up.repeat(8)}]m1y]m2y]m3y]m{tab}{enter}y")
  for number in 0..=3 {
    frame = frame_after(edit app, "{number}{home}]")
    expect frame.text().contains("You found the break!") and frame.text().contains("change +")

    // A flag is lit when the cursor is on it.
    ruler = frame.runs()[19]
    expect ruler.first_where(run => run.text == "X")?.style == styles.lit
  }
}

test "n goes on to Tuesday" {
  var app = monday()
  expect screen_after(edit app, "n").contains("Monday, seed 1")
  expect screen_after(edit app, "wa{enter}ya{enter}yn").contains("Tuesday, seed 1")
}

test "Friday ends with the payslip" {
  var app = App.new(Week.new(1, :friday))
  _ = screen_after(edit app, "v{up.repeat(8)}]m")
  while not app.job.is_over() { _ = screen_after(edit app, "{tab}{enter}y") }
  earnings = app.job.earnings()
  screen = screen_after(edit app, "n")
  expect screen.contains("Friday") and screen.contains("You earned ${earnings}, and")
  expect screen_after(edit app, enter).contains("Monday")
}

test "the help fits the screen, and leaves the job as it was" {
  var app = monday()
  before = screen_after(edit app, "v]m")
  help = screen_after(edit app, "?m1")
  expect help.contains("Press Enter to get to work.") and not help.contains("…")
  expect screen_after(edit app, enter) == before
}

test "q asks before it quits, since it's next to the pointer's keys" {
  var app = monday()
  expect screen_after(edit app, "q").contains("Quit?")
  expect not screen_after(edit app, "n").contains("Quit?") and not app.wants_to_quit
  _ = screen_after(edit app, "qy")
  expect app.wants_to_quit
}

type Choices = List<u8> where it.size <= 40

test "no keys break the game, cut a line short or show the fault early" (
  seed: u8,
  choices: Choices,
) {
  var app = App.new(Week.new(seed, each(puzzle.Day.monday, :wednesday)))
  for choice in choices {
    screen = screen_after(edit app, moves.pick(moves.without_following, choice))
    expect not screen.contains("…")
    expect app.job.is_over() or not screen.contains("X")
  }
}

test "a screen of any size can be drawn" (columns: u8, rows: u8) {
  var app = monday(), session = ui.Session.new((Int(columns), Int(rows)))
  session.send_keys(each("v]m", "?"))
  _ = session.render((edit provider) => with ui.View = edit provider { show(edit app) })
}
