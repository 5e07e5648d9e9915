import extra/tui { Style }
import ./cells { Cell }
import ./moves { lose_monday, open_suspect, wrong_wall_on_monday }
import ./player { Player }
import ./puzzle
import ./screen { Screen }
import /test/keys { down, enter, escape, home, left, right, tab, up }

test "the plan shows every flat" {
  var player = Player()
  screen = player.look()
  for flat in player.app.job.floor().flats {
    expect screen.contains(flat.number) and screen.contains(flat.resident)
  }
}

test "the plan shows the cable and its sockets" {
  var player = Player()
  rows = player.look().lines().map(line => line.char_list())
  for socket in player.app.job.cables().spots_with(:socket) {
    at = player.app.job.cables().spots[socket].at
    number = player.app.job.offers().find_where(offer => offer.spot == socket)
    expect "{rows[1 + at.y][1 + 2 * at.x]}" == if number is some(digit) { "{digit}" } else { "o" }
  }
}

test "the arrows and letters work the scope" {
  var player = Player()
  expect player.press("{right}{right}{right}{left}").contains("step 4 = 2 m")
  expect player.press(up).contains("+200mV")
  expect player.press("v").contains("today minus installation day")
  expect not player.press("]").contains("change 0 mV")
  expect player.press("+").text != player.press("-").text
}

test "each of the scope's keys has one that undoes it" {
  (key, undo) = each((up, down), (down, up), ("]", "["), ("+", "-"), ("-", "="), ("v", "vv"))
  var player = Player()
  before = player.press("]")
  expect player.press(key).text != before.text
  expect player.press(undo) == before
  expect player.press(home).contains("step 0 = 0 m")
}

test "on a tall screen, ] stops at a first change that a short one doesn't show" {
  var player = Player.launch(:wednesday, seed: 0, rows: 50)
  expect player.press("{enter}v3y]").contains("step 56 = 28 m")
}

test "] goes by the screen's new height, even straight after a resize or the help" {
  var player = Player(:wednesday, seed: 0, rows: 24)
  (before, after) = each(("v3y", "]"), ("v3y?", "{enter}]"))
  _ = player.press(before)
  expect player.resize(80, 50, keys: after).cursor() == 28
}

// The metres that 80 columns show at the zoom that a job starts with, one in each column.
const metres_in_sight = 72

// The cursor has to be at the start, so that the plot hasn't scrolled.
fn drawn_echoes(screen: Screen) -> List<Int> {
  plot = screen.plot()
  List.filled_by(metres_in_sight, metres => Int(metres)).filter(metres => {
    plot.any(row => row[metres].glyph is not ' ' | '┊' | '⠉' | '⠤')
  })
}

// Presses a key until the cursor stays put, and returns the stops that were in sight at the start.
fn stops(edit player: Player, key: Str) -> List<Int> {
  var found = List<Int>()
  loop {
    before = player.app.scope.cursor
    cursor = player.press(key).cursor()
    if cursor == before or cursor >= metres_in_sight { return found }
    found.push(cursor)
  }
}

fn expect_to_stop_at(edit player: Player, echoes: [Int]) {
  expect stops(edit player, "]") == echoes
  player.app.scope.move_cursor_to(metres_in_sight)
  expect stops(edit player, "[") == echoes.reversed()
}

// Returns the keys that choose one of the three views, and one of the ten gains.
fn view_and_gain(knobs: u8) -> Text { "v".repeat(knobs % 3) + down + up.repeat(knobs % 10) }

type Rows = Int where 22 <= it <= 70

test "[ and ] stop at every echo that's drawn, and nowhere else" (seed: u8, rows: Rows, knobs: u8) {
  var player = Player(:monday, seed, rows)
  drawn = drawn_echoes(player.press(view_and_gain(knobs)))
  expect_to_stop_at(edit player, drawn)
}

test "following changes neither the echoes that are drawn nor where [ and ] stop" (
  seed: u8,
  rows: Rows,
  knobs: u8,
) {
  var player = Player(:monday, seed, rows)
  drawn = drawn_echoes(player.press(view_and_gain(knobs)))
  expect drawn_echoes(player.press("e")) == drawn
  expect_to_stop_at(edit player, drawn)
}

test "] stops at the same faint echo straight after e, on or off" {
  var player = Player()
  _ = player.press(each("", "e") + right.repeat(10))
  var other = Player.resume(player.app)
  expect player.press("]".repeat(8)).cursor() == other.press("e]".repeat(8)).cursor()
}

test "the legend has the trace's colors, and the list highlights the trace's socket" {
  var player = Player()
  screen = player.press("1y")
  expect screen.style_of("⡇same") == styles.signal
  expect screen.style_of("⡇today") == styles.today_only
  expect screen.style_of("⡇installation day") == styles.installed_only
  expect screen.style_of("1 4B Rossi") == styles.selected
  expect screen.style_of("0 cabinet") == styles.plain
}

test "an echo that has grown isn't called the same when both days' run off the plot" {
  screen = Player(seed: 0, rows: 24).press(right.repeat(15) + up.repeat(5))
  expect screen.contains("-10mV") and screen.contains("-213.99   installed -16.46")
  expect screen.plot_column(15).last()?.style == styles.today_only
}

fn glyphs(column: [Cell]) -> Text { column.map(cell => "{cell.glyph}").join("") }

test "a change shows in the overlay though neither day's echo is tall enough for a dot" {
  (seed, metres) = each((24, 21), (2, 30))
  var player = Player(:friday, seed)
  column = player.press(right.repeat(metres - 1) + "]").plot_column(metres)
  expect player.app.scope.cursor == metres
  expect glyphs(column) == "┊┊⡀⠉┊┊" and column[2].style == styles.installed_only

  squeezed = player.press("e{left}]").plot_column(metres)
  expect player.app.scope.cursor == metres
  expect glyphs(squeezed) == "┊⡀⠉┊" and squeezed[1].style == styles.installed_only
}

fn colors(column: [Cell]) -> List<Style> { column.map(cell => cell.style) }

test "at the widest zoom, a vanished echo that shares its cells with a new one is mixed" {
  var player = Player(seed: 7)
  before = player.press(right.repeat(17) + up.repeat(2))
  expect colors(before.plot_column(17)[..3]) == List.filled(3, styles.installed_only)
  expect not before.contains("mixed")

  // Column 8 has 16 and 17 m.
  widest = player.press("-")
  expect widest.style_of("⡇mixed") == styles.mixed
  expect colors(widest.plot_column(8)[..3]) == List.filled(3, styles.mixed)
  neighbor = widest.plot_column(7).filter(cell => cell.glyph is not ' ' | '⠉')
  expect not neighbor.is_empty() and neighbor.all(cell => cell.style == styles.installed_only)
  expect player.press("+") == before
}

test "at the widest zoom, the tips of an echo that shrank and one that grew are mixed" {
  var player = Player(:friday)
  screen = player.press(right.repeat(22) + up.repeat(3) + "-")
  expect colors(screen.plot_column(11)[..4]) == [styles.mixed] + List.filled(3, styles.signal)
}

test "the legend has mixed only in the overlay at the widest zoom" {
  var player = Player()
  (zoom, view) = (each("-", "", "+", "++"), each("", "v", "vv"))
  expect player.press(zoom + view).contains("mixed") == (zoom == "-" and view == "")
}

test "a socket with no record says so before and after it's bought" {
  var player = Player(:friday)
  screen = player.press("3")

  // Socket 3 is in the wall between 4B and 4C.
  expect screen.contains("3 4B Abara         $5*") and screen.contains("* no installation trace")
  expect screen.contains("for $5? No record. Other echoes may hide the fault's.  y/n")
  expect player.press("y").contains("No record here.")
  expect player.press("2").contains("Test from socket 2 for $30?  y/n")
}

test "Escape declines a purchase, a wall or quitting" {
  var player = Player()
  before = player.press("wa")
  expect player.press(each("1", enter, "q")).contains("y/n")
  expect player.press(escape) == before
  expect player.press("y") == before and not player.app.wants_to_quit
}

test "m flags the ruler and the suspects, and Tab points at one" {
  var player = Player()
  expect player.look().contains("[0]")
  screen = player.press("v]m{tab}")
  expect screen.contains("─M─") and screen.contains("[?]")
  expect not player.press("a").contains("[?]")
  expect player.press("d").contains("[?]")
}

test "the screen in README.md is what the game shows" {
  var player = Player(rows: 24)
  expect player.press("v{up}]m").lines() == [
    " Echoes in the Wiring   Monday, seed 1                                 Pay $400",
    " ┌───────────┏━━━━━━━?━━━━━1─┬─────────┬─────────────┐  0 cabinet      M 15 m",
    " │ 4A        ┃ 4B            │ 4C      │ 4D          │  1 4B Rossi        $30",
    " │ Eriksen   ┃ Rossi         │ Costa   │ Haddad      │  2 4C Costa        $40",
    " ┏━━━━━━━━━━━┻━━━━━┳━━━━━━━┳━━━━━━━━━2─┴─────────────┤",
    " ?                 ┃      [0]                        │",
    " ┃───────────┬─────┗━━━━━o─┬───────────┬─────────────┤",
    " ┃ 4E        │ 4F          │ 4G        │ 4H          │",
    " ┃ Mbeki     │ Kowal       │ Dubois    │ Tanaka      │",
    " ┗━━━━━━━o───┴─────────────┴───────────┴─────────────┘  [ ] is 0 m from 0",
    "Cabinet: today minus installation day",
    " +200mV                ┊",
    "                       ┊",
    "                       ┊",
    "                       ┊                          ⡀    ⡀  ⡀",
    "      0 ⠉⠉⠉⠉⠉⠉⠉⠉⠉⠉⠉⠉⠉⠉⠉⡏⠉⠉⠋⠋⡏⠉⡏⡏⠉⡏⠋⡏⡏⠏⡏⠉⠏⡏⠏⡏⠉⠋⠏⠉⠉⠉⠉⠉⠉⠉⠉⠉⠉⠉⠉⠉⠉⠉⠉⠉⠉⠉⠉⠉⠉⠉⠉⠉⠉⠉⠉⠉⠉⠉⠉⠉",
    "                       ⡇    ⡇  ⠃ ⡇ ⠁⠁ ⡇  ⠁",
    "                       ┊    ⠃    ⠃",
    " -200mV                ┊",
    "        ┬─────────┬────M────┬─────────┬─────────┬─────────┬─────────┬─────────┬─",
    " metres 0         10        20        30        40        50        60        70",
    "step 30 = 15 m   today -43.29   installed +44.51   change -87.79 mV",
    "2 walls fit. Which socket would best tell them apart? Press its number.",
    "←→[] cursor ↑↓ gain +- zoom v view m mark e follow Tab point Enter open ? help",
  ]
}

// These distances were counted on that screen's plan.
test "the pointer's distance is along the cable, from the socket whose trace is shown" {
  var player = Player()
  expect player.look().contains("[ ] is 0 m from 0")
  expect player.press("waaaass").contains("[ ] is 7 m from 0")
  expect player.press("2y").contains("[ ] is 11 m from 2")
  expect player.press("1y").contains("[ ] is 15 m from 1")
  expect not player.press("s").contains("[ ] is")
}

test "a trace is bought only after y, and looking again is free and shows the same" {
  var player = Player()
  price = player.app.job.offers()[1].price
  expect player.press("1").contains("Test from socket 1 for ${price}?")
  expect player.press("2vmn").contains("Cabinet: both days") and player.app.job.earnings() == 400
  bought = player.press("1y")
  expect bought.contains("Socket 1: both days") and bought.contains("Pay ${400 - price}")
  expect player.press("0").text != bought.text
  expect player.press("1y") == bought
}

test "a number that no socket has does nothing" {
  var player = Player()
  expect player.look() == player.press("9y")
}

test "a job can be won with the keys" {
  var player = Player()
  expect player.press("v]m1y]m2y]m").contains("One wall fits your marks")
  expect player.press("{tab}{enter}").contains("A mistake costs $150.")
  expect not player.app.job.is_over()
  screen = player.press("y")
  expect screen.contains("You found the short!") and screen.contains("[X]")
  expect screen.contains("★★☆ Traces cost $70. Par is $30.")
}

test "two wrong walls lose the job, and show where the fault was" {
  var player = Player()
  expect player.press(enter).contains("The fault is in plain cable")
  first = player.press(wrong_wall_on_monday)
  expect first.contains("one more try") and first.contains("[#]") and first.contains("Pay $250")
  expect not first.contains("X")
  expect player.press(enter).contains("opened this wall already")
  expect player.press("a").contains("Find the first echo")
  expect player.press(enter).contains("A mistake ends the job.")
  last = player.press("y")
  expect last.contains("The short was at the X.") and last.contains("Pay $0")
  expect last.text.count("X") == 3
}

test "after a job, a break is called one, and each ruler has its X under the first change" {
  var player = Player(:tuesday)
  _ = player.press("v{up.repeat(8)}]m1y]m2y]m3y]m{open_suspect}")
  for number in 0..=3 {
    screen = player.press("{number}{home}]")
    expect screen.contains("You found the break!") and screen.contains("change +")

    // A flag is lit when the cursor is on it.
    expect screen.flag_style("X") == styles.lit
  }
}

test "n goes on to Tuesday" {
  var player = Player()
  expect player.press("n").contains("Monday, seed 1")
  expect player.press("{lose_monday}n").contains("Tuesday, seed 1")
}

test "q asks before it quits, since it's next to the pointer's keys" {
  var player = Player()
  expect player.press("q").contains("Quit?")
  expect not player.press("n").contains("Quit?") and not player.app.wants_to_quit
  _ = player.press("qy")
  expect player.app.wants_to_quit
}

type Choices = List<u8> where it.size <= 40

test "no keys break the game, cut a line short or show the fault early" (
  seed: u8,
  choices: Choices,
) {
  var player = Player(each(puzzle.Day.monday, :wednesday), seed, rows: 24)
  for choice in choices {
    screen = player.press(moves.pick(moves.without_following, choice))
    expect not screen.contains("…")
    expect player.app.job.is_over() or not screen.contains("X")
  }
}

test "a screen of any size can be drawn" (columns: u8, rows: u8) {
  var player = Player.resume(Player().app, columns, rows)
  _ = player.press(each("v]m", "?"))
}
