// Works the scope's cursor and knobs with the keys.
import ./moves { lose_monday }
import ./player { Player }
import ./screen { Screen }
import /test/keys { down, enter, home, left, right, up }

test "the arrows and letters work the scope" {
  var player = Player()
  expect player.press("{right}{right}{right}{left}").contains("step 4 = 2 m")
  expect player.press(up).contains("+200mV")
  expect player.press("v").contains("today minus installation day")
  expect not player.press("]").contains("change 0 mV")
  expect player.press("+").text != player.press("-").text
}

test "each of the scope's keys has one that undoes it" {
  (key, undo) = each((up, down), (down, up), ("]", "["), ("+", "-"), ("-", "="), ("v", "vv"))
  var player = Player()
  before = player.press("]")
  expect player.press(key).text != before.text
  expect player.press(undo) == before
  expect player.press(home).contains("step 0 = 0 m")
}

test "the knobs stay as they're set on another trace, and go back for the next job" {
  var player = Player()
  socket = player.press("v{up}+1y")
  expect socket.heading() == "Socket 1: today minus installation day"
  expect socket.plot_top().starts_with(" +200mV")
  expect socket.ruler_numbers().starts_with(" metres 0         5         10 ")

  tuesday = player.press("0{lose_monday}n")
  expect tuesday.header().contains("Tuesday") and tuesday.cursor() == 0
  expect tuesday.heading().starts_with("Cabinet: both days")
  expect tuesday.plot_top().starts_with(" +500mV")
  expect tuesday.ruler_numbers().starts_with(" metres 0         10        20 ")
}

test "on a tall screen, ] stops at a first change that a short one doesn't show" {
  var player = Player.launch(:wednesday, seed: 0, rows: 50)
  expect player.press("{enter}v3y]").contains("step 56 = 28 m")
}

test "] goes by the screen's new height, even straight after a resize or the help" {
  var player = Player(:wednesday, seed: 0, rows: 24)
  (before, after) = each(("v3y", "]"), ("v3y?", "{enter}]"))
  _ = player.press(before)
  expect player.resize(80, 50, keys: after).cursor() == 28
}

// The metres that 80 columns show at the zoom that a job starts with, one in each column.
const metres_in_sight = 72

// The cursor has to be at the start, so that the plot hasn't scrolled.
fn drawn_echoes(screen: Screen) -> List<Int> {
  plot = screen.plot()
  List.filled_by(metres_in_sight, metres => Int(metres)).filter(metres => {
    plot.any(row => row[metres].glyph is not ' ' | '┊' | '⠉' | '⠤')
  })
}

// Presses a key until the cursor stays put, and returns the stops that were in sight at the start.
fn stops(edit player: Player, key: Str) -> List<Int> {
  var found = List<Int>()
  loop {
    before = player.app.scope.cursor
    cursor = player.press(key).cursor()
    if cursor == before or cursor >= metres_in_sight { return found }
    found.push(cursor)
  }
}

fn expect_to_stop_at(edit player: Player, echoes: [Int]) {
  expect stops(edit player, "]") == echoes
  player.app.scope.move_cursor_to(metres_in_sight)
  expect stops(edit player, "[") == echoes.reversed()
}

// Returns the keys that choose one of the three views, and one of the ten gains.
fn view_and_gain(knobs: u8) -> Text { "v".repeat(knobs % 3) + down + up.repeat(knobs % 10) }

type Rows = Int where 22 <= it <= 70

test "[ and ] stop at every echo that's drawn, and nowhere else" (seed: u8, rows: Rows, knobs: u8) {
  var player = Player(:monday, seed, rows)
  drawn = drawn_echoes(player.press(view_and_gain(knobs)))
  expect_to_stop_at(edit player, drawn)
}

test "following changes neither the echoes that are drawn nor where [ and ] stop" (
  seed: u8,
  rows: Rows,
  knobs: u8,
) {
  var player = Player(:monday, seed, rows)
  drawn = drawn_echoes(player.press(view_and_gain(knobs)))
  expect drawn_echoes(player.press("e")) == drawn
  expect_to_stop_at(edit player, drawn)
}

test "] stops at the same faint echo straight after e, on or off" {
  var player = Player()
  _ = player.press(each("", "e") + right.repeat(10))
  var other = Player.resume(player.app)
  expect player.press("]".repeat(8)).cursor() == other.press("e]".repeat(8)).cursor()
}
