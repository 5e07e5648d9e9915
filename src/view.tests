import ./moves { lose_monday, open_suspect, wrong_wall_on_monday }
import ./player { Player }
import ./puzzle
import /test/keys { enter, escape, home, tab, up }

test "the plan shows every flat" {
  var player = Player()
  screen = player.look()
  for flat in player.app.job.floor().flats {
    expect screen.contains(flat.number) and screen.contains(flat.resident)
  }
}

test "the plan shows the cable and its sockets" {
  var player = Player()
  rows = player.look().lines().map(line => line.char_list())
  for socket in player.app.job.cables().spots_with(:socket) {
    at = player.app.job.cables().spots[socket].at
    number = player.app.job.offers().find_where(offer => offer.spot == socket)
    expect "{rows[1 + at.y][1 + 2 * at.x]}" == if number is some(digit) { "{digit}" } else { "o" }
  }
}

test "a socket with no record says so before and after it's bought" {
  var player = Player(:friday)
  screen = player.press("3")

  // Socket 3 is in the wall between 4B and 4C.
  expect screen.contains("3 4B Abara         $5*") and screen.contains("* no installation trace")
  expect screen.contains("for $5? No record. Other echoes may hide the fault's.  y/n")
  expect player.press("y").contains("No record here.")
  expect player.press("2").contains("Test from socket 2 for $30?  y/n")
}

test "Escape declines a purchase, a wall or quitting" {
  var player = Player()
  before = player.press("wa")
  expect player.press(each("1", enter, "q")).contains("y/n")
  expect player.press(escape) == before
  expect player.press("y") == before and not player.app.wants_to_quit
}

test "m flags the ruler and the suspects, and Tab points at one" {
  var player = Player()
  expect player.look().contains("[0]")
  screen = player.press("v]m{tab}")
  expect screen.contains("─M─") and screen.contains("[?]")
  expect not player.press("a").contains("[?]")
  expect player.press("d").contains("[?]")
}

test "the screen in README.md is what the game shows" {
  var player = Player(rows: 24)
  expect player.press("v{up}]m").lines() == [
    " Echoes in the Wiring   Monday, seed 1                                 Pay $400",
    " ┌───────────┏━━━━━━━?━━━━━1─┬─────────┬─────────────┐  0 cabinet      M 15 m",
    " │ 4A        ┃ 4B            │ 4C      │ 4D          │  1 4B Rossi        $30",
    " │ Eriksen   ┃ Rossi         │ Costa   │ Haddad      │  2 4C Costa        $40",
    " ┏━━━━━━━━━━━┻━━━━━┳━━━━━━━┳━━━━━━━━━2─┴─────────────┤",
    " ?                 ┃      [0]                        │",
    " ┃───────────┬─────┗━━━━━o─┬───────────┬─────────────┤",
    " ┃ 4E        │ 4F          │ 4G        │ 4H          │",
    " ┃ Mbeki     │ Kowal       │ Dubois    │ Tanaka      │",
    " ┗━━━━━━━o───┴─────────────┴───────────┴─────────────┘  [ ] is 0 m from 0",
    "Cabinet: today minus installation day",
    " +200mV                ┊",
    "                       ┊",
    "                       ┊",
    "                       ┊                          ⡀    ⡀  ⡀",
    "      0 ⠉⠉⠉⠉⠉⠉⠉⠉⠉⠉⠉⠉⠉⠉⠉⡏⠉⠉⠋⠋⡏⠉⡏⡏⠉⡏⠋⡏⡏⠏⡏⠉⠏⡏⠏⡏⠉⠋⠏⠉⠉⠉⠉⠉⠉⠉⠉⠉⠉⠉⠉⠉⠉⠉⠉⠉⠉⠉⠉⠉⠉⠉⠉⠉⠉⠉⠉⠉⠉⠉⠉⠉",
    "                       ⡇    ⡇  ⠃ ⡇ ⠁⠁ ⡇  ⠁",
    "                       ┊    ⠃    ⠃",
    " -200mV                ┊",
    "        ┬─────────┬────M────┬─────────┬─────────┬─────────┬─────────┬─────────┬─",
    " metres 0         10        20        30        40        50        60        70",
    "step 30 = 15 m   today -43.29   installed +44.51   change -87.79 mV",
    "2 walls fit. Which socket would best tell them apart? Press its number.",
    "←→[] cursor ↑↓ gain +- zoom v view m mark e follow Tab point Enter open ? help",
  ]
}

// These distances were counted on that screen's plan.
test "the pointer's distance is along the cable, from the socket whose trace is shown" {
  var player = Player()
  expect player.look().contains("[ ] is 0 m from 0")
  expect player.press("waaaass").contains("[ ] is 7 m from 0")
  expect player.press("2y").contains("[ ] is 11 m from 2")
  expect player.press("1y").contains("[ ] is 15 m from 1")
  expect not player.press("s").contains("[ ] is")
}

test "a trace is bought only after y, and looking again is free and shows the same" {
  var player = Player()
  price = player.app.job.offers()[1].price
  expect player.press("1").contains("Test from socket 1 for ${price}?")
  expect player.press("2vmn").contains("Cabinet: both days") and player.app.job.earnings() == 400
  bought = player.press("1y")
  expect bought.contains("Socket 1: both days") and bought.contains("Pay ${400 - price}")
  expect player.press("0").text != bought.text
  expect player.press("1y") == bought
}

test "a number that no socket has does nothing" {
  var player = Player()
  expect player.look() == player.press("9y")
}

test "a job can be won with the keys" {
  var player = Player()
  expect player.press("v]m1y]m2y]m").contains("One wall fits your marks")
  expect player.press("{tab}{enter}").contains("A mistake costs $150.")
  expect not player.app.job.is_over()
  screen = player.press("y")
  expect screen.contains("You found the short!") and screen.contains("[X]")
  expect screen.contains("★★☆ Traces cost $70. Par is $30.")
}

test "two wrong walls lose the job, and show where the fault was" {
  var player = Player()
  expect player.press(enter).contains("The fault is in plain cable")
  first = player.press(wrong_wall_on_monday)
  expect first.contains("one more try") and first.contains("[#]") and first.contains("Pay $250")
  expect not first.contains("X")
  expect player.press(enter).contains("opened this wall already")
  expect player.press("a").contains("Find the first echo")
  expect player.press(enter).contains("A mistake ends the job.")
  last = player.press("y")
  expect last.contains("The short was at the X.") and last.contains("Pay $0")
  expect last.text.count("X") == 3
}

test "after a job, a break is called one, and each ruler has its X under the first change" {
  var player = Player(:tuesday)
  _ = player.press("v{up.repeat(8)}]m1y]m2y]m3y]m{open_suspect}")
  for number in 0..=3 {
    screen = player.press("{number}{home}]")
    expect screen.contains("You found the break!") and screen.contains("change +")

    // A flag is lit when the cursor is on it.
    expect screen.flag_style("X") == styles.lit
  }
}

test "n goes on to Tuesday" {
  var player = Player()
  expect player.press("n").contains("Monday, seed 1")
  expect player.press("{lose_monday}n").contains("Tuesday, seed 1")
}

test "q asks before it quits, since it's next to the pointer's keys" {
  var player = Player()
  expect player.press("q").contains("Quit?")
  expect not player.press("n").contains("Quit?") and not player.app.wants_to_quit
  _ = player.press("qy")
  expect player.app.wants_to_quit
}

type Choices = List<u8> where it.size <= 40

test "no keys break the game, cut a line short or show the fault early" (
  seed: u8,
  choices: Choices,
) {
  var player = Player(each(puzzle.Day.monday, :wednesday), seed, rows: 24)
  for choice in choices {
    screen = player.press(moves.pick(moves.without_following, choice))
    expect not screen.contains("…")
    expect player.app.job.is_over() or not screen.contains("X")
  }
}

test "a screen of any size can be drawn" (columns: u8, rows: u8) {
  var player = Player.resume(Player().app, columns, rows)
  _ = player.press(each("v]m", "?"))
}
