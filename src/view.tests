// The workbench as a whole: its layout, its footer and its questions.
import ./moves { open_suspect }
import ./player { Player }
import ./puzzle { Day }
import /test/keys { enter, escape, up }

test "the first job in README.md goes as it's shown there" {
  var player = Player(rows: 24)
  expect player.press("v{up}]m").lines() == [
    " Echoes in the Wiring   Monday, seed 1                                 Pay $400",
    " ┌───────────┏━━━━━━━?━━━━━1─┬─────────┬─────────────┐  0 cabinet      M 15 m",
    " │ 4A        ┃ 4B            │ 4C      │ 4D          │  1 4B Rossi        $30",
    " │ Eriksen   ┃ Rossi         │ Costa   │ Haddad      │  2 4C Costa        $40",
    " ┏━━━━━━━━━━━┻━━━━━┳━━━━━━━┳━━━━━━━━━2─┴─────────────┤",
    " ?                 ┃      [0]                        │",
    " ┃───────────┬─────┗━━━━━o─┬───────────┬─────────────┤",
    " ┃ 4E        │ 4F          │ 4G        │ 4H          │",
    " ┃ Mbeki     │ Kowal       │ Dubois    │ Tanaka      │",
    " ┗━━━━━━━o───┴─────────────┴───────────┴─────────────┘  [ ] is 0 m from 0",
    "Cabinet: today minus installation day",
    " +200mV                ┊",
    "                       ┊",
    "                       ┊",
    "                       ┊                          ⡀    ⡀  ⡀",
    "      0 ⠉⠉⠉⠉⠉⠉⠉⠉⠉⠉⠉⠉⠉⠉⠉⡏⠉⠉⠋⠋⡏⠉⡏⡏⠉⡏⠋⡏⡏⠏⡏⠉⠏⡏⠏⡏⠉⠋⠏⠉⠉⠉⠉⠉⠉⠉⠉⠉⠉⠉⠉⠉⠉⠉⠉⠉⠉⠉⠉⠉⠉⠉⠉⠉⠉⠉⠉⠉⠉⠉⠉⠉",
    "                       ⡇    ⡇  ⠃ ⡇ ⠁⠁ ⡇  ⠁",
    "                       ┊    ⠃    ⠃",
    " -200mV                ┊",
    "        ┬─────────┬────M────┬─────────┬─────────┬─────────┬─────────┬─────────┬─",
    " metres 0         10        20        30        40        50        60        70",
    "step 30 = 15 m   today -43.29   installed +44.51   change -87.79 mV",
    "2 walls fit. Which socket would best tell them apart? Press its number.",
    "←→[] cursor ↑↓ gain +- zoom v view m mark e follow Tab point Enter open ? help",
  ]

  expect player.press("1y]m").advice().starts_with("One wall fits")
  won = player.press(open_suspect)
  expect won.advice().starts_with("You found the short!")
  expect won.pay() == 370 and won.footer().starts_with("★★★")
  expect player.press("n").header().contains("Tuesday")
}

test "the footer names e during a job, and after a dear one" {
  var player = Player(:thursday)
  expect player.press(each("", "e")).footer().contains(" e follow ")
  _ = player.press("v{up.repeat(8)}]m1y2y3y4y5y0")
  player.finish_job()
  footer = player.look().footer()
  expect footer.contains("Traces cost $1") and footer.ends_with(" e follow  q quit")
}

test "Escape declines a purchase, a wall or quitting" {
  var player = Player()
  before = player.press("wa")
  expect player.press(each("1", enter, "q")).contains("y/n")
  expect player.press(escape) == before
  expect player.press("y") == before and not player.app.wants_to_quit
}

test "q asks before it quits, since it's next to the pointer's keys" {
  var player = Player()
  expect player.press("q").contains("Quit?")
  expect not player.press("n").contains("Quit?") and not player.app.wants_to_quit
  _ = player.press("qy")
  expect player.app.wants_to_quit
}

type Choices = List<u8> where it.size <= 40

test "no keys break the game, cut a line short or show the fault early" (
  seed: u8,
  choices: Choices,
) {
  var player = Player(each(Day.monday, :wednesday), seed, rows: 24)
  for choice in choices {
    screen = player.press(moves.pick(moves.without_following, choice))
    expect not screen.contains("…")
    expect player.app.job.is_over() or not screen.contains("X")
  }
}

test "a screen of any size can be drawn" (columns: u8, rows: u8) {
  var player = Player.resume(Player().app, columns, rows)
  _ = player.press(each("v]m", "?"))
}

// The reach is worked out from the window's rows, so it has to keep step with the layout. The echo
// at 1 m is -333.33 mV, which is two thirds of the way to the bottom.
test "an echo is drawn to the scale of the rows that the plot really has" {
  screen = Player(rows: each(22..=30)).press(each("", "e"))
  column = screen.plot_column(1).map(cell => cell.glyph)
  dots = column.filter(glyph => glyph != ' ').sum(glyph => u8(Int(glyph) - 0x2800).count_ones())
  (dots_below_the_line, dots_in_the_line) = (2 * column.size - 1, 2)
  expect F64(dots - dots_in_the_line) == (F64(dots_below_the_line) * 2.0 / 3.0).round()
}
