// Follows echoes with the keys, in the smallest window.
import ./moves { lose_monday, open_suspect, win_monday, wrong_wall_on_monday }
import ./player { Player }
import ./puzzle { Day }
import ./screen { Screen }
import /test/keys { enter, home, left, right, tab, up }

fn both_lines(screen: Screen) -> (Text, Text) { (screen.summary(), screen.path()) }

test "e explains the echo at the cursor for free, and leaves nothing behind" {
  var player = Player(), never_followed = Player()
  expect both_lines(player.press("e")) == ("Sound wiring: no path", "")
  expect both_lines(player.press(right))
    == ("Sound wiring: 1 path, sum -333.33 mV", "Path 1: -333.33 mV, turns at junction 1 m")
  expect both_lines(player.press(right.repeat(5)))
    == ("Sound wiring: 1 path, sum +222.22 mV", "Path 1: +222.22 mV, turns at socket 6 m")

  screen = player.press("e")
  expect screen == never_followed.press(right.repeat(6)) and screen.contains("Pay $400")
}

test "paths that cancel still count" {
  var player = Player()
  expect both_lines(player.press("e{right.repeat(10)}"))
    == ("Sound wiring: 3 paths, sum 0 mV", "Path 1: +98.77 mV, turns at socket 10 m")
}

test "while the job is on, every view has the sound wiring's paths" {
  var player = Player()
  at_fault = both_lines(player.press("v]e"))
  expect at_fault.0 == "Sound wiring: 9 paths, sum +44.51, rest +3.35 mV"
  for _ in 0..3 { expect both_lines(player.press("v")) == at_fault }

  (summary, path) = both_lines(player.press("m{right.repeat(8)}"))
  expect summary.starts_with("Sound wiring: 96 paths, sum +99.26, rest ")
  expect path == "Path 1: +43.90 mV, turns at socket 23 m"
}

test "a finished job's difference has the paths that the fault changed" {
  var player = Player()
  expect player.press("e{win_monday}").contains("Pay $370")
  expect both_lines(player.look())
    == (
      "Changed by the fault: 1 path, sum -444.44 mV",
      "Path 1: new, -444.44 mV, turns at fault 17 m",
    )

  expect both_lines(player.press("0{right.repeat(8)}"))
    == (
      "Changed by the fault: 14 paths, sum -60.15, rest -22.76 mV",
      "Path 1: lost, -43.90 mV, turned at socket 23 m",
    )

  expect both_lines(player.press("{home}{right.repeat(14)}"))
    == ("Changed by the fault: no path", "")
  expect player.press("n") == Player(:tuesday).look()
}

test "a lost job's other views have today's paths" {
  var player = Player()
  expect both_lines(player.press("{lose_monday}e{right.repeat(15)}{each("", "vv")}"))
    == (
      "Today's wiring: 10 paths, sum -43.29, rest +11.58 mV",
      "Path 1: -87.79 mV, turns at fault 15 m",
    )
}

test "the end of a Friday's trace has over 99 paths, and a wider window lists more turns" {
  var player = Player(:friday)
  (summary, path) = both_lines(player.press("{right.repeat(127)}e"))
  expect summary.starts_with("Sound wiring: over 99 paths, sum -0.15, rest ")
  expect path.ends_with(" m, …")

  _ = player.resize(250, 22)
  whole = player.look().path()
  expect whole.starts_with(path.trim_suffix("…")) and whole.ends_with(" m")
}

test "following keeps the header, the plot, its ruler, the readout and the advice in view" {
  var player = Player(:friday)
  (before, after) = (player.press("v]m"), player.press("e"))
  expect after.header() == before.header() and after.heading() == before.heading()
  expect after.plot_top().contains("+500mV") and after.plot_bottom().contains("-500mV")
  expect after.ruler() == before.ruler() and after.ruler_numbers() == before.ruler_numbers()
  expect after.readout() == before.readout()
  expect after.advice() == before.advice() and after.footer() == before.footer()
}

test ". and , step through the paths, and stop at the ends" {
  var player = Player()
  first = player.press("e{right.repeat(10)}")
  expect player.press(",") == first

  (second, third) = (player.press(".").path(), player.press(".").path())
  expect second.starts_with("Path 2: -49.38 mV") and third.starts_with("Path 3: -49.38 mV")
  expect [second, third].map(line => "{line.cut_text("turns at ").1 else ""}").sorted()
    == ["junction 5 m, socket 6 m", "socket 6 m, junction 5 m"]

  expect player.press(".").path() == third and player.press(",").path() == second
  expect player.press("{right}{left}") == first
}

// Steps from the strongest path to the last that's shown, and returns the start of each line.
fn heights_after(edit player: Player, keys: Str) -> List<Text> {
  var heights = List<Text>(), line = player.press(keys).path()
  loop {
    heights.push(line.cut_text(" mV").0.trim_prefix("Path {heights.size + 1}: "))
    next = player.press(".").path()
    if next == line { return heights }
    line = next
  }
}

test "the five strongest paths come in order, whatever their sign" {
  var player = Player()
  expect heights_after(edit player, "v]e") == ["+32.92", "+32.92", "-16.46", "-16.46", "+8.23"]
  for _ in 0..5 { expect not player.press(",").path().contains("fault") }
  expect heights_after(edit player, "m1y]m{open_suspect}0{right.repeat(8)}")
    == ["lost, -43.90", "new, +6.50", "new, +6.50", "new, -3.25", "new, -3.25"]
}

test "moving the cursor, changing trace or view, or finishing the job goes back to the strongest" {
  var player = Player()

  // Both traces have their marks at 15 m, so changing trace doesn't move the cursor.
  expect player.press("1y{right.repeat(15)}m0{right.repeat(15)}me..").path().starts_with("Path 3")
  keys = each(right, left, "]", "[", "{home}{right.repeat(15)}", "v", "10", "ee", lose_monday)
  expect player.press(keys).path().starts_with("Path 1")
}

test "keys that change neither the cursor, the trace nor the view leave the path that's shown" {
  var player = Player()
  third = player.press("v]me..").path()
  keys = each(
    up,
    "+",
    "m",
    "0",
    "9",
    tab,
    "w",
    enter,
    wrong_wall_on_monday,
    "2n",
    "qn",
    "?.e{enter}",
    "n",
  )
  expect player.press(keys).path() == third and third.starts_with("Path 3")
}

test "pushing the cursor against the end of the trace leaves the path that's shown" {
  var player = Player()
  expect player.press("{right.repeat(127)}e.{right}]").path().starts_with("Path 2")
}

test ". and , do nothing while following is off" {
  var player = Player()
  before = player.press(right.repeat(10))
  expect player.press("..,") == before and player.press("e").path().starts_with("Path 1")
}

test "following waits for a question, and for a window that's too small" {
  var player = Player()
  second = player.press("e{right.repeat(10)}.")
  asking = player.press("1")
  expect asking.contains("Test from socket 1 for $30?  y/n") and asking.contains("Path 2")
  for key in ["e", ".", ","] { expect player.press(key) == asking }
  _ = player.resize(79, 22)
  _ = player.press("e.")
  expect player.resize(80, 22) == asking and player.press("n") == second
}

test "the route to socket 2 is its cable, and no other" {
  var player = Player()
  expect player.press("e{right.repeat(6)}").plan() == [
    "┌───────────┏━━━━━━━━━━━━━1─┬─────────┬─────────────┐",
    "│ 4A        ┃ 4B            │ 4C      │ 4D          │",
    "│ Eriksen   ┃ Rossi         │ Costa   │ Haddad      │",
    "┏━━━━━━━━━━━┻━━━━━┳━━━━━━━╦═════════2─┴─────────────┤",
    "┃                 ┃      [0]                        │",
    "┃───────────┬─────┗━━━━━o─┬───────────┬─────────────┤",
    "┃ 4E        │ 4F          │ 4G        │ 4H          │",
    "┃ Mbeki     │ Kowal       │ Dubois    │ Tanaka      │",
    "┗━━━━━━━o───┴─────────────┴───────────┴─────────────┘",
  ]
}

test "the route to 4E runs through a ?, and the next path has its own" {
  var player = Player()
  plan = player.press("v]em{right.repeat(8)}").plan()
  expect plan == [
    "┌───────────┏━━━━━━━?━━━━━1─┬─────────┬─────────────┐",
    "│ 4A        ┃ 4B            │ 4C      │ 4D          │",
    "│ Eriksen   ┃ Rossi         │ Costa   │ Haddad      │",
    "╔═══════════╩═════╦═══════╦━━━━━━━━━2─┴─────────────┤",
    "?                 ┃      [0]                        │",
    "║───────────┬─────┗━━━━━o─┬───────────┬─────────────┤",
    "║ 4E        │ 4F          │ 4G        │ 4H          │",
    "║ Mbeki     │ Kowal       │ Dubois    │ Tanaka      │",
    "╚═══════o───┴─────────────┴───────────┴─────────────┘",
  ]

  expect player.press(".").plan() != plan and player.press(",").plan() == plan
}

test "a * socket shows what the sound wiring leaves unexplained" {
  var player = Player(:wednesday)
  expect player.press("{right.repeat(15)}m1y").contains("Look at each ? with e,")
  screen = player.press("e{tab}")
  expect screen.contains("Socket 1: today") and screen.contains("= 36 m   today -50.19 mV")
  expect player.look().summary()
    == "Sound wiring: 62 paths, sum -53.61, rest -17.03, unexplained +3.43 mV"
  expect heights_after(edit player, "") == ["-7.32", "-7.32", "-7.32", "-7.32", "-7.32"]

  // The next ? is at 36 m too.
  for (keys, metres) in [("{tab}{tab}", 20), (tab, 12)] {
    expect player.press(keys).contains("= {metres} m   today")
    expect both_lines(player.look()) == ("Sound wiring: no path, unexplained 0 mV", "")
  }

  expect player.look().contains("Pay $395")
}

test "after the job, a * socket has today's paths in every view" {
  var player = Player(:wednesday)
  _ = player.press("{right.repeat(15)}m")
  player.finish_job()
  summary = player.press("1e{right.repeat(36)}{each("", "v", "vv")}").summary()
  expect summary.starts_with("Today's wiring: ") and summary.contains(", sum -50.19, ")
  expect not summary.contains("unexplained")
}

// Returns the height that follows a word on the screen, as it's written.
fn height_after(line: Str, word: Str) -> Text? {
  words = line.words().list()
  words[(try words.find(word)) + 1].trim_suffix(",")
}

fn expect_to_explain_the_readout(screen: Screen, is_over: Bool) {
  (readout, summary, path) = (screen.readout(), screen.summary(), screen.path())
  (title, explained) = if not is_over {
    ("Sound wiring", "installed")
  } else if screen.heading().contains("minus") {
    ("Changed by the fault", "change")
  } else {
    ("Today's wiring", "today")
  }

  expect summary.starts_with(title) and summary.contains("no path") == path.is_blank()
  if height_after(readout, explained) is some(height) {
    expect (height_after(summary, "sum") else "0") == height
  }

  expect summary.contains("unexplained") == not (is_over or readout.contains("installed"))
  expect is_over or not (screen.contains("X") or path.contains("fault"))

  // Only a list of turns may be cut short, and only after a whole one.
  expect screen.text.count("…") == if path.ends_with(" m, …") { 1 } else { 0 }
}

type Choices = List<u8> where it.size <= 36

test "whatever I press, the paths explain the height that the scope gives" (
  seed: u8,
  day: Day,
  choices: Choices,
) {
  var player = Player(day, seed)
  _ = player.press("e")
  for choice in choices {
    screen = player.press(moves.pick(moves.while_following, choice))
    expect_to_explain_the_readout(screen, player.app.job.is_over())
  }
}
