// Follows echoes with the keys, in the smallest window.
import ./moves
import ./puzzle { Day }
import ./window { Window }
import /test/keys { enter, home, left, right, tab, up }

// Starts a game, and leaves the help.
fn new_game(day: Day = :monday, seed: Int = 1) -> Window {
  var game = Window(80, 22, day, seed)
  _ = game.press(enter)
  game
}

// Returns the lines about the echo and its path, which are above the advice and the footer.
fn lines_after(edit game: Window, keys: Str) -> (Text, Text) {
  lines = game.press(keys).lines().map(line => "{line.trim_end()}")
  (lines[18], lines[19])
}

test "e explains the echo at the cursor for free, and leaves nothing behind" {
  var game = new_game(), never_followed = new_game()
  expect lines_after(edit game, "e") == ("Sound wiring: no path", "")
  expect lines_after(edit game, right)
    == ("Sound wiring: 1 path, sum -333.33 mV", "Path 1: -333.33 mV, turns at junction 1 m")
  expect lines_after(edit game, right.repeat(5))
    == ("Sound wiring: 1 path, sum +222.22 mV", "Path 1: +222.22 mV, turns at socket 6 m")

  screen = game.press("e")
  expect screen == never_followed.press(right.repeat(6)) and screen.contains("Pay $400")
}

test "paths that cancel still count" {
  var game = new_game()
  expect lines_after(edit game, "e{right.repeat(10)}")
    == ("Sound wiring: 3 paths, sum 0 mV", "Path 1: +98.77 mV, turns at socket 10 m")
}

test "while the job is on, every view has the sound wiring's paths" {
  var game = new_game()
  at_fault = lines_after(edit game, "v]e")
  expect at_fault.0 == "Sound wiring: 9 paths, sum +44.51, rest +3.35 mV"
  for _ in 0..3 { expect lines_after(edit game, "v") == at_fault }

  (summary, path) = lines_after(edit game, "m{right.repeat(8)}")
  expect summary.starts_with("Sound wiring: 96 paths, sum +99.26, rest ")
  expect path == "Path 1: +43.90 mV, turns at socket 23 m"
}

test "a finished job's difference has the paths that the fault changed" {
  var game = new_game()
  expect game.press("ev]m1y]m{tab}{enter}y").contains("Pay $370")
  expect lines_after(edit game, "")
    == (
      "Changed by the fault: 1 path, sum -444.44 mV",
      "Path 1: new, -444.44 mV, turns at fault 17 m",
    )

  expect lines_after(edit game, "0{right.repeat(8)}")
    == (
      "Changed by the fault: 14 paths, sum -60.15, rest -22.76 mV",
      "Path 1: lost, -43.90 mV, turned at socket 23 m",
    )

  expect lines_after(edit game, "{home}{right.repeat(14)}") == ("Changed by the fault: no path", "")
  expect game.press("n") == new_game(:tuesday).press("")
}

test "a lost job's other views have today's paths" {
  var game = new_game()
  expect lines_after(edit game, "wa{enter}ya{enter}ye{right.repeat(15)}{each("", "vv")}")
    == (
      "Today's wiring: 10 paths, sum -43.29, rest +11.58 mV",
      "Path 1: -87.79 mV, turns at fault 15 m",
    )
}

test "the end of a Friday's trace has over 99 paths, and a wider window lists more turns" {
  var game = new_game(:friday)
  (summary, path) = lines_after(edit game, "{right.repeat(127)}e")
  expect summary.starts_with("Sound wiring: over 99 paths, sum -0.15, rest ")
  expect path.ends_with(" m, …")

  _ = game.resize(250, 22)
  whole = lines_after(edit game, "").1
  expect whole.starts_with(path.trim_suffix("…")) and whole.ends_with(" m")
}

test "the plan, the trace, its heights and the advice stay in view" {
  var game = new_game(:friday)
  before = game.press("v]m").lines().map(line => "{line}")
  after = game.press("e").lines().map(line => "{line}")
  expect after[0] == before[0] and after[10] == before[10]
  expect after[11].contains("+500mV") and after[14].contains("-500mV")
  expect after[15..18] == before[17..20] and after[20..] == before[20..]
}

fn path_after(edit game: Window, keys: Str) -> Text { lines_after(edit game, keys).1 }

test ". and , step through the paths, and stop at the ends" {
  var game = new_game()
  first = game.press("e{right.repeat(10)}")
  expect game.press(",") == first

  (second, third) = (path_after(edit game, "."), path_after(edit game, "."))
  expect second.starts_with("Path 2: -49.38 mV") and third.starts_with("Path 3: -49.38 mV")
  expect [second, third].map(line => "{line.cut_text("turns at ").1 else ""}").sorted()
    == ["junction 5 m, socket 6 m", "socket 6 m, junction 5 m"]

  expect path_after(edit game, ".") == third and path_after(edit game, ",") == second
  expect game.press("{right}{left}") == first
}

// Steps from the strongest path to the last that's shown, and returns the start of each line.
fn heights_after(edit game: Window, keys: Str) -> List<Text> {
  var heights = List<Text>(), line = path_after(edit game, keys)
  loop {
    heights.push(line.cut_text(" mV").0.trim_prefix("Path {heights.size + 1}: "))
    next = path_after(edit game, ".")
    if next == line { return heights }
    line = next
  }
}

test "the five strongest come in order, whatever their sign" {
  var game = new_game()
  expect heights_after(edit game, "v]e") == ["+32.92", "+32.92", "-16.46", "-16.46", "+8.23"]
  for _ in 0..5 { expect not path_after(edit game, ",").contains("fault") }
  expect heights_after(edit game, "m1y]m{tab}{enter}y0{right.repeat(8)}")
    == ["lost, -43.90", "new, +6.50", "new, +6.50", "new, -3.25", "new, -3.25"]
}

test "moving the cursor, changing trace or view, or finishing the job goes back to the strongest" {
  var game = new_game()

  // Both traces have their marks at 15 m, so changing trace doesn't move the cursor.
  expect path_after(edit game, "1y{right.repeat(15)}m0{right.repeat(15)}me..").starts_with("Path 3")
  keys =
    each(right, left, "]", "[", "{home}{right.repeat(15)}", "v", "10", "ee", "wa{enter}ya{enter}y")
  expect path_after(edit game, keys).starts_with("Path 1")
}

test "other keys leave the path that's shown" {
  var game = new_game()
  third = path_after(edit game, "v]me..")
  keys = each(up, "+", "m", "0", "9", tab, "w", enter, "wa{enter}y", "2n", "qn", "?.e{enter}", "n")
  expect path_after(edit game, keys) == third and third.starts_with("Path 3")
}

test "so does pushing the cursor against the end of the trace" {
  var game = new_game()
  expect path_after(edit game, "{right.repeat(127)}e.{right}]").starts_with("Path 2")
}

test ". and , do nothing while following is off" {
  var game = new_game()
  before = game.press(right.repeat(10))
  expect game.press("..,") == before and path_after(edit game, "e").starts_with("Path 1")
}

test "following waits for a question, and for a window that's too small" {
  var game = new_game()
  second = game.press("e{right.repeat(10)}.")
  asking = game.press("1")
  expect asking.contains("Test from socket 1 for $30?  y/n") and asking.contains("Path 2")
  for key in ["e", ".", ","] { expect game.press(key) == asking }
  _ = game.resize(79, 22)
  _ = game.press("e.")
  expect game.resize(80, 22) == asking and game.press("n") == second
}

fn plan_after(edit game: Window, keys: Str) -> List<Text> {
  game.press(keys)
    .lines()[1..10]
    .map(line => line.char_list()[1..54].map(glyph => "{glyph}").join(""))
}

test "the route to socket 2 is its cable, and no other" {
  var game = new_game()
  expect plan_after(edit game, "e{right.repeat(6)}") == [
    "┌───────────┏━━━━━━━━━━━━━1─┬─────────┬─────────────┐",
    "│ 4A        ┃ 4B            │ 4C      │ 4D          │",
    "│ Eriksen   ┃ Rossi         │ Costa   │ Haddad      │",
    "┏━━━━━━━━━━━┻━━━━━┳━━━━━━━╦═════════2─┴─────────────┤",
    "┃                 ┃      [0]                        │",
    "┃───────────┬─────┗━━━━━o─┬───────────┬─────────────┤",
    "┃ 4E        │ 4F          │ 4G        │ 4H          │",
    "┃ Mbeki     │ Kowal       │ Dubois    │ Tanaka      │",
    "┗━━━━━━━o───┴─────────────┴───────────┴─────────────┘",
  ]
}

test "the route to 4E runs through a ?, and the next path has its own" {
  var game = new_game()
  plan = plan_after(edit game, "v]em{right.repeat(8)}")
  expect plan == [
    "┌───────────┏━━━━━━━?━━━━━1─┬─────────┬─────────────┐",
    "│ 4A        ┃ 4B            │ 4C      │ 4D          │",
    "│ Eriksen   ┃ Rossi         │ Costa   │ Haddad      │",
    "╔═══════════╩═════╦═══════╦━━━━━━━━━2─┴─────────────┤",
    "?                 ┃      [0]                        │",
    "║───────────┬─────┗━━━━━o─┬───────────┬─────────────┤",
    "║ 4E        │ 4F          │ 4G        │ 4H          │",
    "║ Mbeki     │ Kowal       │ Dubois    │ Tanaka      │",
    "╚═══════o───┴─────────────┴───────────┴─────────────┘",
  ]

  expect plan_after(edit game, ".") != plan and plan_after(edit game, ",") == plan
}

test "a * socket shows what the sound wiring leaves unexplained" {
  var game = new_game(:wednesday)
  expect game.press("{right.repeat(15)}m1y").contains("Look at each ? with e,")
  screen = game.press("e{tab}")
  expect screen.contains("Socket 1: today") and screen.contains("= 36 m   today -50.19 mV")
  expect lines_after(edit game, "").0
    == "Sound wiring: 62 paths, sum -53.61, rest -17.03, unexplained +3.43 mV"
  expect heights_after(edit game, "") == ["-7.32", "-7.32", "-7.32", "-7.32", "-7.32"]

  // The next ? is at 36 m too.
  for (keys, metres) in [("{tab}{tab}", 20), (tab, 12)] {
    expect game.press(keys).contains("= {metres} m   today")
    expect lines_after(edit game, "") == ("Sound wiring: no path, unexplained 0 mV", "")
  }

  expect game.press("").contains("Pay $395")
}

test "after the job, a * socket has today's paths in every view" {
  var game = new_game(:wednesday)
  _ = game.press("{right.repeat(15)}m")
  while not game.game.job.is_over() { _ = game.press("{tab}{enter}y") }
  summary = lines_after(edit game, "1e{right.repeat(36)}{each("", "v", "vv")}").0
  expect summary.starts_with("Today's wiring: ") and summary.contains(", sum -50.19, ")
  expect not summary.contains("unexplained")
}

test "the help teaches following" {
  help = Window(80, 22).press("")
  expect help.contains("e     follow the echo") and help.contains(", .    stronger path, weaker")
  expect help.contains("To see where an echo came from") and not help.contains("…")
}

test "the footer names e during a job, and after a dear one" {
  var game = new_game(:thursday)
  expect game.press(each("", "e")).lines()[21].contains(" e follow ")
  _ = game.press("v{up.repeat(8)}]m1y2y3y4y5y0")
  while not game.game.job.is_over() { _ = game.press("{tab}{enter}y") }
  footer = copy game.press("").lines()[21]
  expect footer.contains("Traces cost $1") and footer.trim_end().ends_with(" e follow  q quit")
}

// Returns the height that follows a word on the screen, as it's written.
fn height_after(line: Str, word: Str) -> Text? {
  words = line.words().list()
  words[(try words.find(word)) + 1].trim_suffix(",")
}

fn expect_to_explain_the_readout(screen: Str, is_over: Bool) {
  lines = screen.lines()
  (heading, readout, summary) = (lines[10], lines[17], lines[18])
  (title, explained) = if not is_over {
    ("Sound wiring", "installed")
  } else if heading.contains("minus") {
    ("Changed by the fault", "change")
  } else {
    ("Today's wiring", "today")
  }

  expect summary.starts_with(title) and summary.contains("no path") == lines[19].is_blank()
  if height_after(readout, explained) is some(height) {
    expect (height_after(summary, "sum") else "0") == height
  }

  expect summary.contains("unexplained") == not (is_over or readout.contains("installed"))
  expect is_over or not (screen.contains("X") or lines[19].contains("fault"))

  // Only a list of turns may be cut short, and only after a whole one.
  expect screen.count("…") == if lines[19].trim_end().ends_with(" m, …") { 1 } else { 0 }
}

type Choices = List<u8> where it.size <= 36

test "whatever I press, the paths explain the height that the scope gives" (
  seed: u8,
  day: Day,
  choices: Choices,
) {
  var game = new_game(day, seed)
  _ = game.press("e")
  for choice in choices {
    screen = game.press(moves.pick(moves.while_following, choice))
    expect_to_explain_the_readout(screen, game.game.job.is_over())
  }
}
