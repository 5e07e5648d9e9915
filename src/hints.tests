// Buys hints with the keys, in the smallest window.
import ./moves { lose_friday, open_suspect, wrong_wall_on_monday }
import ./player { Player }
import ./puzzle { Day, TestPoint }
import ./screen { Screen }
import /test/keys { escape, home, right }

// `marks` has each marked trace's number and metres.
data Shown { cursor: Int, marks: List<(Int, Int)>, pay: Int, is_asking: Bool = false }

fn shown(screen: Screen) -> Shown {
  Shown {
    cursor: screen.cursor(),
    marks: screen.marks(),
    pay: screen.pay(),
    is_asking: screen.is_asking(),
  }
}

test "h asks first, and a yes marks the first change for $50" {
  var player = Player()
  (before, asking) = (player.look(), player.press("h"))
  expect asking.contains("Buy a hint for $50? It marks the first change. Two stars at most.  y/n")
  expect shown(asking) == Shown { cursor: 0, marks: [], pay: 400, is_asking: true }
  expect player.press("h1m]") == asking
  expect player.press(each("n", escape)) == before

  screen = player.press("hy")
  expect shown(screen) == Shown { cursor: 15, marks: [(0, 15)], pay: 350 }
  expect screen.contains("2 walls fit")
}

test "two hints win a job with two stars, and the next job starts with none" {
  var player = Player()
  screen = player.press("hy1yhy")
  expect shown(screen) == Shown { cursor: 17, marks: [(0, 15), (1, 17)], pay: 270 }
  expect screen.contains("One wall fits")

  won = player.press(open_suspect)
  expect won.contains("Pay $270") and won.contains("★★☆ Traces cost $30. Par is $30.")
  expect shown(player.press("2h")) == Shown { cursor: 0, marks: [(0, 15), (1, 17)], pay: 270 }

  tuesday = player.press("n")
  expect tuesday.contains("Tuesday") and tuesday.contains("Pay $400")
  expect shown(player.press("hy")) == Shown { cursor: 13, marks: [(0, 13)], pay: 350 }
}

test "a hint replaces a later mark with a change that's too faint to see" {
  var player = Player(:friday, seed: 2)
  expect player.press("v]m").marks() == [(0, 30)]
  screen = player.press("hy")
  expect shown(screen) == Shown { cursor: 26, marks: [(0, 26)], pay: 350 }
  expect screen.contains("change -17.34 mV") and screen.contains("5 walls fit")
  expect screen.contains("today minus installation day") and screen.contains("+500mV")
}

test "a hint costs the same if my mark was right, and h then puts it back for free" {
  var player = Player()
  expect player.press("v]m").marks() == [(0, 15)]
  hinted = player.press("hy")
  expect shown(hinted) == Shown { cursor: 15, marks: [(0, 15)], pay: 350 }
  expect shown(player.press("m{home}")) == Shown { cursor: 0, marks: [], pay: 350 }
  for keys in ["h", "h", "hy"] { expect player.press(keys) == hinted }
  expect player.press("{right}m").marks() == [(0, 16)]
  expect player.press("h") == hinted
}

test "a * socket has no hint" {
  var player = Player(:wednesday)
  refused = player.press("1yh")
  expect refused.contains("This socket has no record, and so no hint.")
  expect shown(refused) == Shown { cursor: 0, marks: [], pay: 395 }

  screen = player.press("0hy")
  expect shown(screen) == Shown { cursor: 15, marks: [(0, 15)], pay: 345 }
  expect screen.contains("5 walls fit")
}

test "a hint goes back to the strongest path if it moves the cursor" {
  var player = Player()
  expect player.press("e{right.repeat(10)}.").contains("Path 2:")
  screen = player.press("hy")
  expect screen.cursor() == 15
  expect screen.contains("Sound wiring: 9 paths") and screen.contains("Path 1:")
  expect player.press(".h").contains("Path 2:")
}

test "a hint after a wrong wall leaves one star" {
  var player = Player()
  expect player.press("{wrong_wall_on_monday}hy").contains("Pay $200")
  won = player.press("1yv]m{open_suspect}")
  expect won.contains("You found the") and won.contains("Pay $170") and won.contains("★☆☆")
}

test "h does nothing once the job is over, on a trace with a hint, without one or with no record" {
  var player = Player(:friday)
  _ = player.press("hy2yhy" + each(open_suspect, lose_friday))
  before = player.press("{each(0, 1, 3)}{home}m")
  expect before.contains("n next") and player.press("h") == before and player.press("y") == before
}

// This job's traces cost $100, so a third hint could leave exactly nothing.
test "h says when my pay can't cover another hint, and still puts back those that I have" {
  var player = Player(:tuesday, seed: 2)
  hinted = shown(player.press("hy1yhy2y0"))
  expect player.press("2h")
    .contains("No more hints: with every trace and one wrong wall, another would leave no pay.")
  expect shown(player.press("y")) == Shown { cursor: 0, marks: hinted.marks, pay: 240 }
  expect shown(player.press("0m{home}h")) == hinted
}

// This goes by the two days' heights alone.
fn first_changed_metre(point: TestPoint) -> Int {
  installed = point.installed else panic("no record")
  var metres = 0
  while point.today[..2 * metres + 1] == installed[..2 * metres + 1] { metres += 1 }
  metres
}

// Each is a move to make before h, and whether to say yes if h asks.
type Turns = List<(u8, Bool)> where it.size <= 24

test "whatever I've pressed, a hint moves just the cursor and its mark, and is paid for once" (
  seed: u8,
  day: Day,
  turns: Turns,
) {
  var player = Player(day, seed), bought = Set<Size>()
  for (choice, agrees) in turns {
    pay = player.press(moves.pick(moves.between_hints, choice)).pay()
    before = copy player.app
    var scope = copy before.scope, marks = copy before.marks, charge = 0
    if player.press("h").is_asking() {
      expect not bought.has(before.selected)
      _ = player.press(if agrees { "y" } else { "n" })
      if agrees {
        bought.add(before.selected)
        charge = 50
      }
    }

    if bought.has(before.selected) and not before.job.is_over() {
      metres = first_changed_metre(before.reading())
      scope.move_cursor_to(metres)
      marks[before.selected] = metres
    }

    expect player.look().pay() == pay - charge
    expect player.app.scope == scope and player.app.marks == marks
    expect player.app.pointer == before.pointer and player.app.selected == before.selected
  }
}
