// The overlay's legend, and its colors on real jobs. scope_view.tests tries made-up traces.
import extra/tui { Style }
import ./cells { Cell }
import ./player { Player }
import ./styles
import /test/keys { left, right, up }

fn glyphs(column: [Cell]) -> Text { column.map(cell => "{cell.glyph}").join("") }

fn colors(column: [Cell]) -> List<Style> { column.map(cell => cell.style) }

test "the legend has the trace's colors" {
  var player = Player()
  screen = player.press("1y")
  expect screen.style_of("⡇same") == styles.signal
  expect screen.style_of("⡇today") == styles.today_only
  expect screen.style_of("⡇installation day") == styles.installed_only
}

test "the legend has mixed only in the overlay at the widest zoom" {
  var player = Player()
  (zoom, view) = (each("-", "", "+", "++"), each("", "v", "vv"))
  expect player.press(zoom + view).contains("mixed") == (zoom == "-" and view == "")
}

test "an echo that has grown isn't called the same when both days' run off the plot" {
  screen = Player(seed: 0, rows: 24).press(right.repeat(15) + up.repeat(5))
  expect screen.contains("-10mV") and screen.contains("-213.99   installed -16.46")
  expect screen.plot_column(15).last()?.style == styles.today_only
}

test "a change shows in the overlay though neither day's echo is tall enough for a dot" {
  (seed, metres) = each((24, 21), (2, 30))
  var player = Player(:friday, seed)
  column = player.press(right.repeat(metres - 1) + "]").plot_column(metres)
  expect player.app.scope.cursor == metres
  expect glyphs(column) == "┊┊⡀⠉┊┊" and column[2].style == styles.installed_only

  squeezed = player.press("e{left}]").plot_column(metres)
  expect player.app.scope.cursor == metres
  expect glyphs(squeezed) == "┊⡀⠉┊" and squeezed[1].style == styles.installed_only
}

test "at the widest zoom, a vanished echo that shares its cells with a new one is mixed" {
  var player = Player(seed: 7)
  before = player.press(right.repeat(17) + up.repeat(2))
  expect colors(before.plot_column(17)[..3]) == List.filled(3, styles.installed_only)
  expect not before.contains("mixed")

  // Column 8 has 16 and 17 m.
  widest = player.press("-")
  expect widest.style_of("⡇mixed") == styles.mixed
  expect colors(widest.plot_column(8)[..3]) == List.filled(3, styles.mixed)
  neighbor = widest.plot_column(7).filter(cell => cell.glyph is not ' ' | '⠉')
  expect not neighbor.is_empty() and neighbor.all(cell => cell.style == styles.installed_only)
  expect player.press("+") == before
}

test "at the widest zoom, the tips of an echo that shrank and one that grew are mixed" {
  var player = Player(:friday)
  screen = player.press(right.repeat(22) + up.repeat(3) + "-")
  expect colors(screen.plot_column(11)[..4]) == [styles.mixed] + List.filled(3, styles.signal)
}
