// These tests read the plan back from its glyphs, and don't use the tables that draw it.
import ./cells { Cell }
import ./player { Player }
import ./puzzle { Day }
import ./week { Week }
import /test/keys { tab }

fn drawn(app: App, route: [SpotId] = []) -> List<List<Cell>> {
  var frame = Frame.new((columns, rows))
  draw(edit frame, app, route)
  cells.of(frame)
}

// Returns the directions that a glyph's lines point in.
table arms(glyph: Char) -> List<Direction> {
  '┃' or '│' => [:north, :south]
  '━' or '─' => [:east, :west]
  '┗' or '└' => [:north, :east]
  '┏' or '┌' => [:east, :south]
  '┓' or '┐' => [:south, :west]
  '┛' or '┘' => [:north, :west]
  '┣' or '├' => [:north, :east, :south]
  '┳' or '┬' => [:east, :south, :west]
  '┫' or '┤' => [:north, :south, :west]
  '┻' or '┴' => [:north, :east, :west]
  '╋' or '┼' => [:north, :east, :south, :west]
  else       => []
}

const heavy_lines = "┃━┗┏┓┛┣┳┫┻╋".char_list()

fn expect_true_glyph(app: App, at: Point, glyph: Char) {
  (cables, floor) = (app.job.cables(), app.job.floor())
  spot = cables.spot_at(at) else {
    walls = Direction.all.filter(way => floor.has_wall(at) and floor.has_wall(at.toward(way)))
    expect not heavy_lines.has(glyph) and arms(glyph) == walls
    return
  }

  joined = cables.spots[spot].neighbors.map(next => cables.spots[next].at)
  if app.job.offers().find_where(offer => offer.spot == spot) is some(number) {
    expect "{glyph}" == "{number}"
  } else if joined.size == 1 {
    expect glyph == 'o'
  } else {
    expect heavy_lines.has(glyph)
    expect Set.of(arms(glyph).map(way => at.toward(way))) == Set.of(joined)
  }
}

fn expect_true_plan(app: App) {
  plan = drawn(app)
  (cables, floor) = (app.job.cables(), app.job.floor())
  for y in 0..=8 {
    for x in 0..=26 {
      (at, east) = (Point { x, y }, Point { x: x + 1, y })
      expect_true_glyph(app, at, plan[y][1 + 2 * x].glyph)

      between = plan[y][2 + 2 * x].glyph
      if app.pointer == at or app.pointer == east {
        expect between == if app.pointer == at { ']' } else { '[' }
      } else if cables.spot_at(at) is not none and cables.spot_at(east) is not none {
        expect between == '━'
      } else if floor.has_wall(at) and floor.has_wall(east) {
        expect between == '─'
      } else {
        expect arms(between).is_empty()
      }
    }
  }
}

test "north is up the screen, and east is to the right" {
  expect Direction.all.map(way => (way.name, way.dx, way.dy))
    == [("north", 0, -1), ("east", 1, 0), ("south", 0, 1), ("west", -1, 0)]
}

test "the plan shows the real wiring and walls, and no others" (seed: Int, day: Day) {
  expect_true_plan(App.new(Week.new(seed, day)))
}

// Crosses are rare, and seed 15 has the first.
test "the plan shows every shape of cable truly" {
  var seen = Set<Char>()
  for seed in 1..=15 {
    app = App.new(Week.new(seed, :wednesday))
    expect_true_plan(app)
    for row in drawn(app) { seen.extend(row.map(cell => cell.glyph)) }
  }

  expect heavy_lines.all(glyph => seen.has(glyph))
}

fn lit_points(app: App) -> Set<Point> {
  var lit = Set<Point>()
  for y, row in drawn(app) {
    for column, cell in row {
      if cell.style == styles.lit { lit.add(Point { x: column / 2, y }) }
    }
  }

  lit
}

// This follows the cable outward a metre at a time, and doesn't use the stored distances.
test "the lit spots are those as far along the cable as the cursor is" {
  var app = App.new(Week.new(1, :wednesday))
  number = each(0..5)
  app.choose_test_point(number)
  app.confirm()
  spots = copy app.job.cables().spots
  var reached: List<SpotId> = [app.job.offers()[number].spot], passed = Set<SpotId>()
  for metres in 0..=80 {
    app.scope.move_cursor_to(metres)
    expect lit_points(app) == Set.of(reached.map(spot => spots[spot].at))
    passed.extend(reached)
    reached = reached.flat_map(spot => spots[spot].neighbors.filter(next => not passed.has(next)))
  }

  expect passed.size == spots.size
}

test "a ? stands on each suspect, and nowhere else" {
  var app = App.new(Week.new(1, :wednesday))
  for metres in 0..40 {
    app.scope.move_cursor_to(metres)
    app.toggle_mark()
    (plan, suspects) = (drawn(app), app.suspects())
    for id, spot in app.job.cables().spots {
      expect (plan[spot.at.y][1 + 2 * spot.at.x].glyph == '?') == suspects.has(id)
    }
  }
}

const double_lines = "║═╚╔╗╝╠╦╣╩╬".char_list()

// Each heavy line on the route is doubled, each symbol on it is underlined, and nothing else
// changes.
fn expect_true_route(app: App, route: [SpotId]) {
  points = route.map(spot => app.job.cables().spots[spot].at)
  (before, after) = (drawn(app), drawn(app, route))
  for y, row in before {
    for column, cell in row {
      // A column between two spots is on the route if both of them are.
      is_on_route =
        column > 0 and [(column - 1) / 2, column / 2].all(x => points.has(Point { x, y }))
      if not is_on_route or cell.glyph is '[' | ']' {
        expect after[y][column] == cell
      } else if heavy_lines.find(cell.glyph) is some(shape) {
        expect after[y][column].glyph == double_lines[shape]
        expect (after[y][column].style == styles.lit) == (cell.style == styles.lit)
      } else {
        expect after[y][column] == Cell { ..cell, style: Style { ..cell.style, underline: true } }
      }
    }
  }
}

test "a route is doubled, and hides no symbol, lit spot or pointer" (
  seed: u8,
  day: Day,
  metres: u8,
  walls: u8,
) {
  var app = App.new(Week.new(seed, day))
  app.scope.move_cursor_to(day.depth)
  app.toggle_mark()
  for _ in 0..walls % 3 {
    app.point_at_next_suspect()
    app.ask_to_open()
    app.confirm()
  }

  app.scope.toggle_following()
  app.scope.move_cursor_to(metres % 128)
  explanation = app.explanation() else panic("following is on")
  for path in explanation.found.strongest { expect_true_route(app, path.route) }
}

test "a route is doubled through every shape of cable" {
  for seed in 1..=15 {
    app = App.new(Week.new(seed, :wednesday))
    expect_true_route(app, List.filled_by(app.job.cables().spots.size, spot => spot))
  }
}

test "the plan shows every flat" {
  var player = Player()
  screen = player.look()
  for flat in player.app.job.floor().flats {
    expect screen.contains(flat.number) and screen.contains(flat.resident)
  }
}

test "the plan shows the cable and its sockets" {
  var player = Player()
  plan = player.look().plan().map(line => line.char_list())
  for socket in player.app.job.cables().spots_with(:socket) {
    at = player.app.job.cables().spots[socket].at
    number = player.app.job.offers().find_where(offer => offer.spot == socket)
    expect "{plan[at.y][2 * at.x]}" == if number is some(digit) { "{digit}" } else { "o" }
  }
}

test "m flags the ruler and the suspects, and Tab points at one" {
  var player = Player()
  expect player.look().contains("[0]")
  screen = player.press("v]m{tab}")
  expect screen.contains("─M─") and screen.contains("[?]")
  expect not player.press("a").contains("[?]")
  expect player.press("d").contains("[?]")
}

// These distances were counted on the plan in README.md.
test "the pointer's distance is along the cable, from the socket whose trace is shown" {
  var player = Player()
  expect player.look().contains("[ ] is 0 m from 0")
  expect player.press("waaaass").contains("[ ] is 7 m from 0")
  expect player.press("2y").contains("[ ] is 11 m from 2")
  expect player.press("1y").contains("[ ] is 15 m from 1")
  expect not player.press("s").contains("[ ] is")
}
