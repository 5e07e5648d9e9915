// Draws the wiring plan. A metre is one row or two columns, which makes it about square.
import extra/tui { Frame, Run, Style }
import ./app { App }
import ./floor { Direction, Floor, Point, east_wall, south_wall }
import ./styles
import ./wiring { SpotId }

// There's a spare column on each side, for the pointer's brackets.
pub const columns = 2 * east_wall + 3
pub const rows = south_wall + 1

// These are indexed by the directions that a line leaves in: north is 1, east 2, south 4 and
// west 8.
const wall_glyphs = " ╵╶└╷│┌├╴┘─┴┐┤┬┼".char_list()
const cable_glyphs = " ╹╺┗╻┃┏┣╸┛━┻┓┫┳╋".char_list()

// The cable's ends have symbols, so a route needs no half lines.
const route_glyphs = " ║═╚║║╔╠═╝═╩╗╣╦╬".char_list()

const east_and_west = 2 + 8

// `route` has the spots of the path that's being followed, if there is one.
pub fn draw(edit frame: Frame, app: App, route: [SpotId] = []) {
  draw_flats(edit frame, app.job.floor())
  draw_walls(edit frame, app.job.floor())
  draw_cables(edit frame, app, route)
  frame.put(column_of(app.pointer) - 1, app.pointer.y, "[", styles.title)
  frame.put(column_of(app.pointer) + 1, app.pointer.y, "]", styles.title)
}

fn column_of(at: Point) -> Int { 1 + 2 * at.x }

fn draw_flats(edit frame: Frame, floor: Floor) {
  for flat in floor.flats {
    column = column_of(flat.north_west) + 2
    frame.put(column, flat.north_west.y + 1, flat.number, styles.faint)
    frame.put(column, flat.north_west.y + 2, flat.resident, styles.faint)
  }
}

fn draw_walls(edit frame: Frame, floor: Floor) {
  for y in 0..=south_wall {
    for x in 0..=east_wall {
      at = Point { x, y }
      if not floor.has_wall(at) { continue }
      glyph = wall_glyphs[exits(at, next => floor.has_wall(next))]
      frame.put(column_of(at), y, "{glyph}", styles.faint)
      if floor.has_wall(at.toward(:east)) { frame.put(column_of(at) + 1, y, "─", styles.faint) }
    }
  }
}

// The spots that are as far away as the scope's cursor light up, to show where an echo there could
// have come from.
fn draw_cables(edit frame: Frame, app: App, route: [SpotId]) {
  cables = app.job.cables()
  symbols = symbols_by_spot(app)
  for id, spot in cables.spots {
    joined = spot.neighbors.map(next => cables.spots[next].at)
    is_on_route = route.has(id)
    symbol = symbols.get(id) else line(exits(spot.at, next => joined.has(next)), is_on_route)
    style = if app.reading().distances[id] == app.scope.cursor { styles.lit } else { symbol.style }
    underline = is_on_route and symbols.has(id)
    frame.put(column_of(spot.at), spot.at.y, symbol.text, Style { ..style, underline })

    east = joined.find(spot.at.toward(:east)) else continue
    between = line(east_and_west, is_on_route and route.has(spot.neighbors[east]))
    frame.put(column_of(spot.at) + 1, spot.at.y, between.text, between.style)
  }
}

fn line(directions: Int, is_on_route: Bool) -> Run {
  if is_on_route {
    return Run { text: "{route_glyphs[directions]}", style: styles.route }
  }

  Run { text: "{cable_glyphs[directions]}", style: styles.cable }
}

// Returns what to draw in place of the cable. Later symbols replace earlier ones.
fn symbols_by_spot(app: App) -> Map<SpotId, Run> {
  var symbols = Map<SpotId, Run>()
  for socket in app.job.cables().spots_with(:socket) {
    symbols[socket] = Run { text: "o", style: styles.cable }
  }

  for number, offer in app.job.offers() {
    symbols[offer.spot] = Run { text: "{number}", style: styles.title }
  }

  for spot in app.suspects() { symbols[spot] = Run { text: "?", style: styles.suspect } }
  for spot in app.job.wrong_walls { symbols[spot] = Run { text: "#", style: styles.mistake } }
  if app.job.revealed_fault() is some(fault) {
    symbols[fault.spot] = Run { text: "X", style: styles.fault }
  }

  symbols
}

// Returns a glyph's index for the line through a point.
fn exits(at: Point, joins: fn(Point) -> Bool) -> Int {
  Direction.all.sum(direction => if joins(at.toward(direction)) { 1 << Int(direction) } else { 0 })
}
