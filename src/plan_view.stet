// Draws the wiring plan. A metre is one row or two columns, which makes it about square.
import extra/tui { Frame, Style }
import ./floor { Direction, Floor, Point, east_wall, south_wall }
import ./styles
import ./wiring { Wiring }

pub const columns = 2 * east_wall + 1
pub const rows = south_wall + 1

// These are indexed by the directions that a line leaves in: north is 1, east 2, south 4 and
// west 8.
const wall_glyphs = " ╵╶└╷│┌├╴┘─┴┐┤┬┼".char_list()
const cable_glyphs = " ╹╺┗╻┃┏┣╸┛━┻┓┫┳╋".char_list()

pub fn draw(edit frame: Frame, floor: Floor, cables: Wiring) {
  draw_walls(edit frame, floor)
  draw_cables(edit frame, cables)
  for flat in floor.flats {
    column = 2 * flat.north_west.x + 2
    frame.put(column, flat.north_west.y + 1, flat.number, styles.faint)
    frame.put(column, flat.north_west.y + 2, flat.resident, styles.faint)
  }
}

fn draw_walls(edit frame: Frame, floor: Floor) {
  for y in 0..=south_wall {
    for x in 0..=east_wall {
      at = Point { x, y }
      if not floor.has_wall(at) { continue }
      draw_line(edit frame, at, wall_glyphs, styles.faint, next => floor.has_wall(next))
    }
  }
}

fn draw_cables(edit frame: Frame, cables: Wiring) {
  for id, spot in cables.spots {
    draw_line(
      edit frame,
      spot.at,
      cable_glyphs,
      styles.cable,
      at => spot.neighbors.any(next => cables.spots[next].at == at),
    )
    if cables.fitting(id) is :cabinet | :socket { put(edit frame, spot.at, "o", styles.plain) }
  }
}

fn put(edit frame: Frame, at: Point, glyph: Str, style: Style) {
  frame.put(2 * at.x, at.y, glyph, style)
}

// Draws the piece of a line at one point, and the column that joins it to the next point east.
fn draw_line(edit frame: Frame, at: Point, glyphs: [Char], style: Style, joins: fn(Point) -> Bool) {
  var exits = 0
  for direction in Direction.all {
    if joins(at.toward(direction)) { exits += 1 << Int(direction) }
  }

  put(edit frame, at, "{glyphs[exits]}", style)
  east_to_west = 2 + 8
  if joins(at.toward(:east)) {
    frame.put(2 * at.x + 1, at.y, "{glyphs[east_to_west]}", style)
  }
}
