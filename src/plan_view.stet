// Draws the wiring plan. A metre is one row or two columns, which makes it about square.
import extra/tui { Frame, Style }
import ./floor { Direction, Floor, Point, east_wall, south_wall }
import ./styles

pub const columns = 2 * east_wall + 1
pub const rows = south_wall + 1

// These are indexed by the directions that a line leaves in: north is 1, east 2, south 4 and
// west 8.
const wall_glyphs = " ╵╶└╷│┌├╴┘─┴┐┤┬┼".char_list()

pub fn draw(edit frame: Frame, floor: Floor) {
  draw_walls(edit frame, floor)
  for flat in floor.flats {
    column = 2 * flat.north_west.x + 2
    frame.put(column, flat.north_west.y + 1, flat.number, styles.faint)
    frame.put(column, flat.north_west.y + 2, flat.resident, styles.faint)
  }
}

fn draw_walls(edit frame: Frame, floor: Floor) {
  for y in 0..=south_wall {
    for x in 0..=east_wall {
      at = Point { x, y }
      if not floor.has_wall(at) { continue }
      draw_line(edit frame, at, wall_glyphs, styles.faint, next => floor.has_wall(next))
    }
  }
}

// Draws the piece of a line at one point, and the column that joins it to the next point east.
fn draw_line(edit frame: Frame, at: Point, glyphs: [Char], style: Style, joins: fn(Point) -> Bool) {
  var exits = 0
  for direction in Direction.all {
    if joins(at.toward(direction)) { exits += 1 << Int(direction) }
  }

  frame.put(2 * at.x, at.y, "{glyphs[exits]}", style)
  east_to_west = 2 + 8
  if joins(at.toward(:east)) {
    frame.put(2 * at.x + 1, at.y, "{glyphs[east_to_west]}", style)
  }
}
