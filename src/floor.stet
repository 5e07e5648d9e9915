// The fourth floor, seen from above: two rows of flats with a corridor between them. It's laid out
// on a grid of metres, on which the walls are one point thick.
import random { Rng }

// Metres east and south of the north-west corner.
pub data Point { x: Int, y: Int }

pub table Direction | dx: Int | dy: Int {
  north             | 0       | -1
  east              | 1       | 0
  south             | 0       | 1
  west              | -1      | 0
}

pub fn Point.toward(self, direction: Direction) -> Point {
  Point { x: @x + direction.dx, y: @y + direction.dy }
}

pub const east_wall = 26
pub const south_wall = 8
pub const corridor = 4

const flats_per_side = 4

const residents: List<Text> = [
  "Abara", "Brandt", "Costa", "Dubois", "Eriksen", "Farouk", "Gupta", "Haddad", "Ito", "Jovic",
  "Kowal", "Lindgren", "Mbeki", "Novak", "Okafor", "Park", "Quinn", "Rossi", "Silva", "Tanaka",
]

pub data Flat { number: Text, resident: Text, north_west: Point, south_east: Point }

// Includes the flat's walls.
pub fn Flat.contains(self, at: Point) -> Bool {
  @north_west.x <= at.x <= @south_east.x and @north_west.y <= at.y <= @south_east.y
}

fn Flat.has_wall(self, at: Point) -> Bool {
  is_in_line =
    at.x == @north_west.x or at.x == @south_east.x or at.y == @north_west.y or at.y == @south_east.y
  @contains(at) and is_in_line
}

// The cabinet stands in the corridor, and the fire door is a wall across it.
pub data Floor { flats: List<Flat>, cabinet: Point, fire_door: Point }

pub fn Floor.generate(edit rng: Rng) -> Floor {
  names = rng.sample(residents, 2 * flats_per_side)
  var flats = List<Flat>()
  for (north, south) in [(0, corridor - 1), (corridor + 1, south_wall)] {
    var west = 0
    for place in 1..=flats_per_side {
      east = if place == flats_per_side { east_wall } else { party_wall(edit rng, place) }
      flats.push(Flat {
        number: "4{Char('A' + u8(flats.size))}",
        resident: names[flats.size],
        north_west: Point { x: west, y: north },
        south_east: Point { x: east, y: south },
      })

      west = east
    }
  }

  cabinet = Point { x: rng.between(9, 17), y: corridor }
  offset = rng.between(3, 5)
  fire_door = Point { x: cabinet.x + if rng.chance(0.5) { offset } else { -offset }, y: corridor }
  Floor { flats, cabinet, fire_door }
}

// Leaves every flat at least five metres wide, which has room for a resident's name.
fn party_wall(edit rng: Rng, place: Int) -> Int {
  place * east_wall / flats_per_side + rng.below(2)
}

// A wall that two flats share goes by the western one.
pub fn Floor.place_name(self, at: Point) -> Text {
  if at == @cabinet { return "cabinet" }
  flat = @flats.first_where(flat => flat.contains(at)) else return "corridor"
  "{flat.number} {flat.resident}"
}

pub fn Floor.has_wall(self, at: Point) -> Bool {
  ends_corridor = at.y == corridor and (at.x == 0 or at.x == east_wall)
  ends_corridor or at == @fire_door or @flats.any(flat => flat.has_wall(at))
}
