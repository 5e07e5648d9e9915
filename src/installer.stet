// Lays cable through a floor's walls, the way an installer in a hurry would.
import random { Rng }
import ./floor { Direction, Floor, Point }
import ./wiring { SpotId, Wiring }

const shortest_branch = 4
const longest_branch = 18

// Returns wiring with this many sockets, or none if the walls ran out of room for them.
pub fn install(edit rng: Rng, floor: Floor, sockets: Int) -> Wiring? {
  var cables = Wiring.new(floor.cabinet)
  drop = floor.cabinet.toward(if rng.chance(0.5) { :north } else { :south })
  var starts: List<SpotId> = [cables.extend(wiring.cabinet, drop)]
  for _ in 0..sockets {
    _ = try add_branch(edit rng, edit cables, floor, starts)
    starts = cables.spots_with(:cable) + cables.spots_with(:tee)
  }

  cables
}

// Adds a branch at one of `starts`, and returns its socket.
fn add_branch(
  edit rng: Rng,
  edit cables: Wiring,
  floor: Floor,
  take starts: List<SpotId>,
) -> SpotId? {
  rng.shuffle(edit starts)
  for start in starts {
    route = wander(edit rng, cables, floor, cables.spots[start].at)
    if route.size < shortest_branch { continue }
    var end = start
    for at in route { end = cables.extend(end, at) }
    return end
  }

  none
}

// Follows empty walls from `start`. The route keeps a metre clear of other cable, so that the plan
// never shows two cables that touch without being joined.
fn wander(edit rng: Rng, cables: Wiring, floor: Floor, start: Point) -> List<Point> {
  var taken = Set.of(cables.spots.map(spot => spot.at)), route = List<Point>(), end = start
  for _ in 0..rng.between(shortest_branch, longest_branch) {
    ways = around(end).filter(at => {
      floor.has_wall(at) and not taken.has(at) and around(at).count(near => taken.has(near)) == 1
    })

    end = rng.choice(ways) else break
    taken.add(end)
    route.push(end)
  }

  route
}

fn around(at: Point) -> List<Point> { Direction.all.map(direction => at.toward(direction)) }
