// Par is the least that a technician must be ready to spend on traces, if she goes only by the
// first change in each, and has no luck. She can choose each socket after seeing the last trace.
import ./puzzle { Puzzle, TestPoint }
import ./wiring { SpotId }

pub fn of(made: Puzzle) -> Int {
  worst_cost(made.test_points, puzzle.suspects_from_cabinet(made.cables, made.fault.spot))
}

// Suspects that no socket tells apart cost nothing more, since a fault is never among them.
fn worst_cost(points: [TestPoint], suspects: [SpotId]) -> Int {
  var costs = List<Int>()
  for point in points {
    if point.installed is none { continue }
    groups = suspects.group_by(spot => point.distances[spot]).values()
    if groups.size <= 1 { continue }
    dearest = groups.map(group => worst_cost(points, group)).max() else panic("there are groups")
    costs.push(point.price + dearest)
  }

  costs.min() else 0
}
