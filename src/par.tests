import codec
import sha256

fn socket(price: puzzle.Price, take distances: List<Int>) -> TestPoint {
  TestPoint { spot: 0, price, distances, today: [], installed: [] }
}

test "par is the cheapest socket that tells the suspects apart" {
  points = [socket(20, [5, 5]), socket(40, [1, 9]), socket(30, [7, 3])]
  expect worst_cost(points, [0, 1]) == 30
  expect worst_cost(points, [0]) == 0
}

test "par allows for bad luck, unless one dearer socket settles everything" {
  partial = [socket(20, [1, 5, 5]), socket(20, [5, 1, 5])]
  expect worst_cost(partial, [0, 1, 2]) == 40
  expect worst_cost(partial + [socket(35, [1, 2, 3])], [0, 1, 2]) == 35
}

test "the second socket can depend on the first trace" {
  points = [socket(20, [1, 1, 9, 9]), socket(25, [1, 2, 2, 2]), socket(30, [2, 2, 2, 1])]
  expect worst_cost(points, [0, 1, 2, 3]) == 50
}

test "par doesn't count on a socket that has no record" {
  unrecorded = TestPoint { ..socket(5, [1, 9]), installed: none }
  expect worst_cost([unrecorded, socket(30, [7, 3])], [0, 1]) == 30
}

test "every puzzle needs a trace, and some set of its sockets is enough" (
  seed: Int,
  day: puzzle.Day,
) {
  made = Puzzle.generate(seed, day)
  expect 20 <= of(made) <= made.test_points.sum(point => point.price)
}

// The model: whether some way of buying traces is sure to learn all that they can tell, within a
// budget. It goes by the wiring, and not by the stored distances.
fn is_enough(budget: Int, made: Puzzle, suspects: [SpotId]) -> Bool {
  if budget < 0 { return false }
  var is_settled = true
  for point in made.test_points {
    distances = made.cables.distances_from(point.spot)
    answers = Set.of(suspects.map(spot => distances[spot]))
    if point.installed is none or answers.size == 1 { continue }
    is_settled = false
    groups = answers.map(metres => suspects.filter(spot => distances[spot] == metres))
    if groups.all(group => is_enough(budget - point.price, made, group)) { return true }
  }

  is_settled
}

test "par is enough whatever the luck, and a dollar less isn't" (seed: Int, day: puzzle.Day) {
  made = Puzzle.generate(seed, day)
  depths = made.cables.distances_from(wiring.cabinet)
  suspects = made.cables.spots_with(:cable).filter(spot => depths[spot] == depths[made.fault.spot])
  expect is_enough(of(made), made, suspects) and not is_enough(of(made) - 1, made, suspects)
}

// Players pass seeds on, so a seed has to mean the same in every version.
test "a seed keeps its buildings, faults, traces, prices and par" {
  var hash = sha256.Sha256.new()
  for seed in [0, 1, 122, 99_999] {
    for day in puzzle.Day.all {
      made = Puzzle.generate(seed, day)
      hash.add("{made.floor.flats} {made.cables.spots} {made.fault} {made.test_points} {of(made)}")
    }
  }

  expect codec.hex(hash.digest())
    == "fb8875f69d61eda68bb7deca5ca2db20accb60f060a2fb07d452f5dbe940b820"
}
