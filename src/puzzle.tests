import ./samples

test "a seed and a day always give the same building and the same traces" (seed: Int, day: Day) {
  expect Puzzle.generate(seed, day) == Puzzle.generate(seed, day)
}

test "each day has its sockets, and a fault in plain cable" (seed: Int, day: Day) {
  puzzle = Puzzle.generate(seed, day)
  expect puzzle.cables.fitting(puzzle.fault.spot) is :cable
  expect puzzle.cables.spots_with(:socket).size == day.sockets
  expect puzzle.test_points.count(point => point.installed is none) == day.unrecorded
  expect Set.of(puzzle.test_points.map(point => point.spot)).size
    == 1 + day.recorded + day.unrecorded

  first = puzzle.test_points[0]
  expect first.spot == wiring.cabinet and first.price == 0 and first.installed is not none
  expect first.distances[puzzle.fault.spot] >= day.depth
  expect suspects_from_cabinet(puzzle.cables, puzzle.fault.spot).size >= day.suspects
  for point in puzzle.test_points {
    setup = Setup { tester: point.spot, fault: puzzle.fault }
    expect point.today == echo.record(puzzle.cables, setup, trace_steps)
  }
}

test "sockets are numbered from west to east, and priced by their record" (seed: Int, day: Day) {
  puzzle = Puzzle.generate(seed, day)
  sockets = puzzle.test_points[1..]
  expect sockets.map(point => puzzle.cables.spots[point.spot].at.x).is_sorted()
  for point in sockets {
    expect if point.installed is none { point.price == 5 } else { 20 <= point.price <= 40 }
  }
}

test "the same sockets are offered at the same prices wherever the fault is" (seed: Int, day: Day) {
  puzzle = Puzzle.generate(seed, day)
  var rng = random.new(seed)
  spot = rng.choice(puzzle.cables.spots_with(:cable)) else panic("no cable")
  offers = [puzzle.fault, Fault { spot, damage: :broken }].map(fault => {
    var same_draws = random.new(seed)
    points = choose_test_points(edit same_draws, puzzle.cables, fault, day)
    points.map(point => (point.spot, point.price, point.installed is none))
  })

  expect offers[0] == offers[1]
}

// This uses the traces alone, and none of the distances that the generator goes by.
test "a fault anywhere else would first show at another time on some recorded socket" {
  puzzle = Puzzle.generate(each(1, 2), each(Day.all))
  for spot in puzzle.cables.spots_with(:cable) {
    if spot == puzzle.fault.spot { continue }
    for damage in Damage.all {
      expect puzzle.test_points.any(point => {
        installed = point.installed else return false
        setup = Setup { tester: point.spot, fault: Fault { spot, damage } }
        other = echo.record(puzzle.cables, setup, trace_steps)
        echo.first_change(installed, other) != echo.first_change(installed, point.today)
      })
    }
  }
}

test "twin branches can be told apart only from a socket on one of them, which has a record" {
  cables = samples.forked()
  fault = Fault { spot: 4, damage: :broken }
  at_cabinet = test_point(cables, fault, 0, 0, true)
  expect suspects_from_cabinet(cables, 4) == [4, 8]
  expect not singles_out([at_cabinet], 4, 10)
  expect not singles_out([at_cabinet, test_point(cables, fault, 9, 5, false)], 4, 10)
  expect singles_out([at_cabinet, test_point(cables, fault, 9, 20, true)], 4, 10)
}

test "a change that's too faint, or missing from the trace, isn't readable" {
  point = TestPoint {
    spot: 0,
    price: 0,
    distances: [0, 1],
    today: [0, 0, -500_000],
    installed: [0, 0, 0],
  }

  expect is_readable(point, 1)
  expect not is_readable(TestPoint { ..point, today: [0, 0, -499_999] }, 1)
  expect not is_readable(TestPoint { ..point, today: [0, 0, 0] }, 1)
}

// Returns the same building with another fault, and noise in place of the `hidden` traces. That
// isn't a fair puzzle, and is only for showing that the screen doesn't depend on those.
pub fn decoy(puzzle: Puzzle, spot: SpotId, hidden: fn(Size) -> Bool) -> Puzzle {
  var test_points = copy puzzle.test_points, rng = random.new(spot)
  for number, edit point in test_points {
    if not hidden(number) { continue }
    point.today = noise(edit rng)
    if point.installed is not none { point.installed = noise(edit rng) }
  }

  damage: Damage = if puzzle.fault.damage is :broken { :shorted } else { :broken }
  Puzzle { ..puzzle, fault: Fault { spot, damage }, test_points }
}

fn noise(edit rng: Rng) -> Trace {
  List.filled_by(trace_steps, _ => rng.between(-echo.pulse, echo.pulse))
}
