// One building's fault, and the traces that could be bought to find it. Buildings are drawn at
// random until one is fair, and hard enough for its day.
import random { Rng }
import ./echo { Damage, Fault, Setup, Trace }
import ./floor { Floor }
import ./installer
import ./wiring { SpotId, Wiring }

// Of the floor's `sockets`, the player can get at those that are `recorded`, which have a trace
// from installation day, and those that are `unrecorded`. The cabinet's trace leaves at least
// `suspects`, and the fault is at least `depth` metres from it, since a deeper echo is fainter and
// more crowded.
pub table Day | title: Str | sockets: Size | recorded: Size | unrecorded: Size | suspects: Size
    | depth: Size {
  monday    | "Monday"    | 4  | 2 | 0 | 2 | 6
  tuesday   | "Tuesday"   | 6  | 3 | 0 | 3 | 10
  wednesday | "Wednesday" | 8  | 3 | 1 | 4 | 13
  thursday  | "Thursday"  | 9  | 4 | 1 | 5 | 15
  friday    | "Friday"    | 10 | 3 | 2 | 5 | 19
}

pub const trace_steps = 256

// The smallest change, in nanovolts, that a player is expected to notice.
pub const faintest_clue = 500_000

// In dollars.
pub type Price = Int where 0 <= it <= 40

// Somewhere that the tester can be plugged in. `distances` has the metres from there to each spot.
pub data TestPoint {
  spot: SpotId,
  price: Price,
  distances: List<Int>,
  today: Trace,
  installed: Trace?,
}

// The first test point is the cabinet.
pub type Puzzle {
  pub readonly floor: Floor,
  pub readonly cables: Wiring,
  pub readonly fault: Fault,
  pub readonly test_points: List<TestPoint>,
}
  claim 1 <= @test_points.size <= 6
  claim is_cabinet(@test_points[0])
  claim every number in 1..@test_points.size { @cables.is_socket(@test_points[number].spot) }
  claim @cables.is_plain_cable(@fault.spot)
  claim every point in @test_points { has_true_distances(point, @cables) }

  // The traces that are kept are those that a new test would give.
  claim every point in @test_points { is_faithful(point, @cables, @fault) }

  // The sockets that have a record tell the fault from every other spot.
  claim every other in 0..@cables.spots.size {
    other == @fault.spot or any point in @test_points {
      point.installed is not none
        and @cables.metres(point.spot, other) != @cables.metres(point.spot, @fault.spot)
    }
  }

  // Each of them first changes at twice the fault's distance, by enough to see.
  claim every point in @test_points {
    first_changes_at(point, 2 * @cables.metres(point.spot, @fault.spot))
  }

spec fn is_cabinet(point: TestPoint) -> Bool {
  point.spot == wiring.cabinet and point.price == 0 and point.installed is not none
}

spec fn has_true_distances(point: TestPoint, cables: Wiring) -> Bool {
  point.distances.size == cables.spots.size and every spot in 0..cables.spots.size {
    point.distances[spot] == cables.metres(point.spot, spot)
  }
}

// NOTES.md promises a change of half a millivolt.
spec fn first_changes_at(point: TestPoint, step: Int) -> Bool {
  installed = point.installed else return true
  0 <= step < min(installed.size, point.today.size)
    and not (-500_000 < point.today[step] - installed[step] < 500_000)
    and every earlier in 0..step { point.today[earlier] == installed[earlier] }
}

spec fn is_faithful(point: TestPoint, cables: Wiring, fault: Fault) -> Bool {
  before = Setup { tester: point.spot, fault: none }
  point.today == echo.record(cables, Setup { tester: point.spot, fault }, trace_steps)
    and (point.installed is none or point.installed == echo.record(cables, before, trace_steps))
    and is_heard(point.today, cables, Setup { tester: point.spot, fault })
    and if point.installed is some(installed) { is_heard(installed, cables, before) }
}

spec fn is_heard(trace: [Int], cables: Wiring, setup: Setup) -> Bool {
  trace.size == trace_steps
    and every step in 0..trace.size { trace[step] == echo.heard(cables, setup, step) }
}

// On a socket that has a record, the first change is upward for a break and downward for a short.
pub proof fn first_change_shows_the_damage(puzzle: Puzzle, point: TestPoint, installed: Trace) {
  require puzzle.test_points.has(point) and point.installed == installed

  spec step = 2 * puzzle.cables.metres(point.spot, puzzle.fault.spot)
  claim match puzzle.fault.damage {
    :broken => point.today[step] >= installed[step] + 500_000
    :shorted => point.today[step] <= installed[step] - 500_000
  }

  echo.reflects_at_twice_the_distance(puzzle.cables, point.spot, puzzle.fault)
}

pub fn Puzzle.generate(seed: Int, day: Day) -> Puzzle uses nothing {
  var rng = random.stream(seed, Int(day))
  loop {
    if propose(edit rng, day) is some(puzzle) { return puzzle }
  }
}

fn propose(edit rng: Rng, day: Day) -> Puzzle? {
  floor = Floor.generate(edit rng)
  cables = try installer.install(edit rng, floor, day.sockets)
  spot = try rng.choice(cables.spots_with(:cable))
  fault = Fault { spot, damage: if rng.chance(0.5) { :broken } else { :shorted } }
  if cables.distances_from(wiring.cabinet)[spot] < day.depth { return none }
  if suspects_from_cabinet(cables, spot).size < day.suspects { return none }

  test_points = choose_test_points(edit rng, cables, fault, day)
  if not singles_out(test_points, spot, cables.spots.size) { return none }
  if not test_points.all(point => is_readable(point, spot)) { return none }
  Puzzle { floor, cables, fault, test_points }
}

// Returns the spots of plain cable that are as far from the cabinet as the fault is.
pub fn suspects_from_cabinet(cables: Wiring, fault: SpotId) -> List<SpotId> {
  distances = cables.distances_from(wiring.cabinet)
  cables.spots_with(:cable).filter(spot => distances[spot] == distances[fault])
}

// The sockets are numbered from west to east, so that neither a number nor a price hints at the
// fault.
fn choose_test_points(edit rng: Rng, cables: Wiring, fault: Fault, day: Day) -> List<TestPoint> {
  claim 1 <= result.size <= 1 + day.recorded + day.unrecorded
  claim is_cabinet(result[0])
  claim every number in 1..result.size { cables.is_socket(result[number].spot) }
  claim every point in result {
    has_true_distances(point, cables) and is_faithful(point, cables, fault)
  }

  var points = List<TestPoint>()
  for drawn, socket in rng.sample(cables.spots_with(:socket), day.recorded + day.unrecorded) {
    has_record = drawn < day.recorded
    price = if has_record { 5 * rng.between(4, 8) } else { 5 }
    points.push(test_point(cables, fault, socket, price, has_record))
  }

  points.sort_by(point => cables.spots[point.spot].at.x)
  points.insert(0, test_point(cables, fault, wiring.cabinet, 0, true))
  points
}

fn test_point(
  cables: Wiring,
  fault: Fault,
  tester: SpotId,
  price: Price,
  has_record: Bool,
) -> TestPoint {
  claim result.spot == tester
    and result.price == price
    and (result.installed is not none) == has_record
  claim has_true_distances(result, cables) and is_faithful(result, cables, fault)

  TestPoint {
    spot: tester,
    price,
    distances: cables.distances_from(tester),
    today: echo.record(cables, Setup { tester, fault }, trace_steps),
    installed: if has_record {
      echo.record(cables, Setup { tester, fault: none }, trace_steps)
    } else {
      none
    },
  }
}

fn singles_out(points: [TestPoint], fault: SpotId, spot_count: Size) -> Bool {
  claim result == every other in 0..spot_count {
    other == fault or any point in points { tells_apart(point, fault, other) }
  }

  for other in 0..spot_count {
    if other != fault and not points.any(point => tells_apart(point, fault, other)) { return false }
  }

  true
}

fn tells_apart(point: TestPoint, one: SpotId, other: SpotId) -> Bool {
  point.installed is not none and point.distances[one] != point.distances[other]
}

// Whether the fault's own echo is on the trace and large enough to see, if there's a record to
// compare it with.
fn is_readable(point: TestPoint, fault: SpotId) -> Bool {
  installed = point.installed else return true
  step = echo.first_change(installed, point.today) else return false
  step == 2 * point.distances[fault]
    and (point.today[step] - installed[step]).abs() >= faintest_clue
}
