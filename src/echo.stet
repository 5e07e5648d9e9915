// Sends a pulse through the wiring, and records what comes back. A wave moves one metre in each
// time step.
import ./wiring { SpotId, Wiring }

pub type Damage = broken | shorted
pub data Fault { spot: SpotId, damage: Damage }

// A height is in nanovolts, so that an echo through many junctions is still a large whole number.
pub const pulse = 1_000_000_000

// The height that the tester receives at each time step.
pub type Trace = List<Int>

// How much of a wave a spot sends back, and how much it passes into each other cable, in sixths.
// The junctions follow from joining equal cables. A socket has a television on it, which soaks up
// half. The tester and the cabinet soak up everything.
table Obstacle | reflects: Int | passes: Int {
  cable        | 0             | 6
  tee          | -2            | 4
  cross        | -3            | 3
  socket       | 3             | 0
  absorber     | 0             | 0
  broken       | 6             | 0
  shorted      | -6            | 0
}

// The tester is plugged in at the cabinet or a socket. On installation day there was no fault.
pub data Setup { tester: SpotId, fault: Fault? }

fn obstacle_at(cables: Wiring, setup: Setup, spot: SpotId) -> Obstacle {
  if spot == setup.tester { return :absorber }
  if setup.fault is some(fault) and fault.spot == spot {
    return match fault.damage {
      :broken => :broken
      :shorted => :shorted
    }
  }

  match cables.fitting(spot) {
    :cabinet => :absorber
    :socket => :socket
    :cable => :cable
    :tee => :tee
    :cross => :cross
  }
}

// A path ends at the tester, can't pass the fault, and can't turn back on sound, unbranched cable.
spec fn may_continue(cables: Wiring, setup: Setup, from: SpotId, spot: SpotId, to: SpotId) -> Bool {
  if spot == setup.tester or not cables.is_joined(spot, to) { return false }
  if setup.fault is some(fault) and fault.spot == spot { return to == from }
  to != from or cables.spots[spot].neighbors.size != 2
}

// Whether a path of exactly this many metres leaves the tester, and ends with the metre from `spot`
// to `to`.
spec fn has_path(cables: Wiring, setup: Setup, spot: SpotId, to: SpotId, metres: Int) -> Bool {
  if metres <= 1 {
    return metres == 1 and spot == setup.tester and cables.is_joined(spot, to)
  }

  any from: SpotId {
    has_path(cables, setup, from, spot, metres - 1) and may_continue(cables, setup, from, spot, to)
  }
}

// The height of the wave on each metre of cable, by the spots that it's going from and to.
type Waves = Map<(SpotId, SpotId), Int>

// Moves every wave on by one time step.
fn advance(cables: Wiring, setup: Setup, waves: Waves) -> Waves {
  claim every (spot, to), _ in result {
    any from: SpotId {
      waves.has((from, spot)) and may_continue(cables, setup, from, spot, to)
    }
  }

  var moved = Waves()
  for (from, spot), height in waves {
    obstacle = obstacle_at(cables, setup, spot)
    for to in cables.spots[spot].neighbors {
      sixths = if to == from { obstacle.reflects } else { obstacle.passes }
      if sixths != 0 { moved.get_or_insert((spot, to), 0) += height * sixths / 6 }
    }
  }

  moved
}

// The pulse leaves at step 0, and isn't itself part of the trace.
pub fn record(cables: Wiring, setup: Setup, steps: Size) -> Trace uses nothing {
  claim result.size == steps

  // Every echo came back to the tester along a real path, one metre in each step.
  claim every step in 0..steps {
    if result[step] != 0 {
      any last: SpotId { has_path(cables, setup, last, setup.tester, step) }
    }
  }

  first = cables.spots[setup.tester].neighbors[0]
  var waves = Waves(), heights = List.filled(steps, 0)
  waves[(setup.tester, first)] = pulse
  for step in 1..steps {
    invariant every (spot, to), _ in waves { has_path(cables, setup, spot, to, step) }

    if waves.get((first, setup.tester)) is some(height) { heights[step] = height }
    waves = advance(cables, setup, waves)
  }

  heights
}

// Returns the first time step at which two traces of the same length differ.
pub fn first_change(before: [Int], after: [Int]) -> Size? {
  require before.size == after.size
  claim every step in 0..(result else after.size) { before[step] == after[step] }
  claim if result is some(step) { step < after.size and before[step] != after[step] }

  for step, height in after {
    if height != before[step] { return step }
  }

  none
}
