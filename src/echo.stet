// Sends a pulse through the wiring, and records what comes back. A wave moves one metre in each
// time step.
part proofs/echo, proofs/reflection

import ./wiring { SpotId, Wiring }

pub type Damage = broken | shorted
pub data Fault { spot: SpotId, damage: Damage }

// A height is in nanovolts, so that an echo through many junctions is still a large whole number.
pub const pulse = 1_000_000_000

// The height that the tester receives at each time step.
pub type Trace = List<Int>

// How much of a wave a spot sends back, and how much it passes into each other cable, in sixths.
// The junctions follow from joining equal cables. A socket has a television on it, which soaks up
// half. The tester and the cabinet soak up everything.
table Obstacle | reflects: Int | passes: Int {
  cable        | 0             | 6
  tee          | -2            | 4
  cross        | -3            | 3
  socket       | 3             | 0
  absorber     | 0             | 0
  broken       | 6             | 0
  shorted      | -6            | 0
}

fn Obstacle.sixths(self, turns_back: Bool) -> Int {
  if turns_back { @reflects } else { @passes }
}

// The tester is plugged in at the cabinet or a socket. On installation day there was no fault.
pub data Setup { tester: SpotId, fault: Fault? }

fn obstacle_at(cables: Wiring, setup: Setup, spot: SpotId) -> Obstacle {
  if spot == setup.tester { return :absorber }
  if setup.fault is some(fault) and fault.spot == spot {
    return match fault.damage {
      :broken => :broken
      :shorted => :shorted
    }
  }

  match cables.fitting(spot) {
    :cabinet => :absorber
    :socket => :socket
    :cable => :cable
    :tee => :tee
    :cross => :cross
  }
}

// A path ends at the tester, can't pass the fault, and can't turn back on sound, unbranched cable.
spec fn may_continue(cables: Wiring, setup: Setup, from: SpotId, spot: SpotId, to: SpotId) -> Bool {
  if spot == setup.tester or not cables.is_joined(spot, to) { return false }
  if setup.fault is some(fault) and fault.spot == spot { return to == from }
  to != from or cables.spots[spot].neighbors.size != 2
}

// Whether a path of exactly this many metres leaves the tester, and ends with the metre from `spot`
// to `to`.
spec fn has_path(cables: Wiring, setup: Setup, spot: SpotId, to: SpotId, metres: Int) -> Bool {
  if metres <= 1 {
    return metres == 1 and spot == setup.tester and cables.is_joined(spot, to)
  }

  any from: SpotId {
    has_path(cables, setup, from, spot, metres - 1) and may_continue(cables, setup, from, spot, to)
  }
}

// The sixths of a wave from `from` that `spot` sends on to `to`. This states the physics for the
// claims, so it mustn't use Obstacle. A joint of n equal cables passes 2/n, and reflects 2/n - 1.
pub spec fn share(cables: Wiring, setup: Setup, from: SpotId, spot: SpotId, to: SpotId) -> Int {
  claim to == from or result >= 0

  if spot == setup.tester or not cables.is_joined(spot, to) { return 0 }
  if setup.fault is some(fault) and fault.spot == spot {
    if to != from { return 0 }
    return if fault.damage is :broken { 6 } else { -6 }
  }

  if spot == wiring.cabinet { return 0 }
  if cables.is_socket(spot) { return 3 }
  12 / cables.spots[spot].neighbors.size - if to == from { 6 } else { 0 }
}

// Works out `share`, for a wave between two of the spot's neighbors.
pub fn sixths_sent(cables: Wiring, setup: Setup, from: SpotId, spot: SpotId, to: SpotId) -> Int {
  proved require cables.is_joined(spot, from) and cables.is_joined(spot, to)
  claim result == share(cables, setup, from, spot, to)

  obstacle_at(cables, setup, spot).sixths(turns_back: to == from)
}

// The height of the wave that reaches `to` from `spot` at a time step.
spec fn wave(cables: Wiring, setup: Setup, spot: SpotId, to: SpotId, step: Int) -> Int {
  if step < 1 or not cables.is_joined(spot, to) { return 0 }
  neighbors = cables.spots[spot].neighbors
  if step == 1 {
    return if spot == setup.tester and to == neighbors[0] { pulse } else { 0 }
  }

  neighbors.sum(
    from => wave(cables, setup, from, spot, step - 1) * share(cables, setup, from, spot, to) / 6
  )
}

// The height that reaches the tester at a time step.
pub spec fn heard(cables: Wiring, setup: Setup, step: Int) -> Int {
  tester = cables.spots.get(setup.tester) else return 0
  first = tester.neighbors.first() else return 0
  wave(cables, setup, first, setup.tester, step)
}

// The height of the wave on each metre of cable, by the spots that it's going from and to.
type Waves = Map<(SpotId, SpotId), Int>

// Moves every wave on by one time step.
fn advance(cables: Wiring, setup: Setup, waves: Waves) -> Waves {
  proved require every (from, spot), _ in waves { cables.is_joined(from, spot) }
  claim every (spot, to), _ in result {
    any from: SpotId {
      waves.has((from, spot)) and may_continue(cables, setup, from, spot, to)
    }
  }

  claim is_scattered(cables, setup, SpecMap.of(waves), SpecMap.of(result))

  var moved = Waves()
  spec var done = Heights()
  for (from, spot), height in waves {
    invariant every key: (SpotId, SpotId) {
      done.get(key) == if _rest.has(key) { none } else { waves.get(key) }
    }

    invariant is_scattered(cables, setup, done, SpecMap.of(moved))

    spec before = SpecMap.of(moved)

    // This is the inner loop of every trace. `sixths_sent` would look the obstacle up again for
    // each neighbor.
    obstacle = obstacle_at(cables, setup, spot)
    for count, to in cables.spots[spot].neighbors {
      invariant has_added(
        cables,
        setup,
        before,
        SpecMap.of(moved),
        from,
        spot,
        height,
        cables.spots[spot].neighbors[..count],
      )

      sixths = obstacle.sixths(turns_back: to == from)
      prove sixths == share(cables, setup, from, spot, to)
      if sixths != 0 { moved.get_or_insert((spot, to), 0) += height * sixths / 6 }
    }

    proof scatters_one_more(cables, setup, done, before, SpecMap.of(moved), from, spot, height)
    spec done = done.with_entry((from, spot), height)
  }

  moved
}

// The pulse leaves at step 0, and isn't itself part of the trace.
pub fn record(cables: Wiring, setup: Setup, steps: Size) -> Trace uses nothing {
  claim result.size == steps
  claim every step in 0..steps { result[step] == heard(cables, setup, step) }

  // Every echo came back to the tester along a real path, one metre in each step.
  claim every step in 0..steps {
    if result[step] != 0 {
      any last: SpotId { has_path(cables, setup, last, setup.tester, step) }
    }
  }

  first = cables.spots[setup.tester].neighbors[0]
  var waves = Waves(), heights = List.filled(steps, 0)
  waves[(setup.tester, first)] = pulse
  for step in 1..steps {
    invariant every (spot, to), _ in waves { has_path(cables, setup, spot, to, step) }
    invariant are_waves_at(cables, setup, SpecMap.of(waves), step)

    if waves.get((first, setup.tester)) is some(height) { heights[step] = height }
    spec before = SpecMap.of(waves)
    waves = advance(cables, setup, waves)
    proof one_step_later(cables, setup, before, SpecMap.of(waves), step)
  }

  heights
}

// How far a fault has raised a trace since installation day.
pub spec fn change(cables: Wiring, tester: SpotId, fault: Fault, step: Int) -> Int {
  heard(cables, Setup { tester, fault }, step) - heard(cables, Setup { tester, fault: none }, step)
}

// Whether a change doesn't go the wrong way for this damage.
pub spec fn is_in_direction(damage: Damage, rise: Int) -> Bool {
  if damage is :broken { rise >= 0 } else { rise <= 0 }
}

// This holds in any wiring, even one with so many junctions that the echo rounds to nothing. A
// Puzzle claims that it doesn't.
pub proof fn reflects_at_twice_the_distance(cables: Wiring, tester: SpotId, fault: Fault) {
  require tester == wiring.cabinet or cables.is_socket(tester)
  require cables.is_plain_cable(fault.spot)

  spec round_trip = 2 * cables.metres(tester, fault.spot)
  claim every step in 0..round_trip { change(cables, tester, fault, step) == 0 }
  claim is_in_direction(fault.damage, change(cables, tester, fault, round_trip))

  first = cables.spots[tester].neighbors.first() else return
  wiring.same_both_ways(cables, tester, fault.spot)
  wiring.one_neighbor_is_nearer(cables, fault.spot, tester, first)
  prove every step in 0..round_trip { change(cables, tester, fault, step) == 0 } by {
    unchanged_at_first(cables, tester, fault, first, tester, step)
  }

  first_change_keeps_its_direction(cables, tester, fault, first, tester, round_trip)
}

// Returns the first time step at which two traces of the same length differ.
pub fn first_change(before: [Int], after: [Int]) -> Size? {
  require before.size == after.size
  claim every step in 0..(result else after.size) { before[step] == after[step] }
  claim if result is some(step) { step < after.size and before[step] != after[step] }

  for step, height in after {
    if height != before[step] { return step }
  }

  none
}
