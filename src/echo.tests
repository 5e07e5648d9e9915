import random
import ./floor { Floor }
import ./installer
import ./samples

// Returns the step and the height in millivolts of each echo.
fn echoes(cables: Wiring, tester: SpotId, fault: Fault?, steps: Size) -> List<(Int, Int)> {
  var found = List<(Int, Int)>()
  for step, height in record(cables, Setup { tester, fault }, steps) {
    if height != 0 { found.push((step, height / 1_000_000)) }
  }

  found
}

test "a sound cable echoes once from its socket, and not at all from the cabinet" {
  expect echoes(samples.straight(), 0, none, 40) == [(12, 500)]
  expect echoes(samples.straight(), 6, none, 40) == []
}

test "a break reflects upward, a short downward, and both hide what's behind them" {
  expect echoes(samples.straight(), 0, Fault { spot: 4, damage: :broken }, 40) == [(8, 1000)]
  expect echoes(samples.straight(), 0, Fault { spot: 4, damage: :shorted }, 40) == [(8, -1000)]
  expect echoes(samples.straight(), 6, Fault { spot: 4, damage: :shorted }, 40) == [(4, -1000)]
}

test "a branch adds repeats" {
  // The tee, each socket, and then two trips down the shorter branch.
  expect echoes(samples.forked(), 0, none, 17) == [(4, -333), (10, 222), (12, 222), (16, -37)]
  expect echoes(samples.crossed(), 0, none, 11) == [(4, -500), (8, 125), (10, 125)]
}

// The end of one path through the wiring, with its height in volts.
data Walker { from: SpotId, spot: SpotId, height: F64 }

fn Walker.next_steps(self, cables: Wiring, setup: Setup) -> List<Walker> {
  if @spot == setup.tester { return [] }
  neighbors = cables.spots[@spot].neighbors
  var onward = 2.0 / F64(neighbors.size), back = onward - 1.0
  if neighbors.size == 1 {
    back = if @spot == 0 { 0.0 } else { 0.5 }
  }

  if setup.fault is some(fault) and fault.spot == @spot {
    (onward, back) = (0.0, if fault.damage is :broken { 1.0 } else { -1.0 })
  }

  neighbors
    .map(to => Walker {
      from: @spot,
      spot: to,
      height: @height * if to == @from { back } else { onward },
    })
    .filter(walker => walker.height != 0.0)
}

// The model: follows each path by itself, and adds up those that reach the tester at each step.
// Paths can double at every step, so it stops early if there are too many.
fn sum_of_paths(cables: Wiring, setup: Setup) -> List<F64> {
  first = Walker { from: setup.tester, spot: cables.spots[setup.tester].neighbors[0], height: 1.0 }
  var volts: List<F64> = [0.0], walkers: List<Walker> = [first]
  while volts.size < 64 and walkers.size <= 20_000 {
    volts.push(walkers.sum(walker => if walker.spot == setup.tester { walker.height } else { 0.0 }))
    walkers = walkers.flat_map(walker => walker.next_steps(cables, setup))
  }

  volts
}

// Returns some wiring, a socket or its cabinet, and a spot of plain cable.
pub fn any_wiring(seed: u32) -> (Wiring, SpotId, SpotId) {
  var rng = random.new(seed)
  loop {
    floor = Floor.generate(edit rng)
    cables = installer.install(edit rng, floor, rng.between(1, 10)) else continue
    tester =
      rng.choice(cables.spots_with(:socket) + cables.spots_with(:cabinet)) else panic("no ends")
    return (cables, tester, rng.choice(cables.spots_with(:cable)) else panic("no cable"))
  }
}

fn expect_sum_of_paths(seed: u32, damage: Damage?) {
  (cables, tester, spot) = any_wiring(seed)
  setup = Setup { tester, fault: damage.map(kind => Fault { spot, damage: kind }) }
  volts = sum_of_paths(cables, setup)

  // Each junction rounds to the nanovolt.
  for step, height in record(cables, setup, volts.size) {
    expect (F64(height) - volts[step] * 1e9).abs() < 50.0
  }
}

test "a trace is the sum of every path through the wiring" (seed: u32, damage: Damage?) {
  expect_sum_of_paths(seed, damage)
}

test "a trace is the sum of its paths in a building that has a great many" {
  expect_sum_of_paths(393792394, :shorted)
}

test "a fault first shows at twice its distance, up for a break and down for a short" (
  seed: u32,
  damage: Damage,
) {
  (cables, tester, spot) = any_wiring(seed)
  step = 2 * cables.distances_from(tester)[spot]
  installed = record(cables, Setup { tester, fault: none }, step + 1)
  today = record(cables, Setup { tester, fault: Fault { spot, damage } }, step + 1)
  expect first_change(installed, today) == step
  expect (today[step] > installed[step]) == (damage is :broken)
}

test "no more energy comes back than the pulse had, and nothing at an odd step" (
  seed: u32,
  damage: Damage,
) {
  (cables, tester, spot) = any_wiring(seed)
  heights = record(cables, Setup { tester, fault: Fault { spot, damage } }, 256)
  expect heights.sum(height => height * height) <= pulse * pulse
  for step in 1..256 by 2 { expect heights[step] == 0 }
}
