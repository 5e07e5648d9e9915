import random
import ./floor { Floor }
import ./installer
import ./samples

// Returns the step and the height in millivolts of each echo.
fn echoes(cables: Wiring, tester: SpotId, fault: Fault?, steps: Size) -> List<(Int, Int)> {
  var found = List<(Int, Int)>()
  for step, height in record(cables, Setup { tester, fault }, steps) {
    if height != 0 { found.push((step, height / 1_000_000)) }
  }

  found
}

test "a sound cable echoes once from its socket, and not at all from the cabinet" {
  expect echoes(samples.straight(), 0, none, 40) == [(12, 500)]
  expect echoes(samples.straight(), 6, none, 40) == []
}

test "a break reflects upward, a short downward, and both hide what's behind them" {
  expect echoes(samples.straight(), 0, Fault { spot: 4, damage: :broken }, 40) == [(8, 1000)]
  expect echoes(samples.straight(), 0, Fault { spot: 4, damage: :shorted }, 40) == [(8, -1000)]
  expect echoes(samples.straight(), 6, Fault { spot: 4, damage: :shorted }, 40) == [(4, -1000)]
}

test "a branch adds repeats" {
  // The tee, each socket, and then two trips down the shorter branch.
  expect echoes(samples.forked(), 0, none, 17) == [(4, -333), (10, 222), (12, 222), (16, -37)]
  expect echoes(samples.crossed(), 0, none, 11) == [(4, -500), (8, 125), (10, 125)]
}

// The model: follows each path by itself, in volts, and adds those that reach the tester to
// `volts`.
fn follow(
  cables: Wiring,
  setup: Setup,
  from: SpotId,
  spot: SpotId,
  step: Int,
  height: F64,
  edit volts: List<F64>,
) {
  if step >= volts.size or height == 0.0 { return }
  if spot == setup.tester {
    volts[step] += height
    return
  }

  neighbors = cables.spots[spot].neighbors
  var onward = 2.0 / F64(neighbors.size), back = onward - 1.0
  if neighbors.size == 1 {
    back = if spot == 0 { 0.0 } else { 0.5 }
  }

  if setup.fault is some(fault) and fault.spot == spot {
    (onward, back) = (0.0, if fault.damage is :broken { 1.0 } else { -1.0 })
  }

  for to in neighbors {
    follow(
      cables,
      setup,
      spot,
      to,
      step + 1,
      height * if to == from { back } else { onward },
      edit volts,
    )
  }
}

// Returns some wiring, a socket or its cabinet, and a spot of plain cable.
fn any_wiring(seed: u32) -> (Wiring, SpotId, SpotId) {
  var rng = random.new(seed)
  loop {
    floor = Floor.generate(edit rng)
    cables = installer.install(edit rng, floor, rng.between(1, 10)) else continue
    tester =
      rng.choice(cables.spots_with(:socket) + cables.spots_with(:cabinet)) else panic("no ends")
    return (cables, tester, rng.choice(cables.spots_with(:cable)) else panic("no cable"))
  }
}

test "a trace is the sum of every path through the wiring" (seed: u32, damage: Damage?) {
  (cables, tester, spot) = any_wiring(seed)
  setup = Setup { tester, fault: damage.map(kind => Fault { spot, damage: kind }) }
  var volts = List.filled(64, 0.0)
  follow(cables, setup, tester, cables.spots[tester].neighbors[0], 1, 1.0, edit volts)

  // Each junction rounds to the nanovolt.
  for step, height in record(cables, setup, 64) {
    expect (F64(height) - volts[step] * 1e9).abs() < 50.0
  }
}

test "a fault first shows at twice its distance, up for a break and down for a short" (
  seed: u32,
  damage: Damage,
) {
  (cables, tester, spot) = any_wiring(seed)
  step = 2 * cables.distances_from(tester)[spot]
  installed = record(cables, Setup { tester, fault: none }, step + 1)
  today = record(cables, Setup { tester, fault: Fault { spot, damage } }, step + 1)
  expect first_change(installed, today) == step
  expect (today[step] > installed[step]) == (damage is :broken)
}

test "no more energy comes back than the pulse had, and nothing at an odd step" (
  seed: u32,
  damage: Damage,
) {
  (cables, tester, spot) = any_wiring(seed)
  heights = record(cables, Setup { tester, fault: Fault { spot, damage } }, 256)
  expect heights.sum(height => height * height) <= pulse * pulse
  for step in 1..256 by 2 { expect heights[step] == 0 }
}
