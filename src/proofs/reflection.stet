// Follows the front of the pulse out to a fault, and the change that it makes back to the tester.
part of echo

// A wave can't have left a spot that the pulse hasn't had time to reach.
proof fn silent_ahead_of_the_pulse(
  cables: Wiring,
  setup: Setup,
  spot: SpotId,
  to: SpotId,
  step: Int,
) {
  require setup.tester < cables.spots.size and cables.is_joined(spot, to)
  require step <= cables.metres(setup.tester, spot)
  claim wave(cables, setup, spot, to, step) == 0
  decreases max(step, 0)

  if step <= 1 { return }
  prove every from in cables.spots[spot].neighbors {
    wave(cables, setup, from, spot, step - 1) == 0
  } by {
    wiring.one_neighbor_is_nearer(cables, setup.tester, spot, from)
    silent_ahead_of_the_pulse(cables, setup, from, spot, step - 1)
  }
}

// The front has had no time to turn back, and only a reflection can turn a wave upside down.
proof fn front_is_upward(cables: Wiring, setup: Setup, spot: SpotId, to: SpotId, step: Int) {
  require setup.tester < cables.spots.size and cables.is_joined(spot, to)
  require step <= cables.metres(setup.tester, to)
  claim wave(cables, setup, spot, to, step) >= 0
  decreases max(step, 0)

  if step <= 1 { return }
  wiring.one_neighbor_is_nearer(cables, setup.tester, spot, to)
  silent_ahead_of_the_pulse(cables, setup, to, spot, step - 1)
  prove every from in cables.spots[spot].neighbors {
    wave(cables, setup, from, spot, step - 1) * share(cables, setup, from, spot, to) / 6 >= 0
  } by {
    front_is_upward(cables, setup, from, spot, step - 1)
  }
}

// Nothing changes at a spot until the pulse has had time to get there by way of the fault.
proof fn unchanged_at_first(
  cables: Wiring,
  tester: SpotId,
  fault: Fault,
  spot: SpotId,
  to: SpotId,
  step: Int,
) {
  require max(tester, fault.spot) < cables.spots.size and cables.is_joined(spot, to)
  require step <= cables.metres(tester, fault.spot) + cables.metres(fault.spot, spot)

  spec today = Setup { tester, fault }
  spec sound = Setup { tester, fault: none }
  claim wave(cables, today, spot, to, step) == wave(cables, sound, spot, to, step)

  decreases max(step, 0)

  if step <= 1 { return }
  if spot == fault.spot {
    // The pulse hasn't got past this spot yet, so both waves are 0.
    silent_ahead_of_the_pulse(cables, sound, spot, to, step)
    silent_ahead_of_the_pulse(cables, today, spot, to, step)
    return
  }

  prove every from in cables.spots[spot].neighbors {
    wave(cables, today, from, spot, step - 1) == wave(cables, sound, from, spot, step - 1)
      and share(cables, today, from, spot, to) == share(cables, sound, from, spot, to)
  } by {
    wiring.one_neighbor_is_nearer(cables, fault.spot, spot, from)
    unchanged_at_first(cables, tester, fault, from, spot, step - 1)
  }
}

// The fault sends back the front of the pulse, where sound cable would send back nothing.
proof fn fault_reflects_the_front(
  cables: Wiring,
  tester: SpotId,
  fault: Fault,
  to: SpotId,
  step: Int,
) {
  require tester < cables.spots.size and tester != fault.spot and cables.is_plain_cable(fault.spot)
  require to == cables.toward(tester, fault.spot) and step == cables.metres(tester, fault.spot) + 1

  spec today = Setup { tester, fault }
  spec sound = Setup { tester, fault: none }
  claim wave(cables, sound, fault.spot, to, step) == 0
  claim is_in_direction(fault.damage, wave(cables, today, fault.spot, to, step))

  spot = fault.spot
  front_is_upward(cables, today, to, spot, step - 1)
  prove every from in cables.spots[spot].neighbors {
    wave(cables, sound, from, spot, step - 1) * share(cables, sound, from, spot, to) / 6 == 0
  } by {
    wiring.one_neighbor_is_nearer(cables, tester, spot, from)
    if from != to {
      silent_ahead_of_the_pulse(cables, sound, from, spot, step - 1)
    }
  }

  prove every from in cables.spots[spot].neighbors {
    is_in_direction(
      fault.damage,
      wave(cables, today, from, spot, step - 1) * share(cables, today, from, spot, to) / 6,
    )
  }
}

// On the direct way back to the tester, the change is only ever passed on, and never reflected.
proof fn first_change_keeps_its_direction(
  cables: Wiring,
  tester: SpotId,
  fault: Fault,
  spot: SpotId,
  to: SpotId,
  step: Int,
) {
  require tester < cables.spots.size and tester != fault.spot and cables.is_plain_cable(fault.spot)
  require cables.is_joined(spot, to)
  require cables.metres(tester, to) + cables.metres(fault.spot, to)
    <= cables.metres(tester, fault.spot)
  require step <= cables.metres(tester, fault.spot) + cables.metres(fault.spot, to)

  spec today = Setup { tester, fault }
  spec sound = Setup { tester, fault: none }
  claim is_in_direction(
    fault.damage,
    wave(cables, today, spot, to, step) - wave(cables, sound, spot, to, step),
  )

  decreases max(step, 0)

  if step <= cables.metres(tester, fault.spot) + cables.metres(fault.spot, spot) {
    unchanged_at_first(cables, tester, fault, spot, to, step)
    return
  }

  wiring.one_neighbor_is_nearer(cables, tester, spot, to)
  wiring.one_neighbor_is_nearer(cables, fault.spot, spot, to)
  if spot == fault.spot {
    fault_reflects_the_front(cables, tester, fault, to, step)
    return
  }

  unchanged_at_first(cables, tester, fault, to, spot, step - 1)
  prove every from in cables.spots[spot].neighbors {
    is_in_direction(
      fault.damage,
      wave(cables, today, from, spot, step - 1) * share(cables, today, from, spot, to) / 6
        - wave(cables, sound, from, spot, step - 1) * share(cables, sound, from, spot, to) / 6,
    )
  } by {
    first_change_keeps_its_direction(cables, tester, fault, from, spot, step - 1)
  }
}
