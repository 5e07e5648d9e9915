// The model for following: it lists every path by itself, as NOTES.md describes them. It uses
// neither the search nor the game's table of what each spot reflects.
import ./echo { Fault }
import ./wiring { SpotId, Wiring }

// `route` has the spot at each step.
pub data Walk { route: List<SpotId>, volts: F64 }

// Returns the shares of a wave that a spot reflects, and that it passes into each other cable.
fn shares(cables: Wiring, fault: Fault?, spot: SpotId) -> (F64, F64) {
  if fault is some(here) and here.spot == spot {
    return (if here.damage is :broken { 1.0 } else { -1.0 }, 0.0)
  }

  arms = cables.spots[spot].neighbors.size
  if arms == 1 {
    return (if spot == 0 { 0.0 } else { 0.5 }, 0.0)
  }

  (2.0 / F64(arms) - 1.0, 2.0 / F64(arms))
}

// Returns every path of exactly this many steps, or none if there are too many to list.
pub fn list(cables: Wiring, tester: SpotId, fault: Fault?, steps: Size) -> List<Walk>? {
  distances = cables.distances_from(tester)
  var walks = List<Walk>()
  if steps == 0 { return walks }
  walks.push(Walk { route: [tester, cables.spots[tester].neighbors[0]], volts: 1.0 })
  for step in 1..steps {
    var longer = List<Walk>()
    for walk in walks {
      (from, spot) = (walk.route[step - 1], walk.route[step])
      if spot == tester { continue }
      (back, onward) = shares(cables, fault, spot)
      for to in cables.spots[spot].neighbors {
        volts = walk.volts * if to == from { back } else { onward }
        if volts != 0.0 and distances[to] < steps - step {
          longer.push(Walk { route: walk.route + [to], volts })
        }
      }
    }

    if longer.size > 3_000 { return none }
    walks = longer
  }

  walks.filter(walk => walk.route.last() == tester)
}

// Returns the new paths, and the lost ones with their signs reversed.
pub fn changed(cables: Wiring, tester: SpotId, fault: Fault, steps: Size) -> List<Walk>? {
  (today, sound) = (try list(cables, tester, fault, steps), try list(cables, tester, none, steps))
  reversed = sound.map(walk => Walk { ..walk, volts: -walk.volts })
  (today + reversed).filter(walk => walk.route.has(fault.spot))
}
