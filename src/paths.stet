// Finds the paths behind an echo. There can be far too many to list, but all those that reach the
// same leg have the same ways to get home, which are worked out once.
import ./echo { Fault, Setup }
import ./wiring { SpotId, Wiring }

// The paths of the sound wiring, or of today's. Of today's, the new ones turn at the fault, and of
// the sound wiring's, the lost ones pass through it.
pub type Kind = sound | today(Fault) | new(Fault) | lost(Fault)

// Asks for the paths of one kind that first return to the tester after exactly this many steps.
pub data Search { tester: SpotId, steps: Size, kind: Kind }

pub const most_counted = 99

// `count` stops at one more than `most_counted`.
pub data Found { count: Size = 0 }

fn Search.setup(self) -> Setup {
  match @kind {
    :sound | :lost(_) => Setup { tester: @tester, fault: none }
    :today(fault) | :new(fault) => Setup { tester: @tester, fault }
  }
}

// Whether coming to this spot is enough to make a path one of those that are asked for.
fn Search.is_satisfied_by(self, spot: SpotId) -> Bool {
  match @kind {
    :sound | :today(_) => true
    :new(fault) | :lost(fault) => spot == fault.spot
  }
}

// The metre that a path has just gone along, and all else that decides how it may go on.
data Leg { from: SpotId, spot: SpotId, steps_left: Size, is_wanted: Bool }

fn Search.first_leg(self, cables: Wiring) -> Leg {
  spot = cables.spots[@tester].neighbors[0]
  Leg { from: @tester, spot, steps_left: @steps - 1, is_wanted: @is_satisfied_by(spot) }
}

fn Search.next_leg(self, leg: Leg, to: SpotId) -> Leg {
  is_wanted = leg.is_wanted or @is_satisfied_by(to)
  Leg { from: leg.spot, spot: to, steps_left: leg.steps_left - 1, is_wanted }
}

// The ways home from a leg.
data Outlook { count: Size }

fn outlook(cables: Wiring, search: Search, leg: Leg, edit known: Map<Leg, Outlook>) -> Outlook {
  if leg.steps_left == 0 {
    return Outlook { count: if leg.spot == search.tester and leg.is_wanted { 1 } else { 0 } }
  }

  // Paths branch only at a junction, and it's quicker to follow the cable than to look it up.
  neighbors = cables.spots[leg.spot].neighbors
  is_junction = neighbors.size > 2
  if is_junction and known.get(leg) is some(answer) { return answer }

  var ways = Outlook { count: 0 }
  for to in neighbors {
    if echo.sixths_sent(cables, search.setup(), leg.from, leg.spot, to) == 0 { continue }
    onward = outlook(cables, search, search.next_leg(leg, to), edit known)
    ways.count = min(ways.count + onward.count, most_counted + 1)
  }

  if is_junction { known[leg] = ways }
  ways
}

// Finds the paths of all these kinds together.
pub fn find(cables: Wiring, tester: SpotId, steps: Size, kinds: [Kind]) -> Found uses nothing {
  var found = Found {}
  if steps == 0 { return found }
  for kind in kinds {
    search = Search { tester, steps, kind }
    var known = Map<Leg, Outlook>()
    ways = outlook(cables, search, search.first_leg(cables), edit known)
    found.count = min(found.count + ways.count, most_counted + 1)
  }

  found
}
