// Finds the paths behind an echo. There can be far too many to list, but all those that reach the
// same leg have the same ways to get home, which are worked out once.
import ./echo { Fault, Setup }
import ./wiring { SpotId, Wiring }

// The paths of the sound wiring, or of today's. Of today's, the new ones turn at the fault, and of
// the sound wiring's, the lost ones pass through it, and have their signs reversed.
pub type Kind = sound | today(Fault) | new(Fault) | lost(Fault)

// Asks for the paths of one kind that first return to the tester after exactly this many steps.
pub data Search { tester: SpotId, steps: Size, kind: Kind }

// `route` has the spot at each step, and `height` is in nanovolts. A long path's height may round
// to nothing, so paths are ranked by `loss`.
pub data EchoPath { kind: Kind, route: List<SpotId>, height: Int, loss: Int }

pub const most_counted = 99
pub const most_shown = 5

// `count` stops at one more than `most_counted`. The strongest path comes first.
pub data Found { count: Size = 0, strongest: List<EchoPath> = [] }

// The millionths of a decibel that a wave loses when it keeps this many sixths of its height. A
// third is exactly a half of two thirds, so that paths that are equally strong have equal losses.
table loss_at(sixths: Int) -> Int {
  4       => 3_521_825
  3 or -3 => 6_020_600
  -2      => 9_542_425
  else    => 0
}

fn Search.setup(self) -> Setup {
  match @kind {
    :sound | :lost(_) => Setup { tester: @tester, fault: none }
    :today(fault) | :new(fault) => Setup { tester: @tester, fault }
  }
}

// Whether coming to this spot is enough to make a path one of those that are asked for.
fn Search.is_satisfied_by(self, spot: SpotId) -> Bool {
  match @kind {
    :sound | :today(_) => true
    :new(fault) | :lost(fault) => spot == fault.spot
  }
}

// The metre that a path has just gone along, and all else that decides how it may go on.
data Leg { from: SpotId, spot: SpotId, steps_left: Size, is_wanted: Bool }

fn Search.first_leg(self, cables: Wiring) -> Leg {
  spot = cables.spots[@tester].neighbors[0]
  Leg { from: @tester, spot, steps_left: @steps - 1, is_wanted: @is_satisfied_by(spot) }
}

fn Search.next_leg(self, leg: Leg, to: SpotId) -> Leg {
  is_wanted = leg.is_wanted or @is_satisfied_by(to)
  Leg { from: leg.spot, spot: to, steps_left: leg.steps_left - 1, is_wanted }
}

// The ways home from a leg, and the least that one of them loses, if there are any.
data Outlook { count: Size, loss: Int = 0 }

fn outlook(cables: Wiring, search: Search, leg: Leg, edit known: Map<Leg, Outlook>) -> Outlook {
  if leg.steps_left == 0 {
    return Outlook { count: if leg.spot == search.tester and leg.is_wanted { 1 } else { 0 } }
  }

  // Paths branch only at a junction, and it's quicker to follow the cable than to look it up.
  neighbors = cables.spots[leg.spot].neighbors
  is_junction = neighbors.size > 2
  if is_junction and known.get(leg) is some(answer) { return answer }

  var ways = Outlook { count: 0 }
  for to in neighbors {
    sixths = echo.sixths_sent(cables, search.setup(), leg.from, leg.spot, to)
    if sixths == 0 { continue }
    onward = outlook(cables, search, search.next_leg(leg, to), edit known)
    if onward.count == 0 { continue }
    loss = loss_at(sixths) + onward.loss
    if ways.count == 0 or loss < ways.loss { ways.loss = loss }
    ways.count = min(ways.count + onward.count, most_counted + 1)
  }

  if is_junction { known[leg] = ways }
  ways
}

// Tries each way to finish `path`, which ends with `leg`, unless none could be among the strongest.
fn collect(
  cables: Wiring,
  search: Search,
  leg: Leg,
  edit path: EchoPath,
  edit known: Map<Leg, Outlook>,
  edit strongest: List<EchoPath>,
) {
  ways = outlook(cables, search, leg, edit known)
  if ways.count == 0 or is_beaten(strongest, path.loss + ways.loss) { return }
  if leg.steps_left == 0 { return rank(edit strongest, path) }

  (height, loss) = (path.height, path.loss)
  for choice in choices(cables, search, leg, edit known) {
    path.route.push(choice.to)
    (path.height, path.loss) = (height * choice.sixths / 6, loss + loss_at(choice.sixths))
    collect(cables, search, search.next_leg(leg, choice.to), edit path, edit known, edit strongest)
    _ = path.route.pop()
  }
}

data Choice { to: SpotId, sixths: Int, least_loss: Int }

// Returns the ways on from a leg. Trying the most promising first leaves far fewer others to try.
fn choices(
  cables: Wiring,
  search: Search,
  leg: Leg,
  edit known: Map<Leg, Outlook>,
) -> List<Choice> {
  var found = List<Choice>()
  for to in cables.spots[leg.spot].neighbors {
    sixths = echo.sixths_sent(cables, search.setup(), leg.from, leg.spot, to)
    if sixths == 0 { continue }
    onward = outlook(cables, search, search.next_leg(leg, to), edit known)
    found.push(Choice { to, sixths, least_loss: loss_at(sixths) + onward.loss })
  }

  found.sort_by(choice => choice.least_loss)
  found
}

fn is_beaten(strongest: [EchoPath], loss: Int) -> Bool {
  strongest.size == most_shown and strongest[most_shown - 1].loss <= loss
}

fn rank(edit strongest: List<EchoPath>, take path: EchoPath) {
  place = strongest.find_where(other => other.loss > path.loss) else strongest.size
  strongest.insert(place, path)
  strongest.truncate(most_shown)
}

// Finds the paths of all these kinds together.
pub fn find(cables: Wiring, tester: SpotId, steps: Size, kinds: [Kind]) -> Found uses nothing {
  var found = Found {}
  if steps == 0 { return found }
  for kind in kinds {
    search = Search { tester, steps, kind }
    leg = search.first_leg(cables)
    var known = Map<Leg, Outlook>()
    ways = outlook(cables, search, leg, edit known)
    found.count = min(found.count + ways.count, most_counted + 1)

    height = if kind is :lost(_) { -echo.pulse } else { echo.pulse }
    var path = EchoPath { kind, route: [tester, leg.spot], height, loss: 0 }
    collect(cables, search, leg, edit path, edit known, edit found.strongest)
  }

  found
}
