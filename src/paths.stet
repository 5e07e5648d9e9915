// Finds the paths behind an echo. There can be far too many to list, but all those that reach the
// same leg have the same ways to get home, which are worked out once.
part proofs/paths

import ./echo { Fault, Setup }
import ./wiring { SpotId, Wiring }

// The paths of the sound wiring, or of today's. Of today's, the new ones turn at the fault, and of
// the sound wiring's, the lost ones pass through it, and have their signs reversed.
pub type Kind = sound | today(Fault) | new(Fault) | lost(Fault)

// Asks for the paths of one kind that first return to the tester after exactly this many steps.
pub data Search { tester: SpotId, steps: Size, kind: Kind }

// `route` has the spot at each step, and `height` is in nanovolts. A long path's height may round
// to nothing, so paths are ranked by `loss`.
pub data EchoPath { kind: Kind, route: List<SpotId>, height: Int, loss: Int }

pub const most_counted = 99
pub const most_shown = 5

// `count` stops at one more than `most_counted`. The strongest path comes first.
pub data Found { count: Size = 0, strongest: List<EchoPath> = [] }

// The millionths of a decibel that a wave loses when it keeps this many sixths of its height. A
// third is exactly a half of two thirds, so that paths that are equally strong have equal losses.
table loss_at(sixths: Int) -> Int {
  4       => 3_521_825
  3 or -3 => 6_020_600
  -2      => 9_542_425
  else    => 0
}

fn Search.setup(self) -> Setup {
  match @kind {
    :sound | :lost(_) => Setup { tester: @tester, fault: none }
    :today(fault) | :new(fault) => Setup { tester: @tester, fault }
  }
}

// The sixths of its height that a path keeps at one of its steps.
spec fn share_at(cables: Wiring, search: Search, route: [SpotId], step: Int) -> Int {
  if not 1 <= step < route.size - 1 { return 0 }
  echo.share(cables, search.setup(), route[step - 1], route[step], route[step + 1])
}

// Some of the wave has to go on at every step, and none does from the tester.
spec fn leaves_the_tester(cables: Wiring, search: Search, route: [SpotId]) -> Bool {
  route.size >= 2
    and route[0] == search.tester
    and cables.spots.get(search.tester)?.neighbors.first() == route[1]
    and every step in 1..route.size - 1 { share_at(cables, search, route, step) != 0 }
}

spec fn is_of_kind(kind: Kind, route: [SpotId]) -> Bool {
  match kind {
    :sound | :today(_) => true
    :new(fault) | :lost(fault) => any step in 1..route.size { route[step] == fault.spot }
  }
}

// Whether a route is one of the paths that are asked for.
pub spec fn is_path(cables: Wiring, search: Search, route: [SpotId]) -> Bool {
  route.size == search.steps + 1
    and leaves_the_tester(cables, search, route)
    and route[search.steps] == search.tester
    and is_of_kind(search.kind, route)
}

// A path keeps to the cable, and is back at the tester only at its end. It never passes a fault, or
// turns back at the cabinet or on sound, unbranched cable.
pub proof fn keeps_to_the_wiring(cables: Wiring, search: Search, route: [SpotId], step: Int) {
  require is_path(cables, search, route) and 1 <= step < search.steps

  spec spot = route[step]
  spec turns_back = route[step + 1] == route[step - 1]
  claim cables.is_joined(spot, route[step + 1]) and spot != search.tester
  claim match search.kind {
    :today(fault) | :new(fault) if spot == fault.spot => turns_back
    else => spot != wiring.cabinet and not (turns_back and cables.is_plain_cable(spot))
  }
}

// The pulse times each share on the way, rounded toward zero to the nanovolt as a trace's waves
// are.
spec fn height_of(cables: Wiring, search: Search, route: [SpotId]) -> Int {
  if route.size <= 2 {
    return if search.kind is :lost(_) { -echo.pulse } else { echo.pulse }
  }

  height_of(cables, search, route[..route.size - 1])
    * share_at(cables, search, route, route.size - 2) / 6
}

spec fn loss_of(cables: Wiring, search: Search, route: [SpotId]) -> Int {
  if route.size <= 2 { return 0 }
  loss_of(cables, search, route[..route.size - 1])
    + loss_at(share_at(cables, search, route, route.size - 2))
}

spec fn is_measured(cables: Wiring, search: Search, path: EchoPath) -> Bool {
  path.kind == search.kind
    and path.height == height_of(cables, search, path.route)
    and path.loss == loss_of(cables, search, path.route)
}

spec fn is_real(cables: Wiring, tester: SpotId, steps: Size, path: EchoPath) -> Bool {
  search = Search { tester, steps, kind: path.kind }
  is_path(cables, search, path.route) and is_measured(cables, search, path)
}

// Whether there are at most five, all different, and the strongest come first.
spec fn is_ranked(strongest: [EchoPath]) -> Bool {
  strongest.size <= 5 and every later in 0..strongest.size {
    every earlier in 0..later {
      strongest[earlier].loss <= strongest[later].loss and strongest[earlier] != strongest[later]
    }
  }
}

// Whether a path is listed, or else five are, and it's no stronger than the last of them.
spec fn accounts_for(strongest: [EchoPath], kind: Kind, route: [SpotId], loss: Int) -> Bool {
  (strongest.size == 5 and strongest[4].loss <= loss) or any path in strongest {
    path.kind == kind and path.route == route and path.loss == loss
  }
}

// Whether these are the strongest paths of these kinds, in order.
pub spec fn are_strongest(
  cables: Wiring,
  tester: SpotId,
  steps: Size,
  kinds: [Kind],
  strongest: [EchoPath],
) -> Bool {
  is_ranked(strongest)
    and (every path in strongest {
      kinds.has(path.kind) and is_real(cables, tester, steps, path)
    })
    and every kind in kinds {
      search = Search { tester, steps, kind }
      every route: List<SpotId> {
        if is_path(cables, search, route) {
          accounts_for(strongest, kind, route, loss_of(cables, search, route))
        }
      }
    }
}

// Whether coming to this spot is enough to make a path one of those that are asked for.
fn Search.is_satisfied_by(self, spot: SpotId) -> Bool {
  match @kind {
    :sound | :today(_) => true
    :new(fault) | :lost(fault) => spot == fault.spot
  }
}

// The metre that a path has just gone along, and all else that decides how it may go on.
data Leg { from: SpotId, spot: SpotId, steps_left: Size, is_wanted: Bool }

fn Search.first_leg(self, cables: Wiring) -> Leg {
  spot = cables.spots[@tester].neighbors[0]
  Leg { from: @tester, spot, steps_left: @steps - 1, is_wanted: @is_satisfied_by(spot) }
}

fn Search.next_leg(self, leg: Leg, to: SpotId) -> Leg {
  is_wanted = leg.is_wanted or @is_satisfied_by(to)
  Leg { from: leg.spot, spot: to, steps_left: leg.steps_left - 1, is_wanted }
}

// The ways home from a leg, and the least that one of them loses, if there are any.
data Outlook { count: Size, loss: Int = 0 }

fn outlook(cables: Wiring, search: Search, leg: Leg, edit known: Map<Leg, Outlook>) -> Outlook {
  proved require cables.is_joined(leg.spot, leg.from) and are_outlooks(cables, search, known)
  claim are_outlooks(cables, search, known) and is_outlook(cables, search, leg, result)
  claim if leg.steps_left == 0 and result.count > 0 { leg.spot == search.tester and leg.is_wanted }

  if leg.steps_left == 0 {
    return Outlook { count: if leg.spot == search.tester and leg.is_wanted { 1 } else { 0 } }
  }

  // Paths branch only at a junction, and it's quicker to follow the cable than to look it up.
  neighbors = cables.spots[leg.spot].neighbors
  is_junction = neighbors.size > 2
  if is_junction and known.get(leg) is some(answer) { return answer }

  var ways = Outlook { count: 0 }
  spec size = search.steps + 1 - leg.steps_left
  for done, to in neighbors {
    invariant every route: List<SpotId> {
      if is_path(cables, search, route)
          and has_leg(search, route, size, leg)
          and neighbors[..done].has(route[size]) {
        ways.count > 0
          and ways.loss <= loss_of(cables, search, route) - loss_of(cables, search, route[..size])
      }
    }

    sixths = echo.sixths_sent(cables, search.setup(), leg.from, leg.spot, to)
    if sixths == 0 { continue }
    onward = outlook(cables, search, search.next_leg(leg, to), edit known)
    if onward.count == 0 { continue }
    loss = loss_at(sixths) + onward.loss
    if ways.count == 0 or loss < ways.loss { ways.loss = loss }
    ways.count = min(ways.count + onward.count, most_counted + 1)
  }

  if is_junction { known[leg] = ways }
  ways
}

// Tries each way to finish `path`, which ends with `leg`, unless none could be among the strongest.
fn collect(
  cables: Wiring,
  search: Search,
  leg: Leg,
  edit path: EchoPath,
  edit known: Map<Leg, Outlook>,
  edit strongest: List<EchoPath>,
) {
  proved require cables.is_joined(leg.spot, leg.from) and is_under_way(cables, search, path, leg)
  proved require are_outlooks(cables, search, known) and is_ranked(strongest)
  claim path.route == old path.route and path.kind == old path.kind
  claim are_outlooks(cables, search, known)
  claim is_ranked(strongest) and is_no_worse(old strongest, strongest)
  claim every found in strongest {
    (old strongest).has(found)
      or (is_path(cables, search, found.route) and is_measured(cables, search, found))
  }

  claim covers(cables, search, path.route, strongest)

  ways = outlook(cables, search, leg, edit known)
  if ways.count == 0 or is_beaten(strongest, path.loss + ways.loss) { return }

  // allow(slow-guard): `rank` compares the path with at most five others.
  if leg.steps_left == 0 { return rank(edit strongest, path) }

  (height, loss) = (path.height, path.loss)
  ways_on = choices(cables, search, leg, edit known)
  for done, choice in ways_on {
    invariant path.route == old path.route and path.kind == old path.kind
    invariant are_outlooks(cables, search, known)
    invariant is_ranked(strongest) and is_no_worse(old strongest, strongest)

    invariant every tried in ways_on[..done] {
      covers(cables, search, path.route + [tried.to], strongest)
    }

    path.route.push(choice.to)
    (path.height, path.loss) = (height * choice.sixths / 6, loss + loss_at(choice.sixths))
    collect(cables, search, search.next_leg(leg, choice.to), edit path, edit known, edit strongest)
    _ = path.route.pop()
  }

  proof covers_each_way_on(cables, search, path.route, leg, ways_on, strongest)
}

data Choice { to: SpotId, sixths: Int, least_loss: Int }

// Returns the ways on from a leg. Trying the most promising first leaves far fewer others to try.
fn choices(
  cables: Wiring,
  search: Search,
  leg: Leg,
  edit known: Map<Leg, Outlook>,
) -> List<Choice> {
  proved require cables.is_joined(leg.spot, leg.from) and are_outlooks(cables, search, known)
  claim are_outlooks(cables, search, known)
  claim every choice in result {
    choice.sixths != 0
      and choice.sixths == echo.share(cables, search.setup(), leg.from, leg.spot, choice.to)
  }

  claim every to: SpotId {
    echo.share(cables, search.setup(), leg.from, leg.spot, to) == 0
      or any choice in result { choice.to == to }
  }

  var found = List<Choice>()
  for done, to in cables.spots[leg.spot].neighbors {
    invariant every tried in cables.spots[leg.spot].neighbors[..done] {
      echo.share(cables, search.setup(), leg.from, leg.spot, tried) == 0
        or any choice in found { choice.to == tried }
    }

    sixths = echo.sixths_sent(cables, search.setup(), leg.from, leg.spot, to)
    if sixths == 0 { continue }
    onward = outlook(cables, search, search.next_leg(leg, to), edit known)
    found.push(Choice { to, sixths, least_loss: loss_at(sixths) + onward.loss })
  }

  found.sort_by(choice => choice.least_loss)
  found
}

fn is_beaten(strongest: [EchoPath], loss: Int) -> Bool {
  strongest.size == most_shown and strongest[most_shown - 1].loss <= loss
}

fn rank(edit strongest: List<EchoPath>, take path: EchoPath) {
  require not strongest.has(path)
  proved require is_ranked(strongest)
  claim is_ranked(strongest) and is_no_worse(old strongest, strongest)
  claim accounts_for(strongest, path.kind, path.route, path.loss)
  claim every kept in strongest { kept == path or (old strongest).has(kept) }

  place = strongest.find_where(other => other.loss > path.loss) else strongest.size
  strongest.insert(place, path)
  strongest.truncate(most_shown)
}

// Finds the paths of all these kinds together.
pub fn find(cables: Wiring, tester: SpotId, steps: Size, kinds: [Kind]) -> Found uses nothing {
  claim are_strongest(cables, tester, steps, kinds, result.strongest)

  var found = Found {}
  if steps == 0 { return found }
  for kind in kinds {
    search = Search { tester, steps, kind }
    leg = search.first_leg(cables)
    var known = Map<Leg, Outlook>()
    ways = outlook(cables, search, leg, edit known)
    found.count = min(found.count + ways.count, most_counted + 1)

    height = if kind is :lost(_) { -echo.pulse } else { echo.pulse }
    var path = EchoPath { kind, route: [tester, leg.spot], height, loss: 0 }
    collect(cables, search, leg, edit path, edit known, edit found.strongest)
  }

  found
}
