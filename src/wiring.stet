// The floor's cable: a tree that starts at the cabinet, with a spot at every metre.
part proofs/wiring

import ./floor { Point }

// A position in `Wiring.spots`.
pub type SpotId = Size

pub const cabinet: SpotId = 0

// `neighbors` are the spots that are one metre away along the cable.
pub data Spot { at: Point, neighbors: List<SpotId> }

// What's installed at a spot. Every branch ends in a socket.
pub type Fitting = cabinet | socket | cable | tee | cross

// The cable is a tree: each spot but the cabinet hangs from an earlier one, and nothing else is
// joined.
pub type Wiring { pub readonly spots: List<Spot> }
  claim @spots.size >= 1
  claim every spot in 1..@spots.size {
    @spots[spot].neighbors.size >= 1 and @spots[spot].neighbors[0] < spot
  }

  claim every spot in 0..@spots.size {
    every next in @spots[spot].neighbors {
      next < @spots.size
        and @spots[next].neighbors.has(spot)
        and (hangs_from(@spots, spot, next) or hangs_from(@spots, next, spot))
    }
  }

  claim every spot in @spots {
    every j in 0..spot.neighbors.size {
      every i in 0..j { spot.neighbors[i] != spot.neighbors[j] }
    }
  }

// A spot's first neighbor is the one toward the cabinet.
spec fn hangs_from(spots: [Spot], spot: SpotId, parent: SpotId) -> Bool {
  parent < spot < spots.size and spots[spot].neighbors.first() == parent
}

pub spec fn Wiring.is_joined(self, from: SpotId, to: SpotId) -> Bool {
  from < @spots.size and @spots[from].neighbors.has(to)
}

pub spec fn Wiring.is_plain_cable(self, spot: SpotId) -> Bool {
  cabinet < spot < @spots.size and @spots[spot].neighbors.size == 2
}

pub spec fn Wiring.is_socket(self, spot: SpotId) -> Bool {
  cabinet < spot < @spots.size and @spots[spot].neighbors.size == 1
}

// Whether a walk along the cable gets from one spot to another in exactly this many metres.
spec fn Wiring.has_walk(self, from: SpotId, to: SpotId, metres: Int) -> Bool {
  if metres <= 0 { return metres == 0 and from == to }
  any last: SpotId { @has_walk(from, last, metres - 1) and @is_joined(last, to) }
}

// Climbs from both spots toward the cabinet, until they meet. `metres_are_the_shortest_walk` proves
// that this is their distance along the cable.
pub spec fn Wiring.metres(self, one: SpotId, other: SpotId) -> Int {
  claim result >= 0
  claim if one < @spots.size and other < @spots.size { (result == 0) == (one == other) }
  decreases one + other

  if one == other or max(one, other) >= @spots.size { return 0 }
  if one > other {
    1 + @metres(@spots[one].neighbors[0], other)
  } else {
    1 + @metres(one, @spots[other].neighbors[0])
  }
}

pub proof fn metres_are_the_shortest_walk(cables: Wiring, from: SpotId, to: SpotId, length: Int) {
  require from < cables.spots.size and to < cables.spots.size
  claim cables.has_walk(from, to, cables.metres(from, to))
  claim if cables.has_walk(from, to, length) { length >= cables.metres(from, to) }

  has_direct_walk(cables, from, to)
  no_walk_is_shorter(cables, from, to, length)
}

pub fn Wiring.new(cabinet_at: Point) -> Wiring {
  Wiring { spots: [Spot { at: cabinet_at, neighbors: [] }] }
}

// Adds a metre of cable, and returns the spot at its far end.
pub fn Wiring.extend(edit self, from: SpotId, at: Point) -> SpotId {
  added = @spots.size
  @spots[from].neighbors.push(added)
  @spots.push(Spot { at, neighbors: [from] })
  added
}

pub fn Wiring.fitting(self, spot: SpotId) -> Fitting {
  if spot == cabinet { return :cabinet }
  match @spots[spot].neighbors.size {
    1 => :socket
    2 => :cable
    3 => :tee
    4 => :cross
    else => panic("a spot has one to four neighbors")
  }
}

pub fn Wiring.spots_with(self, fitting: Fitting) -> List<SpotId> {
  claim if fitting is :cable {
    every spot: SpotId { result.has(spot) == @is_plain_cable(spot) }
  }

  claim if fitting is :socket {
    every spot: SpotId { result.has(spot) == @is_socket(spot) }
  }

  var found = List<SpotId>()
  for spot in 0..@spots.size {
    if @fitting(spot) == fitting { found.push(spot) }
  }

  found
}

pub fn Wiring.spot_at(self, at: Point) -> SpotId? { @spots.find_where(spot => spot.at == at) }

// Returns the metres of cable between `origin` and each spot.
pub fn Wiring.distances_from(self, origin: SpotId) -> List<Int> {
  require origin < @spots.size
  claim result.size == @spots.size
  claim every spot in 0..@spots.size { result[spot] == @metres(origin, spot) }

  var distances = List.filled(@spots.size, 0)
  var pending: List<(SpotId, SpotId)> = [(origin, origin)]
  while pending.pop() is some((previous, spot)) {
    invariant every (from, to) in pending { is_reached(self, origin, distances, from, to) }
    invariant every far in 0..@spots.size { is_in_hand(self, origin, distances, pending, far) }

    for done, next in @spots[spot].neighbors {
      invariant distances.size == @spots.size and distances[origin] == 0
      invariant is_reached(self, origin, distances, previous, spot)
      invariant every far in 0..@spots.size {
        is_in_hand(self, origin, distances, pending, far)
          or (@toward(origin, far) == spot and @spots[spot].neighbors[done..].has(far))
      }

      proof one_neighbor_is_nearer(self, origin, spot, next)
      proof one_neighbor_is_nearer(self, origin, next, spot)
      if next == previous { continue }
      distances[next] = distances[spot] + 1
      pending.push((spot, next))
    }
  }

  prove every spot in 0..@spots.size { distances[spot] == @metres(origin, spot) } by {
    none_is_missed(self, origin, distances, spot)
  }

  distances
}
