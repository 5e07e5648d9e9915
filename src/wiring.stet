// The floor's cable: a tree that starts at the cabinet, with a spot at every metre.
import ./floor { Point }

// A position in `Wiring.spots`.
pub type SpotId = Size

pub const cabinet: SpotId = 0

// `neighbors` are the spots that are one metre away along the cable.
pub data Spot { at: Point, neighbors: List<SpotId> }

// What's installed at a spot. Every branch ends in a socket.
pub type Fitting = cabinet | socket | cable | tee | cross

// The cable is a tree: each spot but the cabinet hangs from an earlier one, and nothing else is
// joined.
pub type Wiring { pub readonly spots: List<Spot> }
  claim @spots.size >= 1
  claim every spot in 1..@spots.size {
    @spots[spot].neighbors.size >= 1 and @spots[spot].neighbors[0] < spot
  }

  claim every spot in 0..@spots.size {
    every next in @spots[spot].neighbors {
      next < @spots.size
        and @spots[next].neighbors.has(spot)
        and (hangs_from(@spots, spot, next) or hangs_from(@spots, next, spot))
    }
  }

  claim every spot in @spots {
    every j in 0..spot.neighbors.size {
      every i in 0..j { spot.neighbors[i] != spot.neighbors[j] }
    }
  }

// A spot's first neighbor is the one toward the cabinet.
spec fn hangs_from(spots: [Spot], spot: SpotId, parent: SpotId) -> Bool {
  parent < spot < spots.size and spots[spot].neighbors.first() == parent
}

pub spec fn Wiring.is_joined(self, from: SpotId, to: SpotId) -> Bool {
  from < @spots.size and @spots[from].neighbors.has(to)
}

pub fn Wiring.new(cabinet_at: Point) -> Wiring {
  Wiring { spots: [Spot { at: cabinet_at, neighbors: [] }] }
}

// Adds a metre of cable, and returns the spot at its far end.
pub fn Wiring.extend(edit self, from: SpotId, at: Point) -> SpotId {
  added = @spots.size
  @spots[from].neighbors.push(added)
  @spots.push(Spot { at, neighbors: [from] })
  added
}

pub fn Wiring.fitting(self, spot: SpotId) -> Fitting {
  if spot == cabinet { return :cabinet }
  match @spots[spot].neighbors.size {
    1 => :socket
    2 => :cable
    3 => :tee
    4 => :cross
    else => panic("a spot has one to four neighbors")
  }
}

pub fn Wiring.spots_with(self, fitting: Fitting) -> List<SpotId> {
  var found = List<SpotId>()
  for spot in 0..@spots.size {
    if @fitting(spot) == fitting { found.push(spot) }
  }

  found
}

pub fn Wiring.spot_at(self, at: Point) -> SpotId? { @spots.find_where(spot => spot.at == at) }

// Returns the metres of cable between `origin` and each spot.
pub fn Wiring.distances_from(self, origin: SpotId) -> List<Int> {
  claim result.size == @spots.size

  var distances = List.filled(@spots.size, 0)
  var pending: List<(SpotId, SpotId)> = [(origin, origin)]
  while pending.pop() is some((previous, spot)) {
    for next in @spots[spot].neighbors {
      if next == previous { continue }
      distances[next] = distances[spot] + 1
      pending.push((spot, next))
    }
  }

  distances
}
