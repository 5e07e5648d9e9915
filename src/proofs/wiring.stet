// Facts about distances in a tree.
part of wiring

// The neighbor of `spot` that's on the way to `origin`, or `origin` itself once it's there.
pub spec fn Wiring.toward(self, origin: SpotId, spot: SpotId) -> SpotId {
  claim if origin < @spots.size and spot < @spots.size and spot != origin {
    @is_joined(spot, result) and @is_joined(result, spot)
  }

  decreases origin

  if spot == origin or max(origin, spot) >= @spots.size { return origin }
  if spot > origin { return @spots[spot].neighbors[0] }
  parent = @spots[origin].neighbors[0]
  if parent == spot { origin } else { @toward(parent, spot) }
}

pub proof fn same_both_ways(cables: Wiring, one: SpotId, other: SpotId) {
  claim cables.metres(one, other) == cables.metres(other, one)
  decreases one + other

  if one == other or max(one, other) >= cables.spots.size { return }
  same_both_ways(cables, cables.spots[max(one, other)].neighbors[0], min(one, other))
}

// Every other neighbor is a metre further away.
pub proof fn one_neighbor_is_nearer(cables: Wiring, origin: SpotId, spot: SpotId, next: SpotId) {
  require origin < cables.spots.size and cables.is_joined(spot, next)
  claim cables.metres(origin, next)
    == cables.metres(origin, spot) + if next == cables.toward(origin, spot) { -1 } else { 1 }
}

proof fn has_direct_walk(cables: Wiring, from: SpotId, to: SpotId) {
  require from < cables.spots.size and to < cables.spots.size
  claim cables.has_walk(from, to, cables.metres(from, to))
  decreases cables.metres(from, to)

  if from == to { return }
  one_neighbor_is_nearer(cables, from, to, cables.toward(from, to))
  has_direct_walk(cables, from, cables.toward(from, to))
}

proof fn no_walk_is_shorter(cables: Wiring, from: SpotId, to: SpotId, length: Int) {
  require from < cables.spots.size
  claim if cables.has_walk(from, to, length) { length >= cables.metres(from, to) }
  decreases max(length, 0)

  if length <= 0 { return }
  prove every last: SpotId {
    if cables.has_walk(from, last, length - 1) and cables.is_joined(last, to) {
      length >= cables.metres(from, to)
    }
  } by {
    no_walk_is_shorter(cables, from, last, length - 1)
    one_neighbor_is_nearer(cables, from, last, to)
  }
}

// Whether `distances_from` has measured `spot`, and came to it from the origin's side.
spec fn is_reached(
  cables: Wiring,
  origin: SpotId,
  distances: [Int],
  previous: SpotId,
  spot: SpotId,
) -> Bool {
  spot < distances.size
    and distances[spot] == cables.metres(origin, spot)
    and previous == cables.toward(origin, spot)
}

// Once the spot before it has been measured, a spot is measured too, or else is about to be.
spec fn is_in_hand(
  cables: Wiring,
  origin: SpotId,
  distances: [Int],
  pending: [(SpotId, SpotId)],
  spot: SpotId,
) -> Bool {
  nearer = cables.toward(origin, spot)
  distances.get(nearer) != cables.metres(origin, nearer)
    or distances.get(spot) == cables.metres(origin, spot)
    or pending.has((cables.toward(origin, nearer), nearer))
}

proof fn none_is_missed(cables: Wiring, origin: SpotId, distances: [Int], spot: SpotId) {
  require distances.size == cables.spots.size and max(origin, spot) < distances.size
  require distances[origin] == 0
  require every far in 0..distances.size { is_in_hand(cables, origin, distances, [], far) }
  claim distances[spot] == cables.metres(origin, spot)
  decreases cables.metres(origin, spot)

  if spot == origin { return }
  one_neighbor_is_nearer(cables, origin, spot, cables.toward(origin, spot))
  none_is_missed(cables, origin, distances, cables.toward(origin, spot))
}
