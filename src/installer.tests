test "cable stays in the walls, and two spots touch only if they're joined" (seed: u32) {
  var rng = random.new(seed)
  floor = Floor.generate(edit rng)
  sockets = rng.between(1, 10)
  cables = install(edit rng, floor, sockets) else return
  expect cables.spots_with(:socket).size == sockets
  expect cables.spots[wiring.cabinet].neighbors.size == 1
  for id, spot in cables.spots {
    expect id == wiring.cabinet or floor.has_wall(spot.at)
    expect cables.spot_at(spot.at) == id
    expect around(spot.at).filter_map(at => cables.spot_at(at)).sorted() == spot.neighbors.sorted()
  }
}

test "most floors have room for ten sockets" {
  var rng = random.new(1), successes = 0
  for _ in 0..40 {
    floor = Floor.generate(edit rng)
    if install(edit rng, floor, 10) is not none { successes += 1 }
  }

  expect successes > 20
}
