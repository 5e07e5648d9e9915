import random

test "every flat has its own resident, and room for their name" (seed: u32) {
  var rng = random.new(seed)
  floor = Floor.generate(edit rng)
  expect Set.of(floor.flats.map(flat => flat.resident)).size == 8
  for flat in floor.flats {
    expect flat.south_east.x - flat.north_west.x >= 5 and flat.resident.size <= 8
  }
}

test "the outer wall has no gaps, and the cabinet stands clear of the fire door" (seed: u32) {
  var rng = random.new(seed)
  floor = Floor.generate(edit rng)
  for x in 0..=east_wall {
    expect floor.has_wall(Point { x, y: 0 }) and floor.has_wall(Point { x, y: south_wall })
  }

  for y in 0..=south_wall {
    expect floor.has_wall(Point { x: 0, y }) and floor.has_wall(Point { x: east_wall, y })
  }

  for dx in -2..=2 {
    expect not floor.has_wall(Point { x: floor.cabinet.x + dx, y: corridor })
  }
}
