fn socket(price: puzzle.Price, take distances: List<Int>) -> TestPoint {
  TestPoint { spot: 0, price, distances, today: [], installed: [] }
}

test "par is the cheapest socket that tells the suspects apart" {
  points = [socket(20, [5, 5]), socket(40, [1, 9]), socket(30, [7, 3])]
  expect worst_cost(points, [0, 1]) == 30
  expect worst_cost(points, [0]) == 0
}

test "par allows for bad luck, unless one dearer socket settles everything" {
  partial = [socket(20, [1, 5, 5]), socket(20, [5, 1, 5])]
  expect worst_cost(partial, [0, 1, 2]) == 40
  expect worst_cost(partial + [socket(35, [1, 2, 3])], [0, 1, 2]) == 35
}

test "the second socket can depend on the first trace" {
  points = [socket(20, [1, 1, 9, 9]), socket(25, [1, 2, 2, 2]), socket(30, [2, 2, 2, 1])]
  expect worst_cost(points, [0, 1, 2, 3]) == 50
}

test "par doesn't count on a socket that has no record" {
  unrecorded = TestPoint { ..socket(5, [1, 9]), installed: none }
  expect worst_cost([unrecorded, socket(30, [7, 3])], [0, 1]) == 30
}

test "every puzzle needs a trace, and some set of its sockets is enough" (
  seed: Int,
  day: puzzle.Day,
) {
  made = Puzzle.generate(seed, day)
  expect 20 <= of(made) <= made.test_points.sum(point => point.price)
}
