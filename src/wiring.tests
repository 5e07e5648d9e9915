import ./samples

test "a spot's fitting follows from its branches" {
  cables = samples.forked()
  expect cables.spots_with(:cabinet) == [0] and cables.spots_with(:tee) == [2]
  expect cables.spots_with(:socket) == [6, 9]
  expect cables.spots_with(:cable) == [1, 3, 4, 5, 7, 8]
  expect samples.crossed().spots_with(:cross) == [2]
}

test "distances follow the cable, and not the shortest way across the floor" {
  expect samples.forked().distances_from(cabinet) == [0, 1, 2, 3, 4, 5, 6, 3, 4, 5]
  expect samples.forked().distances_from(9) == [5, 4, 3, 4, 5, 6, 7, 2, 1, 0]
}
