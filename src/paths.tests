import ./echo { Damage, any_wiring }
import ./path_model { Walk }
import ./samples

test "paths are counted at their first return to the tester" {
  counts = List.filled_by(9, metres => find(samples.forked(), 0, 2 * metres, [:sound]).count)

  // The tee, each socket, and then two trips down the shorter branch.
  expect counts == [0, 0, 1, 0, 0, 1, 1, 0, 1]
}

test "the same turns in another order are another path" {
  expect find(samples.forked(), 0, 18, [:sound]).count == 2
}

test "no path turns at the cabinet, or passes the fault" {
  fault = Fault { spot: 4, damage: :broken }
  for steps in 0..40 {
    expect find(samples.straight(), 6, steps, [:sound]).count == 0
    expect find(samples.straight(), 0, steps, [:today(fault)]).count
      == if steps == 8 { 1 } else { 0 }
  }
}

test "the count stops at 100, however many paths there are" {
  expect find(samples.crossed(), 0, 254, [:sound]).count == 100
}

test "a path has its spot at each step, and the height that they leave it" {
  [path] = find(samples.forked(), 0, 10, [:sound]).strongest else panic("there's one path")
  expect path.route == [0, 1, 2, 7, 8, 9, 8, 7, 2, 1, 0] and path.height == 222_222_222
}

// A path's strength is made of halves and two thirds, so this covers any two paths on a trace.
test "the path with the smaller loss is the stronger" {
  expect loss_at(-2) == loss_at(3) + loss_at(4) and loss_at(-3) == loss_at(3)
  expect loss_at(6) == 0 and loss_at(-6) == 0
  for halves in -256..=256 {
    for two_thirds in -256..=256 {
      ratio = F64(0.5).powi(halves) * (2.0 / 3.0).powi(two_thirds)
      expected = if ratio < 0.999 { 1 } else if ratio > 1.001 { -1 } else { 0 }
      expect (halves * loss_at(3) + two_thirds * loss_at(4)).sign() == expected
    }
  }
}

// Ties may come in any order, so this compares the strength at each rank.
fn expect_the_same(found: Found, walks: [Walk]) {
  expect found.count == min(walks.size, 100) and found.strongest.size == min(walks.size, 5)
  expect Set.of(found.strongest.map(path => path.route)).size == found.strongest.size
  ranked = walks.sorted_by(walk => -walk.volts.abs())
  for place, path in found.strongest {
    walk = walks.first_where(listed => listed.route == path.route) else panic("no such path")
    expect (F64(path.height) - walk.volts * 1e9).abs() < 3.0
    expect (walk.volts.abs() / ranked[place].volts.abs() - 1.0).abs() < 1e-9
  }
}

test "paths that are too faint to have a height are still ranked" {
  found = find(samples.forked(), 0, 254, [:sound])
  expect found.strongest.map(path => path.height) == [0, 0, 0, 0, 0]

  // The strongest make the fewest trips, and go down each branch by turns.
  for path in found.strongest {
    expect (path.route.count(spot => spot == 6), path.route.count(spot => spot == 9)) == (17, 19)
  }
}

// Goes further and further, until the model can't keep up.
test "the search agrees with a list of every path" (seed: u32, damage: Damage) {
  (cables, tester, spot) = any_wiring(seed)
  fault = Fault { spot, damage }
  for steps in 0..=80 by 2 {
    sound = path_model.list(cables, tester, none, steps) else return
    expect_the_same(find(cables, tester, steps, [:sound]), sound)
    today = path_model.list(cables, tester, fault, steps) else return
    expect_the_same(find(cables, tester, steps, [:today(fault)]), today)
    changed = path_model.changed(cables, tester, fault, steps) else return
    expect_the_same(find(cables, tester, steps, [:new(fault), :lost(fault)]), changed)
  }
}
