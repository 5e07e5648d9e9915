import ./echo { Damage, any_wiring }
import ./path_model { Walk }
import ./samples

test "paths are counted at their first return to the tester" {
  counts = List.filled_by(9, metres => find(samples.forked(), 0, 2 * metres, [:sound]).count)

  // The tee, each socket, and then two trips down the shorter branch.
  expect counts == [0, 0, 1, 0, 0, 1, 1, 0, 1]
}

test "the same turns in another order are another path" {
  expect find(samples.forked(), 0, 18, [:sound]).count == 2
}

test "no path turns at the cabinet, or passes the fault" {
  fault = Fault { spot: 4, damage: :broken }
  for steps in 0..40 {
    expect find(samples.straight(), 6, steps, [:sound]).count == 0
    expect find(samples.straight(), 0, steps, [:today(fault)]).count
      == if steps == 8 { 1 } else { 0 }
  }
}

test "the count stops at 100, however many paths there are" {
  expect find(samples.crossed(), 0, 254, [:sound]).count == 100
}

fn expect_the_same(found: Found, walks: [Walk]) { expect found.count == min(walks.size, 100) }

// Goes further and further, until the model can't keep up.
test "the search agrees with a list of every path" (seed: u32, damage: Damage) {
  (cables, tester, spot) = any_wiring(seed)
  fault = Fault { spot, damage }
  for steps in 0..=80 by 2 {
    sound = path_model.list(cables, tester, none, steps) else return
    expect_the_same(find(cables, tester, steps, [:sound]), sound)
    today = path_model.list(cables, tester, fault, steps) else return
    expect_the_same(find(cables, tester, steps, [:today(fault)]), today)
    changed = path_model.changed(cables, tester, fault, steps) else return
    expect_the_same(find(cables, tester, steps, [:new(fault), :lost(fault)]), changed)
  }
}
