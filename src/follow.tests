import ./echo { Damage, any_wiring }
import ./path_model { Walk }
import ./samples

test "a path's turns are in order, and leave out the junctions that it only passes" {
  found = explain(samples.forked(), 0, :sound, 16).found
  expect found.strongest.map(path => turns(path)) == [[9, 2, 9]]
  found_later = explain(samples.forked(), 0, :sound, 18).found
  expect Set.of(found_later.strongest.map(path => turns(path))) == Set.of([[6, 9], [9, 6]])
}

test "a change is a new path at the fault, and a lost one behind it" {
  fault = Fault { spot: 4, damage: :shorted }
  for (step, kind, volts) in [(8, Kind.new(fault), -1.0), (12, Kind.lost(fault), -0.5)] {
    explanation = explain(samples.straight(), 0, :change(fault), step)
    expect explanation.found.strongest.map(path => (path.kind, F64(path.height)))
      == [(kind, volts * 1e9)]
    expect F64(explanation.sum) == volts * 1e9 and explanation.rest() is none
  }
}

// Each junction rounds to the nanovolt, and the screen shows steps of 10,000.
fn is_sum_of(nanovolts: Int, walks: [Walk]) -> Bool {
  (F64(nanovolts) - walks.sum(walk => walk.volts) * 1e9).abs() < 100.0
}

fn expect_to_add_up(explanation: Explanation, walks: [Walk]) {
  shown = explanation.found.strongest.map(path => path.route)
  left_out = walks.filter(walk => not shown.has(walk.route))
  expect is_sum_of(explanation.sum, walks)
  expect (explanation.rest() is none) == (walks.size <= 5)
  expect is_sum_of(explanation.rest() else 0, left_out)
}

test "the sum is that of every path, and the rest that of those left out" (
  seed: u32,
  damage: Damage,
) {
  (cables, tester, spot) = any_wiring(seed)
  fault = Fault { spot, damage }
  for step in 0..=80 by 2 {
    sound = path_model.list(cables, tester, none, step) else return
    expect_to_add_up(explain(cables, tester, :sound, step), sound)
    today = path_model.list(cables, tester, fault, step) else return
    expect_to_add_up(explain(cables, tester, :today(fault), step), today)
    changed = path_model.changed(cables, tester, fault, step) else return
    expect_to_add_up(explain(cables, tester, :change(fault), step), changed)
  }
}
