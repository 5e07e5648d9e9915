// Has an old echo at 3 m that's gone, a faint new one at 5 m and a strong new one at 9 m.
fn sample_point() -> TestPoint {
  var today = List.filled(trace_steps, 0), installed = List.filled(trace_steps, 0)
  installed[6] = 200_000_000
  today[10] = -puzzle.faintest_clue
  today[18] = 300_000_000
  TestPoint { spot: 0, price: 0, distances: [], today, installed }
}

// On a screen of 80 by 24, a dot is a fifteenth of the full scale.
const reach = Reach { drawn: 15, full: 15 }

fn stops(take scope: Scope) -> List<Int> {
  List.filled_by(3, _ => {
    scope.jump_to_echo(sample_point(), 1, reach)
    scope.cursor
  })
}

test "the cursor jumps only to echoes that show in this mode and at this gain" {
  expect stops(Scope {}) == [3, 9, 9]
  expect stops(Scope { mode: :today }) == [9, 9, 9]
  expect stops(Scope { mode: :difference, gain: 9 }) == [3, 5, 9]

  var scope = Scope { cursor: 9 }
  scope.jump_to_echo(sample_point(), -1, reach)
  expect scope.cursor == 3
}

test "the faintest fair clue fills half the plot at full gain" {
  expect Scope { gain: 9 }.dots(puzzle.faintest_clue, 16) == 8
}

test "an echo keeps its direction, and stays on the plot" (gain: Gain, height: i32, edge: u8) {
  dots = Scope { gain }.dots(height, edge)
  expect dots.abs() <= edge and dots * height >= 0
}

test "a vanished echo is a downward difference, and no record means no difference" {
  scope = Scope { mode: :difference }
  expect scope.heights(sample_point(), 6) == (-200_000_000, -200_000_000)
  unrecorded = TestPoint { ..sample_point(), installed: none }
  expect scope.mode_for(unrecorded) is :today and scope.heights(unrecorded, 6) == (0, 0)
}

test "the knobs stop at their ends" {
  var scope = Scope.new()
  for _ in 0..20 {
    scope.turn_gain(1)
    scope.turn_zoom(-1)
  }

  scope.move_cursor_to(1000)
  expect scope.full_scale_millivolts() == 1 and scope.dots_per_metre() == 1 and scope.cursor == 127
}

test "each click of gain magnifies, and the modes come round again" {
  var scope = Scope { gain: 0 }
  for millivolts in [1000, 500, 200, 100, 50, 20, 10, 5, 2, 1] {
    expect scope.full_scale_millivolts() == millivolts and scope.dots(millivolts * 500_000, 16) == 8
    scope.turn_gain(1)
  }

  for mode in [Mode.difference, :today, :overlay] {
    scope.next_mode()
    expect scope.mode == mode
  }
}

test "the cursor stops at an echo that rounds to one dot, and passes a smaller one" {
  var point = sample_point(), scope = Scope {}
  (point.today[2], point.today[4]) = (16_000_000, 17_000_000)
  scope.jump_to_echo(point, 1, reach)
  expect scope.cursor == 2
}
