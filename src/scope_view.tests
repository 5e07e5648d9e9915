import ./puzzle { trace_steps }

// Has an echo on both days at 2 m, a new one downward at 5 m, and one that's gone at 8 m.
fn sample_point() -> TestPoint {
  var today = List.filled(trace_steps, 0), installed = List.filled(trace_steps, 0)
  (today[4], installed[4]) = (500_000_000, 500_000_000)
  today[10] = -333_333_333
  installed[16] = 222_222_222
  TestPoint { spot: 0, price: 0, distances: [], today, installed }
}

fn drawn(knobs: Scope, size: (Int, Int)) -> Frame {
  var frame = Frame.new(size)
  draw(edit frame, knobs, sample_point(), [])
  frame
}

test "echoes stand over their distances, upward or downward" {
  expect drawn(Scope.new(), (21, 6)).text().lines().map(line => line.trim_end()) == [
    " +500mV ┊ ⡆",
    "        ┊ ⡇     ⡆",
    "      0 ⠉⠉⠉⠉⠉⡏⠉⠉⠉⠉⠉⠉⠉",
    " -500mV ┊    ⠃",
    "        ▲─────────┬──",
    " metres 0         10",
  ]
}

test "the overlay colors an echo by the day that has it" {
  runs = drawn(Scope.new(), (21, 6)).runs()
  expect runs[1].first_where(run => run.text.contains("⡇"))?.style == styles.signal
  expect runs[1].first_where(run => run.text.contains("⡆"))?.style == styles.installed_only
  expect runs[3].first_where(run => run.text.contains("⠃"))?.style == styles.today_only
}

test "the cursor is in sight at any size and zoom" (columns: u8, rows: u8, metres: scope.Metres) {
  var knobs = Scope.new()
  knobs.move_cursor_to(metres)
  knobs.turn_zoom(each(-1..=2))
  expect drawn(knobs, (Int(columns), rows % 20)).text().contains("▲")
    == (columns > 8 and rows % 20 > 2)
}

test "the readout gives the time, the distance and the heights" {
  var knobs = Scope.new()
  knobs.move_cursor_to(5)
  expect readout(knobs, sample_point())
    == "step 10 = 5 m   today -333.33   installed 0   change -333.33 mV"
  expect readout(knobs, TestPoint { ..sample_point(), installed: none })
    == "step 10 = 5 m   today -333.33 mV"
}

test "a plot one column wide follows the cursor" {
  var knobs = Scope.new()
  knobs.move_cursor_to(1)
  expect drawn(knobs, (9, 3)).text().contains("▲")
}

test "on a wide screen, the ruler ends where the trace does" {
  expect drawn(Scope.new(), (200, 6)).text().lines()[4].trim().char_count() == 128
}
