import random
import ./cells { Cell }
import ./puzzle { trace_steps }

// Has an echo on both days at 2 m, a new one downward at 5 m, and one that's gone at 8 m.
fn sample_point() -> TestPoint {
  var today = List.filled(trace_steps, 0), installed = List.filled(trace_steps, 0)
  (today[4], installed[4]) = (500_000_000, 500_000_000)
  today[10] = -333_333_333
  installed[16] = 222_222_222
  TestPoint { spot: 0, price: 0, distances: [], today, installed }
}

// Draws with following off.
fn drawn(knobs: Scope, point: TestPoint, size: (Int, Int), flags: [Flag] = []) -> Frame {
  var frame = Frame.new(size)
  draw(edit frame, knobs, point, flags, reach_in(frame.rows, frame.rows))
  frame
}

test "echoes stand over their distances, upward or downward" {
  expect drawn(Scope.new(), sample_point(), (21, 6)).text().lines().map(line => line.trim_end())
    == [
      " +500mV ┊ ⡆",
      "        ┊ ⡇     ⡆",
      "      0 ⠉⠉⠉⠉⠉⡏⠉⠉⠉⠉⠉⠉⠉",
      " -500mV ┊    ⠃",
      "        ▲─────────┬──",
      " metres 0         10",
    ]
}

test "the overlay colors an echo by the day that has it" {
  runs = drawn(Scope.new(), sample_point(), (21, 6)).runs()
  expect runs[1].first_where(run => run.text.contains("⡇"))?.style == styles.signal
  expect runs[1].first_where(run => run.text.contains("⡆"))?.style == styles.installed_only
  expect runs[3].first_where(run => run.text.contains("⠃"))?.style == styles.today_only
}

test "the cursor is in sight at any size and zoom" (columns: u8, rows: u8, metres: scope.Metres) {
  var knobs = Scope.new()
  knobs.move_cursor_to(metres)
  knobs.turn_zoom(each(-1..=2))
  expect drawn(knobs, sample_point(), (Int(columns), rows % 20)).text().contains("▲")
    == (columns > 8 and rows % 20 > 2)
}

test "the readout gives the time, the distance and the heights" {
  var knobs = Scope.new()
  knobs.move_cursor_to(5)
  expect readout(knobs, sample_point())
    == "step 10 = 5 m   today -333.33   installed 0   change -333.33 mV"
  expect readout(knobs, TestPoint { ..sample_point(), installed: none })
    == "step 10 = 5 m   today -333.33 mV"
}

test "a plot one column wide follows the cursor" {
  var knobs = Scope.new()
  knobs.move_cursor_to(1)
  expect drawn(knobs, sample_point(), (9, 3)).text().contains("▲")
}

test "on a wide screen, the ruler ends where the trace does" {
  expect drawn(Scope.new(), sample_point(), (200, 6)).text().lines()[4].trim().char_count() == 128
}

// `zoom` is the number of clicks from where the knob starts.
fn knobs_at(metres: Int, zoom: Int) -> Scope {
  var knobs = Scope.new()
  knobs.move_cursor_to(metres)
  knobs.turn_zoom(zoom)
  knobs
}

// Has just one echo, with these heights.
fn echo_at(metres: Int, height_today: Int, height_installed: Int) -> TestPoint {
  var today = List.filled(trace_steps, 0), installed = List.filled(trace_steps, 0)
  (today[2 * metres], installed[2 * metres]) = (height_today, height_installed)
  TestPoint { spot: 0, price: 0, distances: [], today, installed }
}

// Has just one echo, which is new and reaches the edge of the plot.
fn lone_echo(metres: Int, sign: Int) -> TestPoint { echo_at(metres, sign * 500_000_000, 0) }

fn columns_where(row: [Cell], matches: fn(Char) -> Bool) -> List<Int> {
  List.filled_by(row.size, column => Int(column)).filter(column => matches(row[column].glyph))
}

fn is_braille(glyph: Char) -> Bool { glyph is '⠁'..='⣿' }

test "a scrolled trace keeps its echoes and flags over their distances" {
  frame = drawn(knobs_at(65, 0), lone_echo(70, 1), (29, 6), [Flag { metres: 58, symbol: "M" }])
  expect frame.text().lines().map(line => line.trim_end()) == [
    " +500mV           ┊    ⡆",
    "                  ┊    ⡇",
    "      0 ⠉⠉⠉⠉⠉⠉⠉⠉⠉⠉⠉⠉⠉⠉⠉⠉⠉⠉⠉⠉⠉",
    " -500mV           ┊",
    "        ───M─┬────▲────┬─────",
    " metres      60        70",
  ]
}

test "at every distance and zoom, an echo stands over the cursor that measures it" {
  (zoom, sign) = (each(-1..=2), each(1, -1))
  for metres in 0..=127 {
    rows = cells.of(drawn(knobs_at(metres, zoom), lone_echo(metres, sign), (40, 6)))
    cursor = columns_where(rows[4], glyph => glyph == '▲')[0]
    (tip, far_side) = if sign > 0 { (0, 3) } else { (3, 0) }

    // At full zoom, a time step is two columns wide.
    covered: List<Int> = if zoom == 2 { [cursor, cursor + 1] } else { [cursor] }
    expect columns_where(rows[tip], is_braille) == covered
    expect columns_where(rows[far_side], is_braille).is_empty()
  }
}

test "at every distance and zoom, the ruler's numbers agree with the cursor" {
  (zoom, columns_in_ten_metres) = each((-1, 5), (0, 10), (1, 20), (2, 40))
  for metres in 0..=127 {
    rows = cells.of(drawn(knobs_at(metres, zoom), sample_point(), (60, 3)))
    cursor = columns_where(rows[1], glyph => glyph == '▲')[0]
    digits = columns_where(rows[2], glyph => glyph.is_digit())
    starts = digits.filter(column => not digits.has(column - 1))
    line = rows[2].map(cell => "{cell.glyph}").join("")
    numbers = line.words().filter_map(word => word.to_int())
    expect numbers.size >= 2 and starts.all(column => rows[1][column].glyph is '┬' | '▲')
    zero = cursor - metres * columns_in_ten_metres / 10
    expect starts == numbers.map(number => zero + number * columns_in_ten_metres / 10)
  }
}

test "the readout's change is today less installation day, rounded to a hundredth" {
  var point = sample_point()
  point.today[16] = 100_005_000
  expect readout(knobs_at(8, 0), point)
    == "step 16 = 8 m   today +100.01   installed +222.22   change -122.22 mV"
}

// Tries a frame of this many rows with following off, and with it on.
fn each_reach(rows: Size) -> Reach { reach_in(rows, full_rows: rows + each(0, 2)) }

// Returns the colors of the cells that show more than a silent trace would.
fn echo_styles(knobs: Scope, point: TestPoint, rows: Int, reach: Reach) -> List<Style> {
  var frame = Frame.new((20, rows))
  draw(edit frame, knobs, point, [], reach)
  silent_cells = cells.of(drawn(knobs, echo_at(0, 0, 0), (20, rows)))
  var found = List<Style>()
  for row, line in cells.of(frame) {
    for column, cell in line {
      if cell.glyph != silent_cells[row][column].glyph { found.push_unique(cell.style) }
    }
  }

  found
}

test "the overlay calls an echo the same only if the difference shows nothing there" (seed: u32) {
  var rng = random.new(seed)
  (metres, rows) = (rng.between(0, 127), rng.between(3, 40))
  reach = each_reach(rows)
  installed = rng.between(-500_000_000, 500_000_000) >> rng.below(10)
  today = installed + (rng.between(-500_000_000, 500_000_000) >> rng.below(10))
  (point, unchanged) = (echo_at(metres, today, installed), echo_at(metres, today, today))
  taller = if today.abs() > installed.abs() { styles.today_only } else { styles.installed_only }

  var overlay = knobs_at(metres, rng.between(-1, 2))
  overlay.turn_gain(-1)
  for _ in 0..10 {
    var difference = copy overlay
    difference.next_mode()
    colors = echo_styles(overlay, point, rows, reach)
    if not echo_styles(difference, point, rows, reach).is_empty() {
      expect colors.any(color => color != styles.signal)
    }

    if today.sign() == installed.sign() {
      expect colors.all(color => color == styles.signal or color == taller)
    }

    expect echo_styles(overlay, unchanged, rows, reach).all(color => color == styles.signal)
    overlay.turn_gain(1)
  }
}

// The heights are in tenths of a dot, so they fall on each side of where one rounds to a dot.
test "the smallest change that the difference draws is in the overlay too, and ] stops there" (
  gain: u8,
  rows: u8,
) {
  var overlay = knobs_at(0, each(-1..=2))
  overlay.turn_gain(Int(gain) % 10 - 1)
  frame_rows = 6 + Int(rows) % 30
  reach = each_reach(frame_rows)
  tenth = overlay.full_scale_millivolts() * 100_000 / reach.full
  for today in [-4, -3, -1, 0, 1, 3, 4] {
    for installed in [-4, -3, -1, 0, 1, 3, 4] {
      point = echo_at(2, today * tenth, installed * tenth)
      var difference = copy overlay, jumped = copy overlay
      difference.next_mode()
      is_drawn = not echo_styles(difference, point, frame_rows, reach).is_empty()
      taller = if today.abs() >= installed.abs() { today } else { installed }
      color = if taller == today { styles.today_only } else { styles.installed_only }
      expect echo_styles(overlay, point, frame_rows, reach) == if is_drawn { [color] } else { [] }

      var frame = Frame.new((20, frame_rows)), one_dot = Frame.new((20, frame_rows))
      draw(edit frame, overlay, point, [], reach)
      draw(edit one_dot, overlay, echo_at(2, taller.sign() * 6 * tenth, 0), [], reach)
      expect (frame.text() == one_dot.text()) == (is_drawn or taller == 0)

      jumped.jump_to_echo(point, 1, reach)
      expect jumped.cursor == if is_drawn { 2 } else { 0 }
    }
  }
}

// Has echoes at every metre. Many are missing on one day, or the same on both.
fn crowded_point(edit rng: random.Rng) -> TestPoint {
  var point = echo_at(0, 0, 0), installed = List.filled(trace_steps, 0)
  for metres in 0..=127 {
    heights = List.filled_by(2, _ => rng.between(-600_000_000, 600_000_000) >> rng.below(6)) + [0]
    point.today[2 * metres] = heights[rng.below(3)]
    installed[2 * metres] = heights[rng.below(3)]
  }

  TestPoint { ..point, installed }
}

// At the next zoom, each metre has a column to itself.
test "a cell that two metres share has a day's color only if neither has the other's" (seed: u32) {
  var rng = random.new(seed)
  point = crowded_point(edit rng)
  (rows, gain) = (rng.between(3, 40), rng.between(-1, 8))
  reach = each_reach(rows)
  [together, apart] = [-1, 0].map(zoom => {
    var knobs = knobs_at(0, zoom), frame = Frame.new((8 + 128, rows))
    knobs.turn_gain(gain)
    draw(edit frame, knobs, point, [], reach)
    cells.of(frame)
  }) else panic("there are two zooms")

  for row in 0..rows - 2 {
    for column in 0..64 {
      alone = apart[row][8 + 2 * column..10 + 2 * column].filter(cell => is_braille(cell.glyph))
      cell = together[row][8 + column]
      expect is_braille(cell.glyph) == not alone.is_empty()
      if alone.is_empty() { continue }

      has_today = alone.any(metre => metre.style == styles.today_only)
      has_installed = alone.any(metre => metre.style == styles.installed_only)
      expect (cell.style == styles.today_only) == (has_today and not has_installed)
      expect (cell.style == styles.installed_only) == (has_installed and not has_today)
      expect (cell.style == styles.signal) == not (has_today or has_installed)
      expect (cell.style == styles.mixed) == (has_today and has_installed)
    }
  }
}
