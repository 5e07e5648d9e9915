// Draws a trace in braille, which has two dots across and four down in each cell.
import extra/tui { Frame, Run, Style }
import ./puzzle { TestPoint }
import ./scope { Reach, Scope, last_metre, steps_per_metre }
import ./styles

// The columns that label the heights.
const gutter = 8

// The rows below the plot.
const ruler_rows = 2

// The bit of each dot in a braille character, by its column and then its row.
const braille_bits = [[1, 2, 4, 64], [8, 16, 32, 128]]
const blank_braille = 0x2800

// The part of the trace that's on the screen. `scrolled` columns are off to its left.
type Window { scrolled: Int, dots_per_metre: Int, columns: Size, rows: Size }

// Keeps the cursor in the middle, except near the ends of the trace. It's no wider than the trace.
fn Window.new(scope: Scope, room: Size, rows: Size) -> Window {
  dots_per_metre = scope.dots_per_metre()
  trace_columns = (last_metre + 1) * dots_per_metre / 2
  columns = min(room, trace_columns)
  furthest = trace_columns - columns
  scrolled = (scope.cursor * dots_per_metre / 2 - columns / 2).clamp(0, furthest)
  Window { scrolled, dots_per_metre, columns, rows }
}

// Returns the frame's column for a distance, or none if that's out of sight.
fn Window.column_of(self, metres: Int) -> Int? {
  column = metres * @dots_per_metre / 2 - @scrolled
  if 0 <= column < @columns { gutter + column } else { none }
}

// Returns the time step that's drawn on the left (0) or right (1) side of one of the plot's
// columns. A metre's dots are shared between its two steps. At the widest zoom it has only one, and
// so the odd steps are skipped, which never have an echo.
fn Window.step_at(self, column: Int, side: Int) -> Int {
  dots_from_start = 2 * (@scrolled + column) + side
  dots_from_start * steps_per_metre / @dots_per_metre
}

// Returns the plot's reach in a frame of `rows`, which has `full_rows` when following is off.
pub fn reach_in(rows: Size, full_rows: Size) -> Reach {
  Reach { drawn: dots_to_edge(rows), full: dots_to_edge(full_rows) }
}

// Half of the plot's dots are on each side, but the line takes one from the lower half.
fn dots_to_edge(rows: Size) -> Size { max(2 * (rows - ruler_rows) - 1, 0) }

// A symbol on the ruler.
pub data Flag { metres: Int, symbol: Text }

// `reach` is what `reach_in` gives for this frame's rows.
pub fn draw(edit frame: Frame, scope: Scope, point: TestPoint, flags: [Flag], reach: Reach) {
  if frame.columns <= gutter or frame.rows <= ruler_rows { return }
  window = Window(scope, frame.columns - gutter, frame.rows - ruler_rows)
  cursor = window.column_of(scope.cursor) else panic("the window follows the cursor")
  for row in 0..window.rows { frame.put(cursor, row, "┊", styles.cursor) }
  for column in 0..window.columns {
    left = scope.bars(point, window.step_at(column, side: 0), reach)
    right = scope.bars(point, window.step_at(column, side: 1), reach)
    for row in 0..window.rows { draw_cell(edit frame, window, column, row, [left, right]) }
  }

  limit = scope.full_scale_millivolts()
  for (row, label) in [(0, "+{limit}mV"), (window.rows / 2, "0"), (window.rows - 1, "-{limit}mV")] {
    frame.put(0, row, label.pad_start(gutter - 1), styles.faint)
  }

  draw_ruler(edit frame, window)
  frame.put(cursor, window.rows, "▲", styles.cursor)
  for flag in flags {
    column = window.column_of(flag.metres) else continue
    frame.put(
      column,
      window.rows,
      flag.symbol,
      if column == cursor { styles.lit } else { styles.suspect },
    )
  }
}

// `bars` has the front and back bars for each side of the column.
fn draw_cell(edit frame: Frame, window: Window, column: Int, row: Int, bars: [(Int, Int); 2]) {
  // A cell is four dots tall, and the line is halfway down the plot.
  top = 2 * window.rows - 4 * row
  var dots = 0, has_today = false, has_installed = false
  for side, (front_bar, back_bar) in bars {
    front = bar_bits(side, top, front_bar)
    back = bar_bits(side, top, back_bar)
    dots |= front | back

    // Each side is judged alone, since at the widest zoom it's a metre of its own. Only the
    // overlay's bars differ, and it has today in front. So a side is today's if today has any dot
    // of its own, and otherwise the extra dots make it installation day's.
    if front == back { continue }
    if covers(back, front) { has_installed = true } else { has_today = true }
  }

  if dots == 0 { return }
  glyph = Char.of(u32(blank_braille + dots)) else panic("every braille pattern is a character")
  frame.put(gutter + column, row, "{glyph}", cell_style(has_today, has_installed))
}

// Whether every one of the `inner` dots is among the `outer` ones.
fn covers(outer: Int, inner: Int) -> Bool { (outer | inner) == outer }

table cell_style(has_today: Bool, has_installed: Bool) -> Style {
  false | false => styles.signal
  true  | false => styles.today_only
  false | true  => styles.installed_only
  true  | true  => styles.mixed
}

// Says what the overlay's colors mean. A cell can be mixed only if two metres share it.
pub fn legend(scope: Scope) -> List<Run> {
  var runs: List<Run> = [
    Run { text: "   ⡇same", style: styles.signal },
    Run { text: "  ⡇today", style: styles.today_only },
    Run { text: "  ⡇installation day", style: styles.installed_only },
  ]

  if scope.is_at_widest_zoom() { runs.push(Run { text: "  ⡇mixed", style: styles.mixed }) }
  runs
}

// Returns the dots that a bar from the baseline covers on one side of a cell, whose top dot is
// `top` dots above the baseline.
fn bar_bits(side: Int, top: Int, bar: Int) -> Int {
  var bits = 0
  for down, bit in braille_bits[side] {
    if min(bar, 0) <= top - down <= max(bar, 0) { bits |= bit }
  }

  bits
}

fn draw_ruler(edit frame: Frame, window: Window) {
  frame.put(gutter, window.rows, "─".repeat(window.columns), styles.faint)
  frame.put(0, window.rows + 1, "metres".pad_start(gutter - 1), styles.faint)
  for metres in 0..=last_metre by if window.dots_per_metre <= 2 { 10 } else { 5 } {
    column = window.column_of(metres) else continue
    frame.put(column, window.rows, "┬", styles.faint)
    label = "{metres}"
    if column + label.size <= frame.columns {
      frame.put(column, window.rows + 1, label, styles.faint)
    }
  }
}

// Gives the heights at the cursor.
pub fn readout(scope: Scope, point: TestPoint) -> Text {
  step = scope.cursor_step()
  today = "step {step} = {scope.cursor} m   today {millivolts(point.today[step])}"
  installed = point.installed else return "{today} mV"
  change = point.today[step] - installed[step]
  "{today}   installed {millivolts(installed[step])}   change {millivolts(change)} mV"
}

pub fn millivolts(height: Int) -> Text {
  hundredths = (height.abs() + 5_000) / 10_000
  if hundredths == 0 { return "0" }
  "{if height < 0 { "-" } else { "+" }}{hundredths / 100}.{(hundredths % 100).zero_pad(2)}"
}
