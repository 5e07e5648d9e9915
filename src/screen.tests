// What a player sees, with a name for each part of the workbench. Two screens are equal only if
// every glyph and color is.
import extra/tui { Frame, Run, Style }
import ./cells { Cell }

// The layout is written out here, and not taken from the code that draws it.
const heading_row = 10
const gutter = 8

pub type Screen {
  pub readonly text: Text,
  runs: List<List<Run>>,
  columns: Size,
  is_following: Bool,
}

pub fn Screen.new(frame: Frame, is_following: Bool) -> Screen {
  Screen { text: frame.text(), runs: frame.runs(), columns: frame.columns, is_following }
}

pub fn Screen.contains(self, text: Str) -> Bool { @text.contains(text) }
pub fn Screen.lines(self) -> List<Text> { @text.lines().map(line => "{line.trim_end()}") }

pub fn Screen.style_of(self, text: Str) -> Style? {
  @runs.flat_map(row => row).first_where(run => run.text.contains(text))?.style
}

fn Screen.line(self, row: Int) -> Text { @text.lines()[row].trim_end() }

// The bottom row is 1.
fn Screen.row_from_bottom(self, count: Int) -> Int { @runs.size - count }

// Under the ruler are its numbers, the readout, two lines if following, the advice and the footer.
fn Screen.ruler_row(self) -> Int {
  @row_from_bottom(if @is_following { 7 } else { 5 })
}

// Returns the floor plan, without the list of test points beside it.
pub fn Screen.plan(self) -> List<Text> {
  @lines()[1..heading_row].map(line => line.char_list()[1..54].map(glyph => "{glyph}").join(""))
}

pub fn Screen.header(self) -> Text { @line(0) }
pub fn Screen.heading(self) -> Text { @line(heading_row) }
pub fn Screen.plot_top(self) -> Text { @line(heading_row + 1) }
pub fn Screen.plot_bottom(self) -> Text { @line(@ruler_row() - 1) }
pub fn Screen.ruler(self) -> Text { @line(@ruler_row()) }
pub fn Screen.ruler_numbers(self) -> Text { @line(@ruler_row() + 1) }
pub fn Screen.readout(self) -> Text { @line(@ruler_row() + 2) }
pub fn Screen.advice(self) -> Text { @line(@row_from_bottom(2)) }
pub fn Screen.footer(self) -> Text { @line(@row_from_bottom(1)) }

// These two lines are there while following.
pub fn Screen.summary(self) -> Text { @line(@row_from_bottom(4)) }
pub fn Screen.path(self) -> Text { @line(@row_from_bottom(3)) }

// Returns the plot's cells by row and then column, without the heights beside it.
pub fn Screen.plot(self) -> List<List<Cell>> {
  @runs[heading_row + 1..@ruler_row()].map(row => copy cells.of_row(row, @columns)[gutter..])
}

// Returns its cells from the top down. In 22 rows, the line runs along the top of the fourth cell,
// or of the third while following.
pub fn Screen.plot_column(self, column: Int) -> List<Cell> { @plot().map(row => row[column]) }

pub fn Screen.flag_style(self, symbol: Str) -> Style? {
  @runs[@ruler_row()].first_where(run => run.text == symbol)?.style
}

pub fn number_after(text: Str, label: Str) -> Int? {
  rest = try text.cut_text(label).1
  (try rest.words().first()).trim_suffix(",").to_int()
}

pub fn Screen.pay(self) -> Int { number_after(@header(), "Pay $") else panic("no pay") }
pub fn Screen.cursor(self) -> Int { number_after(@readout(), " = ") else panic("no readout") }
pub fn Screen.is_asking(self) -> Bool { @contains("y/n") }

// Returns each marked trace's number and metres, from the list of test points.
pub fn Screen.marks(self) -> List<(Int, Int)> {
  var marks = List<(Int, Int)>()
  for number, line in @lines()[1..heading_row] {
    if number_after(line, " M ") is some(metres) { marks.push((number, metres)) }
  }

  marks
}
