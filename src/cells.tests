// Reads a frame back cell by cell, as a player would see it.
import extra/tui { Frame, Run, Style }

pub data Cell { glyph: Char, style: Style }

// Returns the cells by row and then column.
pub fn of(frame: Frame) -> List<List<Cell>> {
  frame.runs().map(runs => of_row(runs, frame.columns))
}

pub fn of_row(runs: [Run], columns: Size) -> List<Cell> {
  var row =
    runs.flat_map(run => run.text.char_list().map(glyph => Cell { glyph, style: run.style }))
  row.grow_to(columns, Cell { glyph: ' ', style: Style {} })
  row
}
