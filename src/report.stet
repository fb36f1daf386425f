// The lists that the command prints.
import unicode
import ./flood { Flood }

// The lowest river level that wets each cell, laid out like the survey's ground heights.
pub fn levels(flood: Flood) -> Text {
  cells = List.filled_by(flood.surface.size, cell => flood.wet_from(cell))
  highest = cells.max() else panic("a grid has at least one cell")
  rows = cells.chunks(flood.grid.width).map(row => row.map(level => "{level}"))
  "# The lowest river level, in cm on the gauge, at which water reaches each cell.\n"
    + "# The whole map is under water from {highest} cm.\n"
    + unicode.format_table(rows, List.filled(flood.grid.width, unicode.Align.right))
}
