// The lists that the command prints.
import unicode
import ./flood { Flood }
import ./houses { Outlook }

// The lowest river level that wets each cell, laid out like the survey's ground heights.
pub fn levels(flood: Flood) -> Text {
  cells = List.filled_by(flood.surface.size, cell => flood.wet_from(cell))
  highest = cells.max() else panic("a grid has at least one cell")
  rows = cells.chunks(flood.grid.width).map(row => row.map(level => "{level}"))
  "# The lowest river level, in cm on the gauge, at which water reaches each cell.\n"
    + "# The whole map is under water from {highest} cm.\n"
    + unicode.format_table(rows, List.filled(flood.grid.width, unicode.Align.right))
}

pub fn house_list(outlooks: [Outlook]) -> Text {
  var rows: List<List<Text>> = [
    ["No.", "House", "Floor", "Water beneath", "Path lost", "Floor wet"],
  ]
  for index, outlook in outlooks {
    rows.push([
      "{index + 1}",
      outlook.house.name,
      "{outlook.house.floor}",
      "{outlook.water_beneath}",
      if outlook.path_lost is some(level) { "{level}" } else { "no path" },
      "{outlook.floor_wet}",
    ])
  }

  "# Each floor's height, and the lowest river level at which each thing happens, in cm on the gauge.\n"
    + unicode.format_table(rows, [:right, :left, :right, :right, :right, :right])
}
