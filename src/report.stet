// The lists that the command prints.
import unicode
import ./flood { Flood }
import ./grid { Grid, Point }
import ./houses { Forecast, Outlook }
import ./marks { Event, Mark }

const max_places = 3

// The lowest river level that wets each cell, laid out like the survey's ground heights.
pub fn levels(flood: Flood) -> Text {
  cells = List.filled_by(flood.surface.size, cell => flood.wet_from(cell))
  highest = cells.max() else panic("a grid has at least one cell")
  rows = cells.chunks(flood.grid.width).map(row => row.map(level => "{level}"))
  "# The lowest river level, in cm on the gauge, at which water reaches each cell.\n"
    + "# The whole map is under water from {highest} cm.\n"
    + unicode.format_table(rows, List.filled(flood.grid.width, unicode.Align.right))
}

pub fn house_list(outlooks: [Outlook]) -> Text {
  var rows: List<List<Text>> = [
    ["No.", "House", "Floor", "Water beneath", "Path lost", "Floor wet"],
  ]
  for index, outlook in outlooks {
    rows.push([
      "{index + 1}",
      outlook.house.name,
      "{outlook.house.floor}",
      "{outlook.water_beneath}",
      if outlook.path_lost is some(level) { "{level}" } else { "no path" },
      "{outlook.floor_wet}",
    ])
  }

  "# Each floor's height, and the lowest river level at which each thing happens, in cm on the gauge.\n"
    + unicode.format_table(rows, [:right, :left, :right, :right, :right, :right])
}

pub fn mark_list(forecast: Forecast, found: [Mark]) -> Text {
  var lines = no_path_lines(forecast)
  for mark in found {
    lines.push(mark_heading(mark))
    for event in mark.events { lines.push("  {event_line(forecast, event)}") }
  }

  // A table of one column makes a name safe to print, just as in the list of houses.
  "# What happens at each mark on the gauge.\n"
    + unicode.format_table(lines.map(line => [line]), [])
}

pub fn no_path_lines(forecast: Forecast) -> List<Text> {
  forecast.outlooks
    .filter(outlook => outlook.path_lost is none)
    .map(outlook => "No path: {outlook.house.name}")
}

pub fn mark_heading(mark: Mark) -> Text {
  "{mark.level} cm: wet cells {mark.totals.wet_cells}, "
    + "houses with no dry path {mark.totals.cut_off_houses}, wet floors {mark.totals.wet_floors}"
}

pub fn event_line(forecast: Forecast, event: Event) -> Text {
  (grid, homes) = (forecast.plain.grid, forecast.plain.houses[..])
  match event {
    :sudden_flood(surge) => "Sudden flood: {surge.cell_count} cells, up to {surge.depth} cm deep, "
      + "entering at {places(grid, surge.inlets)}"
    :refuge_lost(cells) => "Refuge lost: {places(grid, cells)}"
    :water_beneath(house) => "Water beneath: {homes[house].name}"
    :path_lost(house, cut) => "Path lost: {homes[house].name}, cut at {places(grid, cut)}"
    :floor_wet(house) => "Floor wet: {homes[house].name}"
  }
}

fn places(grid: Grid, cells: [Int]) -> Text {
  named = cells.first_items(max_places).map(cell => place_name(grid.point_of(cell)))
  more = if cells.size > max_places { " and {cells.size - max_places} more" } else { "" }
  named.join(" ") + more
}

// A place as the survey gives it, where the top left cell is 1,1.
fn place_name(point: Point) -> Text { "{point.x + 1},{point.y + 1}" }
