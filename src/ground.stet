// Paints a map's cells in their shades.
import markup
import ./grid { Grid, Point }
import ./layout { cell_size }
import ./palette
import ./shades { Shade }

// Draws the cells, with a rectangle for each run of cells in a row.
pub fn paint_all(grid: Grid, cells: [Shade]) -> List<Html> {
  var outlines = Map<Text, Text>()
  for y in 0..grid.height {
    var x = 0
    for run in cells[y * grid.width..(y + 1) * grid.width].chunks_by(shade => shade) {
      outlines.get_or_insert(run[0].color(), "").add(rectangle(x, y, run.size))
      x += run.size
    }
  }

  paint(grid, outlines)
}

// Draws these cells again, or the bare page for any that are off the map.
pub fn repaint(grid: Grid, cells: [Shade], places: [Point]) -> List<Html> {
  var outlines = Map<Text, Text>()
  for place in places {
    color = if grid.has(place) { cells[grid.cell_at(place)].color() } else { palette.paper }
    outlines.get_or_insert(color, "").add(rectangle(place.x, place.y, 1))
  }

  paint(grid, outlines)
}

fn rectangle(x: Int, y: Int, width: Int) -> Text { "M{x} {y}h{width}v1h-{width}z" }

// Draws one path for each color.
fn paint(grid: Grid, outlines: Map<Text, Text>) -> List<Html> {
  var paths = List<Html>()
  for color, outline in outlines {
    paths.push(
      "<path transform='scale({cell_size(grid)})' shape-rendering='crispEdges' fill='{color}' d='{outline}'/>\n"
    )
  }

  paths
}
