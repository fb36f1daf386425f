// The map's cells, and the lines that are drawn across them.

// A cell's position, counted from 0 at the top left.
pub data Point { x: Int, y: Int }

// Cells are numbered row by row, so a list with an item for each cell is a layer of the map.
pub data Grid { width: Size, height: Size } where width > 0, height > 0

pub fn Grid.cell_count(self) -> Int { @width * @height }

pub fn Grid.has(self, point: Point) -> Bool { 0 <= point.x < @width and 0 <= point.y < @height }

pub fn Grid.cell_at(self, point: Point) -> Int {
  require @has(point)

  point.y * @width + point.x
}

// Whether two cells are one column or one row apart, and not both.
pub spec fn share_edge(grid: Grid, a: Int, b: Int) -> Bool {
  opaque
  columns_apart = (a % grid.width - b % grid.width).abs()
  rows_apart = (a / grid.width - b / grid.width).abs()
  columns_apart + rows_apart == 1
}

pub spec data Route { cells: List<Int> }

// Whether a route goes from one of `starts` to `end`, stays on the map and only crosses edges.
pub spec fn leads_to(grid: Grid, route: Route, starts: [Int], end: Int) -> Bool {
  cells = route.cells
  cells.size > 0
    and starts.has(cells[0])
    and cells[cells.size - 1] == end
    and (every cell in cells { 0 <= cell < grid.width * grid.height })
    and (every at in 1..cells.size { share_edge(grid, cells[at - 1], cells[at]) })
}

// The cells that share an edge with this one. Cells that only touch at a corner are left out on
// purpose: otherwise water would leak between the cells of a diagonal ridge.
pub fn Grid.neighbors(self, cell: Size) -> [Int?; 4] {
  require cell < @cell_count()
  claim every other: Int {
    result.has(other) == (0 <= other < @cell_count() and share_edge(self, cell, other))
  }

  column = cell % @width
  [
    if cell >= @width { cell - @width } else { none },
    if column > 0 { cell - 1 } else { none },
    if column + 1 < @width { cell + 1 } else { none },
    if cell + @width < @cell_count() { cell + @width } else { none },
  ]
}

// The cells under a line through these points. A cell may be listed more than once.
pub fn Grid.cells_along(self, line: [Point]) -> List<Int> {
  var cells = line.map(point => @cell_at(point))
  for at in 1..line.size {
    for point in trace(line[at - 1], line[at]) { cells.push(@cell_at(point)) }
  }

  cells
}

// Returns each cell that the straight line between two cells' centers passes through. Each shares
// an edge with the next, so that a path can be walked, and two lines can't cross without sharing a
// cell. Where the line goes exactly through a corner, it takes the upper cell, whichever end it's
// drawn from. So a path that follows part of an embankment stays on its crest.
fn trace(from: Point, to: Point) -> List<Point> {
  (top, bottom) = if from.y <= to.y { (from, to) } else { (to, from) }
  columns = (bottom.x - top.x).abs()
  rows = bottom.y - top.y
  direction = (bottom.x - top.x).sign()

  var points: List<Point> = [top], across = 0, down = 0
  while across < columns or down < rows {
    meets_side_first = (2 * across + 1) * rows <= (2 * down + 1) * columns
    if meets_side_first { across += 1 } else { down += 1 }
    points.push(Point { x: top.x + direction * across, y: top.y + down })
  }

  points
}
