// The map's cells, and the lines that are drawn across them.
import graph

part proofs/grid

// A cell's position, counted from 0 at the top left.
pub data Point { x: Int, y: Int }

// Cells are numbered row by row, so a list with an item for each cell is a layer of the map.
pub data Grid { width: Size, height: Size } where width > 0, height > 0

pub fn Grid.cell_count(self) -> Int { @width * @height }

pub fn Grid.has(self, point: Point) -> Bool { 0 <= point.x < @width and 0 <= point.y < @height }

pub spec fn number_of(grid: Grid, point: Point) -> Int { point.y * grid.width + point.x }

pub fn Grid.cell_at(self, point: Point) -> Int {
  require @has(point)
  claim result == number_of(self, point) and 0 <= result < @width * @height
  claim result % @width == point.x and result / @width == point.y

  point.y * @width + point.x
}

pub fn Grid.point_of(self, cell: Size) -> Point {
  require cell < @cell_count()
  claim @has(result) and number_of(self, result) == cell

  Point { x: cell % @width, y: cell / @width }
}

// Whether two cells are one column or one row apart, and not both.
pub spec fn share_edge(grid: Grid, a: Int, b: Int) -> Bool {
  opaque
  columns_apart = (a % grid.width - b % grid.width).abs()
  rows_apart = (a / grid.width - b / grid.width).abs()
  columns_apart + rows_apart == 1
}

pub spec data Route { cells: List<Int> }

// Whether a route goes from one of `starts` to `end`, stays on the map and only crosses edges.
pub spec fn leads_to(grid: Grid, route: Route, starts: [Int], end: Int) -> Bool {
  cells = route.cells
  cells.size > 0
    and starts.has(cells[0])
    and cells[cells.size - 1] == end
    and (every cell in cells { 0 <= cell < grid.width * grid.height })
    and (every at in 1..cells.size { share_edge(grid, cells[at - 1], cells[at]) })
}

// The cells that share an edge with this one. Cells that only touch at a corner are left out on
// purpose: otherwise water would leak between the cells of a diagonal ridge.
pub fn Grid.neighbors(self, cell: Size) -> [Int?; 4] {
  require cell < @cell_count()
  claim every other: Int {
    result.has(other) == (0 <= other < @cell_count() and share_edge(self, cell, other))
  }

  column = cell % @width
  [
    if cell >= @width { cell - @width } else { none },
    if column > 0 { cell - 1 } else { none },
    if column + 1 < @width { cell + 1 } else { none },
    if cell + @width < @cell_count() { cell + @width } else { none },
  ]
}

// Whether each cell's `first` has the same value as it, and neighbors with one value share theirs.
pub spec fn are_stretches<T: Equal>(grid: Grid, values: [T?], firsts: [Size]) -> Bool {
  firsts.size == values.size
    and (every cell, first in firsts { first < values.size and values[first] == values[cell] })
    and every cell, value in values {
      every next in 0..values.size {
        if value is not none and values[next] == value and share_edge(grid, cell, next) {
          firsts[next] == firsts[cell]
        }
      }
    }
}

// For each cell, the first cell of its stretch in reading order. Cells that share an edge and have
// the same value are in one stretch, and a cell with no value is by itself.
pub fn Grid.stretches<T: Equal>(self, values: [T?]) -> List<Size> {
  require values.size == @cell_count()
  claim are_stretches(self, values, result)

  var sets = graph.UnionFind()
  for cell, value in values {
    invariant keeps_values_apart(sets, values)
    invariant every done in 0..cell {
      every next in 0..values.size {
        if values[done] is not none
            and values[next] == values[done]
            and share_edge(self, done, next) {
          sets.smallest_in_set(next) == sets.smallest_in_set(done)
        }
      }
    }

    if value is none { continue }
    for neighbor in @neighbors(cell) {
      if neighbor is some(next) and values[next] == value { _ = sets.union(cell, next) }
    }
  }

  sets.labels(values.size)
}

spec fn keeps_values_apart<T: Equal>(sets: graph.UnionFind, values: [T?]) -> Bool {
  every cell, value in values {
    0 <= sets.smallest_in_set(cell) < values.size and values[sets.smallest_in_set(cell)] == value
  }
}

// How far along a straight line a spot is.
pub spec data Fraction { part: Int, whole: Int }

// Whether the spot at `share` of the way between two cells' centers is inside the cell `place`, or
// is exactly on one of its two lower corners. Distances are multiplied up to keep them whole.
pub spec fn lands_on(from: Point, to: Point, share: Fraction, place: Point) -> Bool {
  right = 2 * ((from.x - place.x) * share.whole + (to.x - from.x) * share.part)
  below = 2 * ((from.y - place.y) * share.whole + (to.y - from.y) * share.part)
  share.whole > 0
    and 0 <= share.part <= share.whole
    and ((right.abs() < share.whole and below.abs() < share.whole)
      or (right.abs() == share.whole and below == share.whole))
}

pub spec fn passes_through(from: Point, to: Point, place: Point) -> Bool {
  opaque
  any share: Fraction { lands_on(from, to, share, place) }
}

// Whether a line that runs straight from each of these points to the next covers the cell.
pub spec fn covers(line: [Point], place: Point) -> Bool {
  line.has(place) or any at in 1..line.size { passes_through(line[at - 1], line[at], place) }
}

// Whether the line stays on the map, and `cells` are just the cells that it covers.
pub spec fn is_drawing(grid: Grid, line: [Point], cells: [Int]) -> Bool {
  (every cell in cells { 0 <= cell < grid.width * grid.height }) and every place: Point {
    covers(line, place) == (grid.has(place) and cells.has(number_of(grid, place)))
  }
}

// The cells under a line through these points. A cell may be listed more than once.
pub fn Grid.cells_along(self, line: [Point]) -> List<Int> {
  claim is_drawing(self, line, result)

  var places = copy line
  for at in 1..line.size {
    invariant every place: Point {
      places.has(place)
        == (line.has(place)
          or any done in 1..at { passes_through(line[done - 1], line[done], place) })
    }

    places.append(trace(line[at - 1], line[at]))
  }

  places.map(place => @cell_at(place))
}

// Returns each cell that the straight line between two cells' centers passes through. Each shares
// an edge with the next, so that a path can be walked, and two lines can't cross without sharing a
// cell. Where the line goes exactly through a corner, it takes the upper cell, whichever end it's
// drawn from. So a path that follows part of an embankment stays on its crest.
pub fn trace(from: Point, to: Point) -> List<Point> {
  claim every place: Point { result.has(place) == passes_through(from, to, place) }

  (top, bottom) = if from.y <= to.y { (from, to) } else { (to, from) }
  columns = (bottom.x - top.x).abs()
  rows = bottom.y - top.y
  direction = (bottom.x - top.x).sign()

  var points: List<Point> = [top], across = 0, down = 0
  while across < columns or down < rows {
    // The latest cell is always in the strip along the line.
    invariant is_step(columns, rows, across, down)
    invariant every place: Point {
      points.has(place)
        == (is_on_stairs(top, bottom, place)
          and (place.x - top.x).abs() + place.y - top.y <= across + down)
    }

    proof next_step(columns, rows, across, down)
    meets_side_first = (2 * across + 1) * rows <= (2 * down + 1) * columns
    if meets_side_first { across += 1 } else { down += 1 }
    points.push(Point { x: top.x + direction * across, y: top.y + down })
  }

  prove every place: Point { points.has(place) == passes_through(from, to, place) } by {
    stairs_follow_line(top, bottom, place)
    either_end(from, to, place)
  }

  points
}
