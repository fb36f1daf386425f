import ./helpers { at }

type Coordinate = Int where 0 <= it <= 12
type Stride = Int where -4 <= it <= 4

test "neighbors share an edge, and don't wrap around the map" {
  grid = Grid { width: 3, height: 3 }
  expect grid.neighbors(4) == [1, 3, 5, 7]
  expect grid.neighbors(2) == [none, 1, none, 5]
  expect grid.neighbors(6) == [3, none, 7, none]
  expect Grid { width: 1, height: 1 }.neighbors(0) == [none, none, none, none]
}

test "a diagonal line is a staircase" {
  expect trace(at(0, 0), at(2, 2)) == [at(0, 0), at(1, 0), at(1, 1), at(2, 1), at(2, 2)]
  expect trace(at(0, 1), at(1, 0)) == [at(1, 0), at(0, 0), at(0, 1)]
}

test "a line of one point covers its cell" {
  expect Grid { width: 3, height: 2 }.cells_along([at(1, 1)]) == [4]
}

test "a line joins its ends without a gap, and is the same from either end" (
  x1: Coordinate,
  y1: Coordinate,
  x2: Coordinate,
  y2: Coordinate,
) {
  points = trace(at(x1, y1), at(x2, y2))
  expect points.has(at(x1, y1)) and points.has(at(x2, y2))
  expect points.size == (x2 - x1).abs() + (y2 - y1).abs() + 1
  for i in 1..points.size {
    expect (points[i].x - points[i - 1].x).abs() + (points[i].y - points[i - 1].y).abs() == 1
  }

  expect Set.of(trace(at(x2, y2), at(x1, y1))) == Set.of(points)
}

test "part of a line stays on the whole line's cells" (dx: Stride, dy: Stride) {
  whole = trace(at(0, 0), at(3 * dx, 3 * dy))
  expect trace(at(2 * dx, 2 * dy), at(dx, dy)).all(point => whole.has(point))
}

test "a shallow or a steep line changes course where it crosses an edge" {
  expect trace(at(0, 0), at(4, 1)) == [at(0, 0), at(1, 0), at(2, 0), at(2, 1), at(3, 1), at(4, 1)]
  expect trace(at(0, 0), at(1, 4)) == [at(0, 0), at(0, 1), at(0, 2), at(1, 2), at(1, 3), at(1, 4)]
}

// Creeps along a line, in steps so small that it stops on every edge and between every two edges.
fn crept_over(from: Point, to: Point) -> Set<Point> {
  (dx, dy) = (to.x - from.x, to.y - from.y)
  steps = 4 * max(dx.abs(), 1) * max(dy.abs(), 1)
  var found = Set<Point>()
  for step in 0..=steps {
    // Here a cell is `steps` wide, and 0,0 is the map's top left corner.
    x = from.x * steps + steps / 2 + dx * step
    y = from.y * steps + steps / 2 + dy * step
    if x % steps != 0 and y % steps != 0 { found.add(at(x / steps, y / steps)) }
    if x % steps == 0 and y % steps == 0 {
      found.extend([at(x / steps - 1, y / steps - 1), at(x / steps, y / steps - 1)])
    }
  }

  found
}

test "a line covers the cells that it passes through, and the upper ones at an exact corner" {
  for x in 0..=18 {
    for y in 0..=18 {
      expect Set.of(trace(at(9, 9), at(x, y))) == crept_over(at(9, 9), at(x, y))
    }
  }
}

test "a line with bends covers each of its stretches, and doesn't return to its start" {
  expect Set.of(Grid { width: 4, height: 3 }.cells_along([at(0, 0), at(3, 0), at(3, 2), at(2, 2)]))
    == Set.of([0, 1, 2, 3, 7, 11, 10])
}
