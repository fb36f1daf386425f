// Why a drawn outline has no gap. Two cells that share an edge are on the same side of it, unless
// it covers one of them. So water can't change sides without entering a cell of the outline.
part of hollows

spec fn place_of(grid: Grid, cell: Int) -> Point {
  require 0 <= cell < grid.width * grid.height
  claim grid.has(result) and number_of(grid, result) == cell

  Point { x: cell % grid.width, y: cell / grid.width }
}

// A line that crosses a row between two cells' centers passes through one of them.
proof fn step_right(from: Point, to: Point, a: Point, b: Point) {
  require b.x == a.x + 1, b.y == a.y
  require not passes_through(from, to, a), not passes_through(from, to, b)
  claim crosses_left_of(from, to, a) == crosses_left_of(from, to, b)

  spec (top, bottom) = if from.y <= to.y { (from, to) } else { (to, from) }
  either_end(from, to, a)
  either_end(from, to, b)
  stairs_follow_line(top, bottom, a)
  stairs_follow_line(top, bottom, b)
}

spec fn is_left_of(point: Point, place: Point) -> Bool { point.y == place.y and point.x < place.x }

// From one row to the next, a line's crossing only comes or goes if the line ends in the lower row.
proof fn step_down(from: Point, to: Point, a: Point, b: Point) {
  require b.x == a.x, b.y == a.y + 1
  require not passes_through(from, to, a), not passes_through(from, to, b)
  claim (crosses_left_of(from, to, a) != crosses_left_of(from, to, b))
    == (is_left_of(from, b) != is_left_of(to, b))

  // It doesn't matter which end the line was drawn from.
  either_end(from, to, a)
  either_end(from, to, b)

  if from.y <= to.y {
    // Either way, the argument starts from the line's upper end.
    step_down_from_top(from, to, a, b)
  } else {
    step_down_from_top(to, from, a, b)
  }
}

proof fn step_down_from_top(top: Point, bottom: Point, a: Point, b: Point) {
  require top.y <= bottom.y, b.x == a.x, b.y == a.y + 1
  require not passes_through(top, bottom, a), not passes_through(top, bottom, b)
  claim (crosses_left_of(top, bottom, a) != crosses_left_of(top, bottom, b))
    == (is_left_of(top, b) != is_left_of(bottom, b))

  stairs_follow_line(top, bottom, a)
  stairs_follow_line(top, bottom, b)
}

proof fn outline_step_right(outline: [Point], a: Point, b: Point) {
  require b.x == a.x + 1, b.y == a.y
  require not covers(outline, a), not covers(outline, b)
  decreases outline.size
  claim is_inside(outline, a) == is_inside(outline, b)

  spec last = outline.size - 1
  if last > 0 {
    outline_step_right(outline[..last], a, b)
    step_right(outline[last - 1], outline[last], a, b)
  }
}

// The changes at each bend cancel out, which leaves those at the outline's two ends.
proof fn outline_step_down(outline: [Point], a: Point, b: Point) {
  require outline.size > 0, b.x == a.x, b.y == a.y + 1
  require not covers(outline, a), not covers(outline, b)
  decreases outline.size
  claim (is_inside(outline, a) != is_inside(outline, b))
    == (is_left_of(outline[0], b) != is_left_of(outline[outline.size - 1], b))

  spec last = outline.size - 1
  if last > 0 {
    outline_step_down(outline[..last], a, b)
    step_down(outline[last - 1], outline[last], a, b)
  }
}

proof fn step_keeps_its_side(outline: [Point], a: Point, b: Point) {
  require is_closed(outline), (a.x - b.x).abs() + (a.y - b.y).abs() == 1
  require not covers(outline, a), not covers(outline, b)
  claim is_inside(outline, a) == is_inside(outline, b)

  // The step goes to the right or the left.
  if a.y == b.y {
    if a.x < b.x { outline_step_right(outline, a, b) } else { outline_step_right(outline, b, a) }
  }

  // Or it goes down or up.
  if a.x == b.x {
    if a.y < b.y { outline_step_down(outline, a, b) } else { outline_step_down(outline, b, a) }
  }
}

proof fn route_keeps_its_side(grid: Grid, outline: [Point], cells: [Int], at: Int) {
  require is_closed(outline), 0 <= at < cells.size
  require every cell in cells {
    0 <= cell < grid.width * grid.height and not covers(outline, place_of(grid, cell))
  }

  require every step in 1..cells.size { share_edge(grid, cells[step - 1], cells[step]) }
  decreases at
  claim is_inside(outline, place_of(grid, cells[at]))
    == is_inside(outline, place_of(grid, cells[0]))

  if at > 0 {
    route_keeps_its_side(grid, outline, cells, at - 1)
    step_keeps_its_side(outline, place_of(grid, cells[at - 1]), place_of(grid, cells[at]))
  }
}

spec fn is_built(grid: Grid, surface: [Height], outline: [Point], level: Int) -> Bool {
  surface.size == grid.width * grid.height and every cell, height in surface {
    if covers(outline, place_of(grid, cell)) { height >= level }
  }
}

proof fn wall_is_built(plain: Plain, surface: [Height], outline: [Point], level: Int) {
  require plain.is_drawn(), surface.size == plain.ground.size
  require every cell, height in surface {
    height >= plain.ground[cell] and every bank in plain.banks {
      if bank.line.cells.has(cell) { height >= bank.crest }
    }
  }

  require every wall: Point {
    if plain.grid.has(wall) and covers(outline, wall) { is_high(plain, wall, level) }
  }

  claim is_built(plain.grid, surface, outline, level)
}

spec fn are_across(grid: Grid, sources: [Int], outline: [Point], place: Point) -> Bool {
  every cell in 0..grid.width * grid.height {
    if sources.has(cell) and not covers(outline, place_of(grid, cell)) {
      is_inside(outline, place_of(grid, cell)) != is_inside(outline, place)
    }
  }
}

proof fn sources_are_outside(plain: Plain, sources: [Int], outline: [Point], place: Point) {
  require plain.is_drawn(), is_walled_off(plain, outline, place)
  require every cell in sources {
    any river in plain.rivers { river.cells.has(cell) }
  }

  claim are_across(plain.grid, sources, outline, place)
}

proof fn no_route_crosses(
  grid: Grid,
  surface: [Height],
  sources: [Int],
  outline: [Point],
  place: Point,
  level: Int,
) {
  require is_closed(outline), grid.has(place)
  require is_built(grid, surface, outline, level), are_across(grid, sources, outline, place)
  claim not river_reaches(grid, surface, sources, number_of(grid, place), level)

  prove every route: Route {
    if leads_to(grid, route, sources, number_of(grid, place)) {
      any cell in route.cells { surface[cell] >= level }
    }
  } by {
    if every cell in route.cells { surface[cell] < level } {
      route_keeps_its_side(grid, outline, route.cells, route.cells.size - 1)
    }
  }
}
