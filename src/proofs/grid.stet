// Why `trace` finds exactly the cells that a line passes through. Those cells are the ones in a
// narrow strip along the line, which has one cell at each number of steps from the line's top.
part of grid

// Whether the cell that's `across` and `down` from the top of a line is in its strip.
pub spec fn is_step(columns: Int, rows: Int, across: Int, down: Int) -> Bool {
  drift = 2 * (across * rows - down * columns)
  0 <= across <= columns
    and 0 <= down <= rows
    and (columns + rows == 0 or -(columns + rows) < drift <= columns + rows)
}

pub spec fn is_on_stairs(top: Point, bottom: Point, place: Point) -> Bool {
  across = if top.x <= bottom.x { place.x - top.x } else { top.x - place.x }
  is_step((bottom.x - top.x).abs(), bottom.y - top.y, across, place.y - top.y)
}

proof fn next_step(columns: Int, rows: Int, across: Int, down: Int) {
  require is_step(columns, rows, across, down), across < columns or down < rows
  claim if (2 * across + 1) * rows <= (2 * down + 1) * columns {
    is_step(columns, rows, across + 1, down)
  } else {
    is_step(columns, rows, across, down + 1)
  }
}

pub proof fn either_end(from: Point, to: Point, place: Point) {
  claim passes_through(from, to, place) == passes_through(to, from, place)

  prove every share: Fraction {
    lands_on(from, to, share, place)
      == lands_on(to, from, Fraction { part: share.whole - share.part, whole: share.whole }, place)
  }

  prove every share: Fraction {
    lands_on(to, from, share, place)
      == lands_on(from, to, Fraction { part: share.whole - share.part, whole: share.whole }, place)
  }
}

pub proof fn stairs_follow_line(top: Point, bottom: Point, place: Point) {
  require top.y <= bottom.y
  claim is_on_stairs(top, bottom, place) == passes_through(top, bottom, place)

  if is_on_stairs(top, bottom, place) {
    spec share = Fraction {
      part: (place.x - top.x).abs() + place.y - top.y,
      whole: max((bottom.x - top.x).abs() + bottom.y - top.y, 1),
    }

    prove lands_on(top, bottom, share, place)
  }

  prove every share: Fraction {
    if lands_on(top, bottom, share, place) { is_on_stairs(top, bottom, place) }
  } by {
    spec across = if top.x <= bottom.x { place.x - top.x } else { top.x - place.x }
    spot_is_in_strip((bottom.x - top.x).abs(), bottom.y - top.y, across, place.y - top.y, share)
  }
}

proof fn spot_is_in_strip(columns: Int, rows: Int, across: Int, down: Int, share: Fraction) {
  spec right = 2 * (columns * share.part - across * share.whole)
  spec below = 2 * (rows * share.part - down * share.whole)

  require columns >= 0, rows >= 0, share.whole > 0, 0 <= share.part <= share.whole
  require (right.abs() < share.whole and below.abs() < share.whole)
    or (right.abs() == share.whole and below == share.whole)

  claim is_step(columns, rows, across, down)

  // The cell's drift from the line comes from the spot's offsets, each at most half a cell.
  prove 2 * (across * rows - down * columns) * share.whole == below * columns - right * rows
  prove -share.whole * columns <= below * columns <= share.whole * columns
}
