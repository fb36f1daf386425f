// Finds the gaps that an embankment's pen would hide on a fine map.
//
// The embankments are thickened a cell at a time, as the pen thickens them, but never by a cell
// that would close a way between them. The cells that are left are the gaps, whatever their shape.
import ./flood { Flood }
import ./grid { Point }
import ./plain { Bank }

// These are in pixels. A gap is widened by `flare` on each side, so that it isn't a hairline. A way
// that passes the pen by `clear_room` can be seen as it is.
const flare = 2.5
const clear_room = 1.5

// Below this, the work would grow far beyond the size of the map.
const min_cell_size = 0.25

// A crest is a cell of an embankment that's out of the water.
type Kind = crest | land | water | off_map

// The map with a margin around it, since the pen may spill over its edge. The margin is so wide
// that no step leaves the sheet or wraps around to another row, so nothing here checks for an edge.
data Sheet { width: Int, margin: Int, kinds: List<Kind> }

// The cells to show through the embankments' pen. None is a crest, and some may be off the map.
pub fn find(
  flood: Flood,
  banks: [Bank],
  level: Int,
  cell_size: F64,
  pen_width: F64,
) -> List<Point> {
  if banks.is_empty() or cell_size < min_cell_size { return [] }
  reach = whole_cells(pen_width / 2.0 + clear_room, cell_size)
  widening = whole_cells(flare, cell_size)

  // Every search starts on the map, so a gap is at most `reach` cells beyond it, and widening it
  // goes `widening` further. `narrows` also looks at a gap's neighbors, which takes one more cell,
  // since `widening` is 0 on a coarse map.
  sheet = Sheet.of(flood, banks, level, margin: reach + widening + 1)
  var crests = List<Int>()
  for cell, kind in sheet.kinds {
    if kind == :crest { crests.push(cell) }
  }

  ends = banks
    .flat_map(bank => bank.line.points.first_items(1) + bank.line.points.last_items(1))
    .map(place => sheet.cell_at(place))
    .filter(cell => sheet.kinds[cell] == :crest)

  // A gap is between two crests, or else it's water between an end and the land or the map's edge.
  gaps = sheet.narrows(crests, reach, kind => kind != :crest)
    + sheet.narrows(ends, reach, kind => kind == :water)
  is_open = sheet.kinds.map(kind => kind != :crest)
  Set.of(gaps + within(gaps, widening, sheet.sides(), is_open)).map(cell => sheet.place_of(cell))
}

fn whole_cells(pixels: F64, cell_size: F64) -> Int {
  (pixels / cell_size).round().to_int() else panic("a cell has a size")
}

fn Sheet.of(flood: Flood, banks: [Bank], level: Int, margin: Int) -> Sheet {
  grid = flood.grid
  var on_map = List.filled_by(grid.cell_count(), cell => {
    if level >= flood.wet_from(cell) { Kind.water } else { Kind.land }
  })

  for bank in banks {
    for cell in bank.line.cells {
      if on_map[cell] == :land { on_map[cell] = :crest }
    }
  }

  var sheet = Sheet { width: grid.width + 2 * margin, margin, kinds: [] }
  sheet.kinds = List.filled_by(sheet.width * (grid.height + 2 * margin), cell => {
    place = sheet.place_of(cell)
    if grid.has(place) { on_map[grid.cell_at(place)] } else { :off_map }
  })

  sheet
}

fn Sheet.cell_at(self, place: Point) -> Int { (place.y + @margin) * @width + place.x + @margin }

fn Sheet.place_of(self, cell: Int) -> Point {
  Point { x: cell % @width - @margin, y: cell / @width - @margin }
}

// The steps to the cells that share an edge with a cell.
fn Sheet.sides(self) -> List<Int> { [1, @width, -1, -@width] }

// The steps to all the cells around a cell, clockwise. The even ones cross an edge.
fn Sheet.around(self) -> List<Int> {
  [1, @width + 1, @width, @width - 1, -1, -@width - 1, -@width, 1 - @width]
}

// Fills the open cells within `reach` of `starts`, nearest first, and returns those that had to be
// left open to keep every way through. The sheet has to extend `reach + 1` cells past each start.
fn Sheet.narrows(self, starts: [Int], reach: Int, is_way: fn(Kind) -> Bool) -> List<Int> {
  around = @around()
  var is_open = @kinds.map(is_way), kept = Set<Int>(), to_try = List<Int>()
  nearest_first = within(starts, reach, around, is_open)
  for next in nearest_first {
    kept.add(next)
    to_try.push(next)
    while to_try.pop() is some(cell) {
      if not kept.has(cell) or is_needed(cell, around, is_open) { continue }
      is_open[cell] = false
      _ = kept.swap_remove(cell)

      // A neighbor that was kept may only have led here.
      for step in around {
        if is_open[cell + step] { to_try.push(cell + step) }
      }
    }
  }

  kept.keys()
}

// Whether filling the cell would part its open neighbors from each other, or leave an island. The
// cell mustn't be on the sheet's edge.
fn is_needed(cell: Int, around: [Int], is_open: [Bool]) -> Bool {
  var open_sides = 0, groups = 0
  for side in 0..8 by 2 {
    if not is_open[cell + around[side]] { continue }
    open_sides += 1
    joins_next = is_open[cell + around[side + 1]] and is_open[cell + around[(side + 2) % 8]]
    if not joins_next { groups += 1 }
  }

  open_sides > 0 and groups != 1
}

// The open cells that can be reached from `starts` in up to `count` steps, nearest first. The sheet
// has to extend `count` cells past each start.
fn within(starts: [Int], count: Int, steps: [Int], is_open: [Bool]) -> List<Int> {
  var is_new = copy is_open, found = List<Int>(), latest = copy starts
  for _ in 0..count {
    first = found.size
    for cell in latest {
      for step in steps {
        if is_new[cell + step] {
          is_new[cell + step] = false
          found.push(cell + step)
        }
      }
    }

    latest = copy found[first..]
  }

  found
}
