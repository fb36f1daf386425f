import ./grid { Point }
import ./helpers { at, plain_of }
import ./plain { Bank, Line }

type Low = Int where -2 <= it <= 5
type Side = Int where 1 <= it <= 6
type Coordinate = Int where 0 <= it <= 8

fn depths(plain: Plain, level: Height) -> List<Int> {
  flood = Flood.of(plain)
  List.filled_by(plain.ground.size, cell => flood.depth(cell, level))
}

test "a hollow is dry while the river is level with its rim, and full a centimeter later" {
  plain = plain_of(4, [0, 300, -50, 400])
  expect depths(plain, 0) == [0, 0, 0, 0]
  expect depths(plain, 300) == [300, 0, 0, 0]
  expect depths(plain, 301) == [301, 1, 351, 0]
}

test "a ridge whose cells only touch at their corners holds" {
  plain = plain_of(3, [0, 0, 9, 0, 9, 0, 9, 0, 0])
  expect depths(plain, 9) == [9, 9, 0, 9, 0, 0, 0, 0, 0]
  expect depths(plain, 10) == [10, 10, 1, 10, 1, 10, 1, 10, 10]
}

test "an embankment across the map holds at any angle" (top: Coordinate, bottom: Coordinate) {
  var plain = plain_of(11, List.filled(11 * 7, Height(0)))
  plain.rivers = [Line.through(plain.grid, [at(0, 0), at(0, 6)])]
  line = Line.through(plain.grid, [at(top + 1, 0), at(bottom + 1, 6)])
  plain.banks.push(Bank { crest: 250, line })
  flood = Flood.of(plain)
  for y in 0..7 { expect flood.wet_from(plain.grid.cell_at(at(10, y))) == 251 }
}

test "water goes around the end of an embankment, which never lowers the ground" {
  var plain = plain_of(3, [0, 90, 0, 0, 0, 0, 0, 20, 0])
  plain.banks.push(Bank { crest: 50, line: Line.through(plain.grid, [at(1, 0), at(1, 1)]) })
  expect depths(plain, 21) == [21, 0, 21, 21, 0, 21, 21, 1, 21]
  expect depths(plain, 60) == [60, 0, 60, 60, 10, 60, 60, 40, 60]
}

test "the extreme heights don't overflow" {
  plain = plain_of(2, [-1_000_000_000, 1_000_000_000])
  expect depths(plain, 1_000_000_000) == [2_000_000_000, 0]
  expect Flood.of(plain).wet_from(1) == 1_000_000_001
}

// Pours water at one level until it stops spreading.
fn poured_depths(width: Int, ground: [Height], source: Point, level: Int) -> List<Int> {
  var wet = Set<(Int, Int)>()
  for _ in ground {
    for cell, height in ground {
      (x, y) = (cell % width, cell / width)
      is_fed = at(x, y) == source
        or [(x - 1, y), (x + 1, y), (x, y - 1), (x, y + 1)].any(other => wet.has(other))
      if is_fed and height < level { wet.add((x, y)) }
    }
  }

  List.filled_by(ground.size, cell => {
    if wet.has((cell % width, cell / width)) { level - ground[cell] } else { 0 }
  })
}

test "matches pouring water" (heights: [Low; 36], width: Side, rows: Side, spot: u8, level: Low) {
  ground = List.filled_by(width * rows, cell => Height(heights[cell]))
  source = at(Int(spot) % width, Int(spot) / width % rows)
  expect depths(plain_of(width, ground, source), level)
    == poured_depths(width, ground, source, level)
}
