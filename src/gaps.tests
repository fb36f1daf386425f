// These tests look closely at a map, to see whether its embankments look broken.
import graph
import ./grid { Point }
import ./helpers { at, forecast_of, written }
import ./houses { Forecast }
import ./picture
import ./shades { Band }
import ./svg { Picture, Spot, View }

// A map with the river at 200 cm.
data Scene { forecast: Forecast, picture: Picture }

fn Scene.of(lines: Str, width: Size, rows: Size, height_at: fn(Point) -> Int) -> Scene {
  var text = "{lines}\n"
  for y in 0..rows {
    text.add(List.filled_by(width, x => "{height_at(Point { x, y })}").join(" ") + "\n")
  }

  forecast = forecast_of(text)
  Scene { forecast, picture: Picture.read(picture.depth_map(forecast, 200)) }
}

// The cell that a survey would call COLUMN,ROW, so that a test's numbers match its survey's.
fn place(column: Int, row: Int) -> Point { at(column - 1, row - 1) }

fn is_water(color: Str) -> Bool { Band.all.any(band => band.color == color) }

// Whether water is seen all the way between two spots, within `reach` pixels of halfway. This looks
// at every half pixel.
fn Scene.shows_water_between(self, from: Spot, to: Spot, reach: F64) -> Bool {
  middle = from.towards(to, 0.5)
  view = @picture.view(middle, reach)
  seen = graph.reachable([(0, 0)], ((x, y)) => {
    steps: List<(Int, Int)> = [(x - 1, y), (x + 1, y), (x, y - 1), (x, y + 1)]
    steps.filter(step => {
      spot = half_pixels_from(from, step)
      spot.distance_to(middle) < reach and is_water(view.color_at(spot))
    })
  })

  seen.any(step => half_pixels_from(from, step).distance_to(to) < 0.5)
}

fn half_pixels_from(spot: Spot, step: (Int, Int)) -> Spot {
  Spot { x: spot.x + F64(step.0) / 2.0, y: spot.y + F64(step.1) / 2.0 }
}

test "on a map 300 cells wide, water is seen to pass through a gap of one cell" {
  banks = "bank 300 1,10 49,10\nbank 300 51,10 300,10\n{each("", "bank 100 50,10")}"
  scene = Scene.of("river 1,1\n{banks}\nhouse 150,18 100 Weaver", 300, 20, _ => 0)
  expect scene.shows_water_between(
    scene.picture.middle(place(50, 6)),
    scene.picture.middle(place(50, 14)),
    16.0,
  )
  expect not scene.shows_water_between(
    scene.picture.middle(place(70, 6)),
    scene.picture.middle(place(70, 14)),
    16.0,
  )
}

// A sill is a low embankment in the gap, or one that runs the whole way under high ones or a ridge.
type Fault = gap | short_sill | long_sill | dip_in_ridge
type Lean = Int where -40 <= it <= 40
type Missing = Int where 0 <= it <= 3

data Breach { scale: u8, is_across: Bool, lean: Lean, shift: u8, missing: Missing, fault: Fault }

const widths: List<Size> = [30, 60, 80, 120, 170, 300, 420, 590, 777, 840]

test "an embankment at any angle and scale looks broken if the river gets through it" (
  breach: Breach,
) {
  set_time_limit(120s)

  // It runs from edge to edge of a map that's about 50 pixels high.
  width = widths[Int(breach.scale) % widths.size]
  rows = width / 17 + 4
  lean = breach.lean * rows / 20
  (start, end) = if breach.is_across {
    (place(1, rows / 2 - lean / 6), place(width, rows / 2 + lean / 6))
  } else {
    (place(width / 2 - lean, 1), place(width / 2 + lean, rows))
  }

  cells = grid.trace(start, end)
  first = cells.size / 2 - 1 - Int(breach.shift) % (rows / 8 + 1)
  (near, far) = (cells[first - 1], cells[first + breach.missing])
  high = "bank 300 {written([cells[0], near])}\nbank 300 {written([far, cells[cells.size - 1]])}"
  lines = match breach.fault {
    :gap => high
    :short_sill => "{high}\nbank 100 {written([near, far])}"
    :long_sill => "{high}\nbank 100 {written([start, end])}"
    :dip_in_ridge => "bank 100 {written([start, end])}"
  }

  ridge = Set.of(cells[..first] + cells[first + breach.missing..])
  scene = Scene.of("river 1,{rows}\n{lines}", width, rows, cell => {
    if breach.fault == :dip_in_ridge and ridge.has(cell) { 300 } else { 0 }
  })

  (from, to) = (scene.picture.middle(start), scene.picture.middle(end))
  length = from.distance_to(to)
  along = Spot { x: (to.x - from.x) / length, y: (to.y - from.y) / length }
  gap = scene.picture.middle(near).towards(scene.picture.middle(far), 0.5)
  size = scene.picture.ground().scale
  view = scene.picture.view(gap, 2.0 * size + 20.0)

  // This counts the spots that show water, in the strip that a whole embankment would cover.
  water = List
    .filled_by(7 * 41, spot => {
      moved(gap, along, F64(spot / 7 - 20) * (size + 5.0) / 20.0, F64(spot % 7 - 3))
    })
    .count(spot => is_water(view.color_at(spot)))

  if scene.forecast.flood.wet_from(width - 1) <= 200 {
    aside = 7.0 + size / 2.0
    (left, right) = (moved(gap, along, 0.0, aside), moved(gap, along, 0.0, -aside))
    expect scene.shows_water_between(left, right, aside + size + 8.0)
    expect F64(water) * (size + 5.0) / 20.0 >= 20.0  // The break isn't a hairline.
  }

  // No dry cell is shown as water, and away from the gap the embankment has its full width.
  crest = scene.picture.symbol_for("Embankment")[0].get("stroke")
  for bank in scene.forecast.plain.banks {
    for cell in bank.line.cells {
      spot = scene.picture.middle_of(cell, width)
      if scene.forecast.flood.wet_from(cell) > 200 { expect not is_water(view.color_at(spot)) }
    }

    if bank.crest < 300 and breach.fault != :dip_in_ridge { continue }
    ends = [bank.line.points[0], bank.line.points[1]].map(point => scene.picture.middle(point))
    for step in 1..200 {
      spot = ends[0].towards(ends[1], F64(step) / 200.0)
      if 2.0 * size + 10.0 < spot.distance_to(gap) < 2.0 * size + 16.0 {
        expect [-3.0, 0.0, 3.0].all(aside => view.color_at(moved(spot, along, 0.0, aside)) == crest)
      }
    }
  }
}

// Goes some pixels in a direction, and some at right angles to it.
fn moved(spot: Spot, direction: Spot, ahead: F64, aside: F64) -> Spot {
  Spot {
    x: spot.x + ahead * direction.x - aside * direction.y,
    y: spot.y + ahead * direction.y + aside * direction.x,
  }
}

// Each has a gap of one cell near 30,20, and gives a place on each side of it.
table Opening     | banks: Str                                     | from: Point         | to: Point {
  at_a_corner     | "bank 300 1,20 29,20\nbank 300 31,20 31,40"    | place(36, 14)       | place(24, 26)
  at_a_junction   | "bank 300 1,20 29,20\nbank 300 31,1 31,40"     | place(24, 14)       | place(24, 26)
  in_a_ring       | "bank 300 31,20 50,20 50,35 10,35 10,20 29,20" | place(30, 14)       | place(30, 26)
  in_a_thin_ring  | "bank 300 31,20 70,20 70,31 2,31 2,20 29,20"   | place(30, 14)       | place(30, 25)
  between_bends   | "bank 300 1,5 29,20 1,35\nbank 300 60,5 31,20 60,35" | place(30, 12) | place(30, 28)
  at_an_overlap   | "bank 300 1,21 40,21\nbank 300 20,19 80,19"    | place(12, 15)       | place(48, 25)
  beside_a_hill   | "bank 300 1,20 29,20"                          | place(28, 14)       | place(28, 26)
  beside_the_edge | "bank 300 2,20 80,20"                          | place(3, 14)        | place(3, 26)
}

test "water is seen to pass through a gap wherever an embankment has one" {
  (opening, width) = (each(Opening.all), each(120, 300, 500, 840))
  scene = Scene.of("river 5,1\n{opening.banks}", width, 40, cell => {
    if opening == :beside_a_hill and cell.x >= 30 { 300 } else { 0 }
  })

  (from, to) = (scene.picture.middle(opening.from), scene.picture.middle(opening.to))
  expect scene.shows_water_between(
    from,
    to,
    from.distance_to(to) / 2.0 + 5.0 * scene.picture.ground().scale,
  )
}

test "a gap is seen on a map that's thinner than an embankment's pen, even before it's wet" {
  (ground, crest) = (each(0, 250), "#9c7a50")
  scene = Scene.of("river 1,1\nbank 300 1,2 49,2\nbank 300 51,2 840,2", 840, 3, _ => ground)
  gap = scene.picture.middle(place(50, 2))
  view = scene.picture.view(gap, 20.0)
  expect is_water(view.color_at(gap)) == (ground == 0)
  for aside in [-3.0, 0.0, 3.0] {
    expect view.color_at(Spot { x: gap.x, y: gap.y + aside }) != crest
    expect view.color_at(Spot { x: gap.x + 12.0, y: gap.y + aside }) == crest
  }
}

test "an unbroken embankment has its full width all along, however it bends, joins or ends" {
  width = each(120, 300, 500, 840)
  banks = each(
    "bank 300 10,20 70,27",
    "bank 300 10,9 70,18 10,27 30,42",
    "bank 300 10,20 40,20\nbank 300 40,20 60,30\nbank 300 25,20 25,38",
    "bank 300 10,10 40,10 50,20 40,36 10,36 10,10",
    "bank 300 10,20 70,20\nbank 100 10,20 70,20",
    "bank 300 40,20",
  )
  scene = Scene.of("river 1,1\nriver 20,25\n{banks}", width, 50, _ => 0)
  view =
    scene.picture.view(scene.picture.middle(place(40, 25)), 45.0 * scene.picture.ground().scale)
  for bank in scene.forecast.plain.banks {
    bends = bank.line.points.map(point => scene.picture.middle(point))
    for index, bend in bends {
      for step in 0..=60 {
        spot = bends[max(index - 1, 0)].towards(bend, F64(step) / 60.0)
        for (x, y) in [(3.5, 0.0), (-3.5, 0.0), (0.0, 3.5), (0.0, -3.5)] {
          expect view.color_at(Spot { x: spot.x + x, y: spot.y + y }) == "#9c7a50"
        }
      }
    }
  }
}
