import ./helpers { at, flat_ground, forecast_of, written }
import ./houses { Forecast }
import ./maps { draw_map, lines_on_map, style }
import ./picture { depth_map }
import ./svg { Picture, Spot }
import ./terrain { Step, Terrain }

test "a boardwalk or an embankment turns to dots once the river is above it" {
  text = "river 1,1\n{each("boardwalk", "bank")} 80 2,1 3,1\n0 0 0"
  for (level, dashes) in [(80, "none"), (81, "0.1 7, 0.1 7")] {
    lines = lines_on_map(Picture.read(draw_map(text, level)))
    expect lines.map(line => line.get("stroke-dasharray")).join(", ") == dashes
    expect lines.all(line => line.get("points") == "420.0,140.0 700.0,140.0")
  }
}

const under_water = "Any of those, under water"
const line_meanings: List<Text> = ["Embankment", "Footpath", "Boardwalk or bridge", under_water]

// A line on the map, with the key's words for it.
data Drawn { corners: List<Spot>, radius: F64, meaning: Text }

fn drawn_lines(picture: Picture) -> List<Drawn> {
  styles = line_meanings.map(meaning => picture.symbol_for(meaning).map(style))
  lines_on_map(picture).map(shape => {
    at = styles.find_where(pens => pens.has(style(shape))) else panic("a line isn't in the key")
    radius = shape.number("stroke-width") / 2.0
    Drawn { corners: shape.corners(), radius, meaning: line_meanings[at] }
  })
}

// What the lines over a spot mean, from the bottom up. Dots count all along their line.
fn meanings_at(lines: [Drawn], spot: Spot) -> List<Text> {
  var meanings = lines
    .filter(line => spot.distance_to_line(line.corners) < line.radius)
    .map(line => copy line.meaning)
  meanings.dedup()
  meanings
}

// Spots along a straight line, and a little to each side of it, where even a footpath reaches.
fn spots_along(from: Spot, to: Spot, count: Int) -> List<Spot> {
  List.filled_by(count + 1, at => {
    spot = from.towards(to, F64(at) / F64(count))
    Spot { ..spot, y: spot.y + [0.0, 0.8, -0.8][at % 3] }
  })
}

type Work = path | boardwalk(Step) | bank(Step) | path_on_bank(Step)
type Spots = List<u8> where 1 <= it.size <= 4

// Each of the terrain's cells becomes a square of `zoom` cells, and the last is drawn out to
// `width`.
table Scale | zoom: Size | width: Size {
  coarse    | 1          | 5
  medium    | 3          | 120
  fine      | 5          | 300
  finer     | 6          | 840
  finest    | 6          | 1500
}

data Works { terrain: Terrain, scale: Scale, lines: List<(Work, Spots)> } where 1 <= lines.size <= 3

fn Works.place(self, spot: u8) -> Text {
  (point, zoom) = (@terrain.point(spot), @scale.zoom)
  written([at(point.x * zoom, point.y * zoom)])
}

fn Works.forecast(self) -> Forecast {
  var text = "river {@place(@terrain.river)}\n"
  for (work, spots) in @lines {
    places = spots.map(spot => @place(spot)).join(" ")
    text.add(match work {
      :path => "path {places}\n"
      :boardwalk(deck) => "boardwalk {50 * deck} {places}\n"
      :bank(crest) => "bank {50 * crest} {places}\n"
      :path_on_bank(crest) => "bank {50 * crest} {places}\npath {places}\n"
    })
  }

  for steps in @terrain.ground[..@terrain.width * @terrain.rows].chunks(@terrain.width) {
    row = List.filled_by(@scale.width, x => "{50 * steps[min(x / @scale.zoom, steps.size - 1)]}")
    text.add("{row.join(" ")}\n".repeat(@scale.zoom))
  }

  forecast_of(text)
}

// A line of the survey on the page, and the key's words for it at the middle of each of its cells.
data Expected { bends: List<Spot>, cells: List<(Spot, Text)> }

fn expected_lines(forecast: Forecast, picture: Picture, level: Int) -> List<Expected> {
  (plain, width) = (forecast.plain, forecast.plain.grid.width)

  // The highest footpath in a cell counts, so a dry deck keeps all the others there solid.
  decked = plain.footpaths
    .filter(footpath => footpath.deck is some(deck) and level <= deck)
    .flat_map(footpath => copy footpath.line.cells)
  banks = plain.banks.map(bank => (copy bank.line, "Embankment", List<Int>()))
  footpaths = plain.footpaths.map(footpath => {
    meaning = if footpath.deck is none { "Footpath" } else { "Boardwalk or bridge" }
    (copy footpath.line, meaning, copy decked)
  })

  (banks + footpaths).map(((line, meaning, raised)) => Expected {
    bends: line.points.map(point => picture.middle(point)),
    cells: line.cells.map(cell => {
      is_under = level >= forecast.flood.wet_from(cell) and not raised.has(cell)
      (picture.middle_of(cell, width), "{if is_under { under_water } else { meaning }}")
    }),
  })
}

// The words for those of the line's cells that are within a pen's reach of the spot.
fn Expected.near(self, spot: Spot, cell_size: F64) -> Set<Text> {
  reach = cell_size / 2.0 + 5.0
  near = @cells.filter(
    ((middle, _)) => max((middle.x - spot.x).abs(), (middle.y - spot.y).abs()) < reach
  )
  Set.of(near.map(((_, meaning)) => copy meaning))
}

test "at any scale, a line follows its course, and is dotted just where it's under water" (
  works: Works,
) {
  set_time_limit(120s)
  (forecast, level) = (works.forecast(), works.terrain.level())
  picture = Picture.read(depth_map(forecast, level))
  (lines, expected) = (drawn_lines(picture), expected_lines(forecast, picture, level))
  for line in lines {
    halfway = List.filled_by(
      line.corners.size - 1,
      at => line.corners[at].towards(line.corners[at + 1], 0.5),
    )
    expect expected.any(course => {
      (line.corners + halfway).all(spot => spot.distance_to_line(course.bends) < 0.2)
    })
  }

  size = cell_size(forecast.plain.grid)
  for course in expected {
    for at, bend in course.bends {
      for spot in spots_along(course.bends[max(at - 1, 0)], bend, 20) {
        seen = meanings_at(lines, spot)
        expect seen.all(meaning => expected.any(other => other.near(spot, size).has(meaning)))
        if course.near(spot, size).keys() is [meaning] { expect seen.has(meaning) }
      }
    }
  }
}

test "nothing covers a dry footpath but another, and the order of the lines doesn't show" (
  works: Works,
) {
  set_time_limit(120s)
  (forecast, level) = (works.forecast(), works.terrain.level())
  picture = Picture.read(depth_map(forecast, level))
  reversed =
    Picture.read(depth_map(Works { ..works, lines: works.lines.reversed() }.forecast(), level))
  (lines, reversed_lines) = (drawn_lines(picture), drawn_lines(reversed))
  for course in expected_lines(forecast, picture, level) {
    for at, bend in course.bends {
      for spot in spots_along(course.bends[max(at - 1, 0)], bend, 20) {
        seen = meanings_at(lines, spot)
        expect seen.last() == meanings_at(reversed_lines, spot).last()
        expect seen.any(is_dry_way) == (seen.last() is some(top) and is_dry_way(top))
      }
    }
  }
}

fn is_dry_way(meaning: Text) -> Bool { meaning == "Footpath" or meaning == "Boardwalk or bridge" }

test "on a fine map, a path on an embankment is solid until the water tops it" {
  (rows, first, last) = each((3, 2, 2), (40, 2, 39))
  course = "100,{first} 1400,{last}"
  text = "river 1,1\nbank 300 {course}\npath {course}\nrefuge 1400,{last}\nhouse 100,{first} 400 Weaver\n"
    + flat_ground(1500, rows)
  forecast = forecast_of(text)
  for level in [200, 300, 301] {
    picture = Picture.read(depth_map(forecast, level))
    lines = drawn_lines(picture)
    from = picture.middle(at(99, first - 1))
    for spot in spots_along(from, picture.middle(at(1399, last - 1)), 40) {
      expect meanings_at(lines, spot).join(", ")
        == if level <= 300 { "Embankment, Footpath" } else { under_water }
    }
  }
}

test "a dry boardwalk is solid, whether a path along it comes before or after" {
  lines = each("boardwalk 300 1,1 5,1\npath 1,1 5,1", "path 1,1 5,1\nboardwalk 300 1,1 5,1")
  picture =
    Picture.read(draw_map("river 1,1\n{lines}\nrefuge 5,1\nhouse 1,1 400 Weaver\n0 0 0 0 0", 200))
  for spot in spots_along(picture.middle(at(0, 0)), picture.middle(at(4, 0)), 20) {
    expect meanings_at(drawn_lines(picture), spot).last() == "Boardwalk or bridge"
  }
}

test "a path is dotted in the river, and solid behind a ridge" {
  picture = Picture.read(draw_map("river 1,1\npath 1,1 3,1\n0 300 0", 100))
  for cell, meaning in [under_water, "Footpath", "Footpath"] {
    expect meanings_at(drawn_lines(picture), picture.middle(at(cell, 0))).join(", ") == meaning
  }
}

test "a path has a dot where just one of its cells is wet, however small that is" {
  width = each(5, 300, 1500)
  row = List.filled_by(width, x => if x == width / 2 { "0" } else { "90" }).join(" ")
  picture = Picture.read(draw_map("river {width / 2 + 1},1\npath 1,1 {width},1\n{row}", 10))
  expect meanings_at(drawn_lines(picture), picture.middle(at(width / 2, 0))).join(", ")
    == under_water
}

test "a path along a diagonal ridge has a dot at each corner where it needs a wet cell" {
  course = each("1,1 2,2", "2,2 1,1")
  picture = Picture.read(draw_map("river 2,1\npath {course}\n90 0\n90 90", 10))
  corner = picture.middle(at(0, 0)).towards(picture.middle(at(1, 1)), 0.5)
  expect meanings_at(drawn_lines(picture), corner).join(", ") == under_water
}
