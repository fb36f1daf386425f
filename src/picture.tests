import ./helpers { at, flat_ground, forecast_of, written }
import ./layout { map_width }
import ./maps {
  color_for, draw_map, holding, is_on_map, lines_on_map, lost, refuges_on_map, spot_meant, style,
}
import ./model
import ./svg { Picture, Shape, Spot }
import ./terrain { Step, Terrain }

test "the key says where each band starts" {
  for band in Band.all {
    expect band.label.starts_with("{band.from} to") or band.label == "over {band.from - 1} cm"
  }
}

test "a flat map of one cell can be drawn, wet or dry" {
  expect draw_map("river 1,1\n5", 5).contains("Water covers 0 of 1 cell.")
  expect draw_map("river 1,1\n5", 6).contains("Water covers 1 of 1 cell.")
}

test "a title can't break the picture" {
  expect draw_map("title <b>&\u{1}\nriver 1,1\n0", 0).contains("<title>&lt;b&gt;&amp;\u{fffd} with")
}

test "a boardwalk or an embankment turns to dots once the river is above it" {
  text = "river 1,1\n{each("boardwalk", "bank")} 80 2,1 3,1\n0 0 0"
  for (level, dashes) in [(80, "none"), (81, "0.1 7, 0.1 7")] {
    lines = lines_on_map(Picture.read(draw_map(text, level)))
    expect lines.map(line => line.get("stroke-dasharray")).join(", ") == dashes
    expect lines.all(line => line.get("points") == "420.0,140.0 700.0,140.0")
  }
}

test "each house is listed once, with what has happened to it" {
  text = "river 1,1\npath 2,1 3,1\nhouse 2,1 150 Ada\nhouse 1,1 200 B&B\n0 50 300"
  for (level, ada) in [
    (50, "path dry"),
    (51, "path lost"),
    (150, "path lost"),
    (151, "path lost, floor wet"),
  ] {
    svg = draw_map(text, level)
    expect svg.count("Ada") == 1 and svg.contains(">Ada: {ada}<")
    expect svg.contains(">B&amp;B: no path<")
  }

  expect draw_map(text, 50).contains("Houses with no dry path: 1 of 2. Wet floors: 0.")
  expect draw_map(text, 151).contains("Houses with no dry path: 2 of 2. Wet floors: 1.")
}

test "a wet floor is shown even if a boardwalk still leads to the house" {
  svg = draw_map("river 1,1\nboardwalk 90 1,1 2,1\nhouse 1,1 40 Ada\n0 99", 41)
  expect svg.contains(">Ada: path dry, floor wet<")
  expect svg.count(Plight.floor_wet.color) == 3  // On the map, in the key and in the list.
}

test "a refuge's stilts change the houses' symbols on a map, and nothing else" {
  text = "river 1,1\npath 2,1 3,1\nhouse 3,1 500 Ada\n0 50 450\nrefuge 2,1"
  for level in [50, 401] {
    expect draw_map("{text} 400", level) == draw_map(text, level)
  }

  // The footpath under the refuge is still dotted, and there's no boardwalk.
  (raised, low) = (draw_map("{text} 400", 400), draw_map(text, 400))
  expect raised.contains(">Ada: path dry<") and low.contains(">Ada: path lost<")
  expect raised.contains("Houses with no dry path: 0 of 1. Wet floors: 0.")
  expect lines_on_map(Picture.read(raised)).map(style) == lines_on_map(Picture.read(low)).map(style)
  expect_houses_to_be_shown(forecast_of("{text} 400"), each(400, 401))
}

test "a long name is shortened to fit its column" {
  expect shortened("é".repeat(28)) == "é".repeat(28)
  expect shortened("é".repeat(29)) == "é".repeat(27) + "…"
}

test "a long refuge has one symbol on the map, and one in the key" {
  expect draw_map("river 1,1\nboardwalk 90 1,1 4,1\n0 0 0 0", 10).count(refuge_symbol().text()) == 2
}

test "a long refuge that runs up to the right has one symbol too" {
  svg = draw_map("river 1,1\nboardwalk 90 1,3 3,1\n0 0 0\n0 0 0\n0 0 0", 10)
  expect svg.count(refuge_symbol().text()) == 2
}

test "the key shows dry land from the color of the lowest to that of the highest" {
  picture = Picture.read(draw_map("river 1,1\n0 900", 0))
  stripes = picture.symbol_for("Dry land, from low to high").sorted_by(stripe => stripe.number("x"))
  expect picture.colors_at(picture.middle(at(0, 0))) == [stripes[0].get("fill")]
  expect picture.colors_at(picture.middle(at(1, 0))) == [stripes[stripes.size - 1].get("fill")]
}

data Home { spot: u8, floor: Step }
data Way { from: u8, to: u8, deck: Step? }

// Unlike the slow model's village, this varies in size, and its houses may share a cell.
data Settlement { terrain: Terrain, homes: List<Home>, ways: List<Way>, names_refuge: Bool }
  where homes.size <= 7, ways.size <= 3

fn Settlement.forecast(self) -> Forecast {
  var features = ""
  for way in @ways {
    kind = if way.deck is some(deck) { "boardwalk {50 * deck}" } else { "path" }
    features.add("{kind} {@terrain.place(way.from)} {@terrain.place(way.to)}\n")
    if @names_refuge { features.add("refuge {@terrain.place(way.to)}\n") }
  }

  for index, home in @homes {
    floor = 50 * max(home.floor, @terrain.ground[@terrain.cell(home.spot)])
    features.add("house {@terrain.place(home.spot)} {floor} Home {index}\n")
  }

  @terrain.forecast(features)
}

// The key's words for a house's symbol, and the list's words for what has happened to it.
fn words_for_house(outlook: Outlook, level: Int) -> (Text, Text) {
  is_cut_off = level >= (outlook.path_lost else level)
  path = if outlook.path_lost is none {
    "no path"
  } else if is_cut_off {
    "path lost"
  } else {
    "path dry"
  }

  if level >= outlook.floor_wet { return ("House with a wet floor", "{path}, floor wet") }
  (if is_cut_off { "House with no dry path" } else { "House with a dry path" }, path)
}

// Where a house's stilts stand, going by its number.
fn foot_of(number: Shape) -> Spot { Spot { x: number.origin.x, y: number.origin.y + 6.0 } }

// The cells that those symbols stand for, in reading order.
fn cells_with_symbol(picture: Picture, grid: Grid, meaning: Str) -> List<Int> {
  middles = List.filled_by(grid.cell_count(), cell => picture.middle_of(cell, grid.width))
  refuges_on_map(picture, meaning)
    .map(foot => {
      spot = spot_meant(picture, foot)
      middles.find_where(other => other.distance_to(spot) < 0.1) else panic("it's on no cell")
    })
    .sorted()
}

// The houses' numbers, in the order that they're drawn.
fn numbers_on_map(picture: Picture) -> List<Shape> {
  roof = picture.symbol_for("House with a dry path")[0].get("d")
  picture.all("text").filter(text => is_on_map(text) and picture.group_of(text)[0].get("d") == roof)
}

fn expect_houses_to_be_shown(forecast: Forecast, level: Height) {
  picture = Picture.read(depth_map(forecast, level))
  outlooks = forecast.outlooks
  numbers = numbers_on_map(picture)
  expect numbers.map(number => number.words) == List.filled_by(outlooks.size, at => "{at + 1}")

  var entries = List<Spot>()
  for index, outlook in outlooks {
    (meaning, news) = words_for_house(outlook, level)
    (number, place) = (numbers[index], outlook.house.place)
    expect picture.group_of(number)[0].get("fill") == color_for(picture, meaning)
    expect number.get("fill") != color_for(picture, meaning)

    // The stilts stand on the cell's middle, unless an earlier house is in the way.
    cell = picture.middle(place)
    expect spot_meant(picture, foot_of(number)).distance_to(cell) < 0.1
    expect foot_of(number).distance_to(cell) < 0.1
      or numbers[..index].any(other => foot_of(other).distance_to(cell) < 36.0)

    [symbol, listed_number] =
      picture.symbol_for("{outlook.house.name}: {news}") else panic("no house is beside its name")
    expect listed_number.words == number.words and symbol.get("fill") == color_for(picture, meaning)
    expect not is_on_map(symbol) and symbol.origin.x < F64(page_width)
    expect symbol.origin.y + 11.0 < picture.all("svg")[0].number("height")
    expect entries.all(other => other.distance_to(symbol.origin) >= 22.0)
    entries.push(symbol.origin)
  }

  cut_off = outlooks.count(outlook => not words_for_house(outlook, level).1.starts_with("path dry"))
  wet = outlooks.count(outlook => level >= outlook.floor_wet)
  totals = "Houses with no dry path: {cut_off} of {outlooks.size}. Wet floors: {wet}."
  expect outlooks.is_empty() or picture.all("text").any(text => text.words.ends_with(totals))
}

test "each house is on its own cell, with its number in the list and the key's symbol" (
  settlement: Settlement,
) {
  expect_houses_to_be_shown(settlement.forecast(), settlement.terrain.level())
}

test "the houses' symbols change as the river rises" {
  text = """
    river 1,1
    path 2,1 4,1 4,2
    house 2,1 150 Ada
    house 3,1 200 Bo
    house 1,2 90 Cy
    house 3,1 300 Di
    0  50 100 300
    20 90 300 400
    """
  expect_houses_to_be_shown(forecast_of(text), each(50, 51, 100, 101, 150, 151, 301))
}

test "on a fine map, a house with a wet floor isn't hidden behind its neighbor" {
  text = "river 1,1\nhouse 1,70 5 Wet\nhouse 1,71 90 Dry\n" + "0\n".repeat(140)
  [wet, dry] =
    numbers_on_map(Picture.read(draw_map(text, 10))) else panic("there aren't two houses")
  expect wet.origin.distance_to(dry.origin) >= 22.0
}

test "houses that share a cell at the map's edge stay out of the key" {
  houses = List.filled_by(5, at => "house 210,1 90 Door {at}\n").join("")
  numbers = numbers_on_map(Picture.read(draw_map("river 1,1\n{houses}" + "0 ".repeat(210), 10)))
  expect numbers.size == 5 and numbers.all(number => number.origin.x <= F64(map_left + map_width))
}

// Houses and a refuge on a dozen cells at one end of a map, whose cells may be small.
data Hamlet { homes: List<u8>, refuge: u8, shape: u8, is_at_far_end: Bool } where homes.size <= 7

fn Hamlet.forecast(self) -> Forecast {
  (width, rows) = [(4, 3), (30, 3), (60, 3), (210, 3), (4, 40), (4, 140)][Int(@shape) % 6]
  (left, top) = if @is_at_far_end { (width - 3, rows - 2) } else { (1, 1) }
  places = List.filled_by(12, at => "{left + at % 4},{top + at / 4}")
  var text = "river 1,1\npath {places[Int(@refuge) % 12]}\n"
  for index, home in @homes {
    text.add("house {places[Int(home) % 12]} {index} Home {index}\n")
  }

  forecast_of(text + flat_ground(width, rows))
}

test "in a crowd, each symbol is in full view on the map, and shows where it belongs" (
  hamlet: Hamlet,
  is_flooded: Bool,
) {
  forecast = hamlet.forecast()
  (level, meaning) = if is_flooded { (3, lost) } else { (0, holding) }
  expect_houses_to_be_shown(forecast, level)

  picture = Picture.read(depth_map(forecast, level))
  [refuge] = refuges_on_map(picture, meaning) else panic("there isn't one refuge")
  cell = picture.middle_of(forecast.refuges[0], forecast.plain.grid.width)
  expect spot_meant(picture, refuge).distance_to(cell) < 0.1

  // A house is 21 pixels wide and 27 high, and a refuge is smaller.
  feet = numbers_on_map(picture).map(foot_of) + [refuge]
  for at, foot in feet {
    expect F64(map_left) <= foot.x <= F64(map_left + map_width) and F64(map_top) <= foot.y
    expect feet[..at].all(
      other => (other.x - foot.x).abs() > 21.0 or (other.y - foot.y).abs() > 27.0
    )
  }
}

test "a house that there's no room for is still drawn, under the others" {
  houses = List.filled_by(90, at => "house 1,1 90 Door {at}\n").join("")
  numbers = numbers_on_map(Picture.read(draw_map("river 1,1\n{houses}0", 10)))
  expect numbers.size == 90 and Set.of(numbers.map(number => copy number.words)).size == 90
  expect numbers.last_where(number => number.origin == numbers[0].origin)?.words == "1"
}

test "the key has the pink line only when a house or a refuge was moved" {
  for (neighbor, moved) in [
    ("", 0),
    ("house 2,1 9 Bo", 0),
    ("house 1,1 9 Bo", 1),
    ("path 1,1", 1),
  ] {
    svg = draw_map("river 1,1\nhouse 1,1 9 Ada\n{neighbor}\n0 0", 5)
    expect svg.count("From a crowded symbol to its place") == moved
    expect Picture.read(svg).all("line").size == 2 * moved
  }
}

test "the key gives each of its colors one meaning" {
  expect Set.of(Plight.all.map(plight => "{plight.color}")).size == Plight.all.size
  expect Set.of(Pen.all.map(pen => "{pen.color}")).size == Pen.all.size
}

test "each stretch of lost or holding refuges has its own symbol, on its first cell" (
  village: model.Village,
  stage: u8,
) {
  forecast = forecast_of(village.survey())
  top = village.tops()[Int(stage) % village.tops().size]
  for level in [top, top + 1] {
    picture = Picture.read(depth_map(forecast, level))
    red = village.refuge_symbols(level, are_lost: true)
    expect cells_with_symbol(picture, forecast.plain.grid, lost) == red
    expect cells_with_symbol(picture, forecast.plain.grid, holding)
      == village.refuge_symbols(level, are_lost: false)
    expect picture.all("text").count(text => text.words == lost) == min(red.size, 1)
  }
}

test "in a crowd with no room, no lost refuge is hidden under a green symbol" {
  refuges = List.filled_by(840, at => "refuge {at + 1},1 {at % 2 * 50}\n").join("")
  picture = Picture.read(draw_map("river 1,1\npath 1,1 840,1\n{refuges}" + "0 ".repeat(840), 10))
  expect refuges_on_map(picture, lost).size == 420 and refuges_on_map(picture).size == 420

  green = color_for(picture, holding)
  discs = picture.all("circle").filter(is_on_map)
  for at, disc in discs {
    if disc.get("fill") != green { continue }
    beneath = discs[..at].filter(other => other.origin.distance_to(disc.origin) < 18.0)
    expect beneath.all(other => other.get("fill") == green)
  }
}

test "a drowned refuge is crossed out, and the dry one beside it has its own symbol" {
  forecast = forecast_of("river 1,1\npath 2,1 3,1\nrefuge 2,1\nrefuge 3,1 500\n0 50 50")
  cases: List<(Height, List<Int>, List<Int>)> = [
    (50, [1], []),
    (51, [2], [1]),
    (300, [2], [1]),
    (500, [2], [1]),
    (501, [], [1]),
  ]
  for (level, green, red) in cases {
    svg = depth_map(forecast, level)
    expect cells_with_symbol(Picture.read(svg), forecast.plain.grid, holding) == green
    expect cells_with_symbol(Picture.read(svg), forecast.plain.grid, lost) == red
    expect svg.count(lost) == red.size
  }
}

test "with no refuge named, the symbol is on the hill and not on the bridge" {
  picture =
    Picture.read(draw_map("river 1,1\nboardwalk 500 1,1 2,1\npath 2,1 4,1\n0 50 100 300", 60))
  [symbol] = refuges_on_map(picture) else panic("there isn't one refuge")
  expect symbol.distance_to(picture.middle(at(3, 0))) < 0.1
}

const under_water = "Any of those, under water"
const line_meanings: List<Text> = ["Embankment", "Footpath", "Boardwalk or bridge", under_water]

// A line on the map, with the key's words for it.
data Drawn { corners: List<Spot>, radius: F64, meaning: Text }

fn drawn_lines(picture: Picture) -> List<Drawn> {
  styles = line_meanings.map(meaning => picture.symbol_for(meaning).map(style))
  lines_on_map(picture).map(shape => {
    at = styles.find_where(pens => pens.has(style(shape))) else panic("a line isn't in the key")
    radius = shape.number("stroke-width") / 2.0
    Drawn { corners: shape.corners(), radius, meaning: line_meanings[at] }
  })
}

// What the lines over a spot mean, from the bottom up. Dots count all along their line.
fn meanings_at(lines: [Drawn], spot: Spot) -> List<Text> {
  var meanings = lines
    .filter(line => spot.distance_to_line(line.corners) < line.radius)
    .map(line => copy line.meaning)
  meanings.dedup()
  meanings
}

// Spots along a straight line, and a little to each side of it, where even a footpath reaches.
fn spots_along(from: Spot, to: Spot, count: Int) -> List<Spot> {
  List.filled_by(count + 1, at => {
    spot = from.towards(to, F64(at) / F64(count))
    Spot { ..spot, y: spot.y + [0.0, 0.8, -0.8][at % 3] }
  })
}

type Work = path | boardwalk(Step) | bank(Step) | path_on_bank(Step)
type Spots = List<u8> where 1 <= it.size <= 4

// Each of the terrain's cells becomes a square of `zoom` cells, and the last is drawn out to
// `width`.
table Scale | zoom: Size | width: Size {
  coarse    | 1          | 5
  medium    | 3          | 120
  fine      | 5          | 300
  finer     | 6          | 840
  finest    | 6          | 1500
}

data Works { terrain: Terrain, scale: Scale, lines: List<(Work, Spots)> } where 1 <= lines.size <= 3

fn Works.place(self, spot: u8) -> Text {
  (point, zoom) = (@terrain.point(spot), @scale.zoom)
  written([at(point.x * zoom, point.y * zoom)])
}

fn Works.forecast(self) -> Forecast {
  var text = "river {@place(@terrain.river)}\n"
  for (work, course) in @lines {
    places = course.map(spot => @place(spot)).join(" ")
    text.add(match work {
      :path => "path {places}\n"
      :boardwalk(deck) => "boardwalk {50 * deck} {places}\n"
      :bank(crest) => "bank {50 * crest} {places}\n"
      :path_on_bank(crest) => "bank {50 * crest} {places}\npath {places}\n"
    })
  }

  for steps in @terrain.ground[..@terrain.width * @terrain.rows].chunks(@terrain.width) {
    row = List.filled_by(@scale.width, x => "{50 * steps[min(x / @scale.zoom, steps.size - 1)]}")
    text.add("{row.join(" ")}\n".repeat(@scale.zoom))
  }

  forecast_of(text)
}

// A line of the survey on the page, and the key's words for it at the middle of each of its cells.
data Expected { bends: List<Spot>, cells: List<(Spot, Text)> }

fn expected_lines(forecast: Forecast, picture: Picture, level: Int) -> List<Expected> {
  (plain, width) = (forecast.plain, forecast.plain.grid.width)

  // The highest footpath in a cell counts, so a dry deck keeps all the others there solid.
  decked = plain.footpaths
    .filter(footpath => footpath.deck is some(deck) and level <= deck)
    .flat_map(footpath => copy footpath.line.cells)
  banks = plain.banks.map(bank => (copy bank.line, "Embankment", List<Int>()))
  footpaths = plain.footpaths.map(footpath => {
    meaning = if footpath.deck is none { "Footpath" } else { "Boardwalk or bridge" }
    (copy footpath.line, meaning, copy decked)
  })

  (banks + footpaths).map(((line, meaning, raised)) => Expected {
    bends: line.points.map(point => picture.middle(point)),
    cells: line.cells.map(cell => {
      is_under = level >= forecast.flood.wet_from(cell) and not raised.has(cell)
      (picture.middle_of(cell, width), "{if is_under { under_water } else { meaning }}")
    }),
  })
}

// The words for those of the line's cells that are within a pen's reach of the spot.
fn Expected.near(self, spot: Spot, cell_size: F64) -> Set<Text> {
  reach = cell_size / 2.0 + 5.0
  near = @cells.filter(
    ((middle, _)) => max((middle.x - spot.x).abs(), (middle.y - spot.y).abs()) < reach
  )
  Set.of(near.map(((_, meaning)) => copy meaning))
}

test "at any scale, a line follows its course, and is dotted just where it's under water" (
  works: Works,
) {
  set_time_limit(120s)
  (forecast, level) = (works.forecast(), works.terrain.level())
  picture = Picture.read(depth_map(forecast, level))
  (lines, expected) = (drawn_lines(picture), expected_lines(forecast, picture, level))
  for line in lines {
    halfway = List.filled_by(
      line.corners.size - 1,
      at => line.corners[at].towards(line.corners[at + 1], 0.5),
    )
    expect expected.any(course => {
      (line.corners + halfway).all(spot => spot.distance_to_line(course.bends) < 0.2)
    })
  }

  size = cell_size(forecast.plain.grid)
  for course in expected {
    for at, bend in course.bends {
      for spot in spots_along(course.bends[max(at - 1, 0)], bend, 20) {
        seen = meanings_at(lines, spot)
        expect seen.all(meaning => expected.any(other => other.near(spot, size).has(meaning)))
        if course.near(spot, size).keys() is [meaning] { expect seen.has(meaning) }
      }
    }
  }
}

test "nothing covers a dry footpath but another, and the order of the lines doesn't show" (
  works: Works,
) {
  set_time_limit(120s)
  (forecast, level) = (works.forecast(), works.terrain.level())
  picture = Picture.read(depth_map(forecast, level))
  reversed =
    Picture.read(depth_map(Works { ..works, lines: works.lines.reversed() }.forecast(), level))
  (lines, reversed_lines) = (drawn_lines(picture), drawn_lines(reversed))
  for course in expected_lines(forecast, picture, level) {
    for at, bend in course.bends {
      for spot in spots_along(course.bends[max(at - 1, 0)], bend, 20) {
        seen = meanings_at(lines, spot)
        expect seen.last() == meanings_at(reversed_lines, spot).last()
        expect seen.any(is_dry_way) == (seen.last() is some(top) and is_dry_way(top))
      }
    }
  }
}

fn is_dry_way(meaning: Text) -> Bool { meaning == "Footpath" or meaning == "Boardwalk or bridge" }

test "on a fine map, a path on an embankment is solid until the water tops it" {
  (rows, first, last) = each((3, 2, 2), (40, 2, 39))
  course = "100,{first} 1400,{last}"
  text = "river 1,1\nbank 300 {course}\npath {course}\nrefuge 1400,{last}\nhouse 100,{first} 400 Weaver\n"
    + flat_ground(1500, rows)
  forecast = forecast_of(text)
  for level in [200, 300, 301] {
    picture = Picture.read(depth_map(forecast, level))
    lines = drawn_lines(picture)
    from = picture.middle(at(99, first - 1))
    for spot in spots_along(from, picture.middle(at(1399, last - 1)), 40) {
      expect meanings_at(lines, spot).join(", ")
        == if level <= 300 { "Embankment, Footpath" } else { under_water }
    }
  }
}

test "a dry boardwalk is solid, whether a path along it comes before or after" {
  lines = each("boardwalk 300 1,1 5,1\npath 1,1 5,1", "path 1,1 5,1\nboardwalk 300 1,1 5,1")
  picture =
    Picture.read(draw_map("river 1,1\n{lines}\nrefuge 5,1\nhouse 1,1 400 Weaver\n0 0 0 0 0", 200))
  for spot in spots_along(picture.middle(at(0, 0)), picture.middle(at(4, 0)), 20) {
    expect meanings_at(drawn_lines(picture), spot).last() == "Boardwalk or bridge"
  }
}

test "a path is dotted in the river, and solid behind a ridge" {
  picture = Picture.read(draw_map("river 1,1\npath 1,1 3,1\n0 300 0", 100))
  for cell, meaning in [under_water, "Footpath", "Footpath"] {
    expect meanings_at(drawn_lines(picture), picture.middle(at(cell, 0))).join(", ") == meaning
  }
}

test "a path has a dot where just one of its cells is wet, however small that is" {
  width = each(5, 300, 1500)
  row = List.filled_by(width, x => if x == width / 2 { "0" } else { "90" }).join(" ")
  picture = Picture.read(draw_map("river {width / 2 + 1},1\npath 1,1 {width},1\n{row}", 10))
  expect meanings_at(drawn_lines(picture), picture.middle(at(width / 2, 0))).join(", ")
    == under_water
}

test "a path along a diagonal ridge has a dot at each corner where it needs a wet cell" {
  course = each("1,1 2,2", "2,2 1,1")
  picture = Picture.read(draw_map("river 2,1\npath {course}\n90 0\n90 90", 10))
  corner = picture.middle(at(0, 0)).towards(picture.middle(at(1, 1)), 0.5)
  expect meanings_at(drawn_lines(picture), corner).join(", ") == under_water
}

test "every line is drawn, over the ground and under the houses, with paths on top of banks" {
  lines = "path 1,1 2,1\nbank 50 1,1 2,1\nboardwalk 70 1,2 2,2\nbank 60 2,2\npath 1,1 1,2"
  picture = Picture.read(draw_map("river 1,1\n{lines}\nhouse 1,1 90 Ada\n0 0\n0 0", 0))
  expect lines_on_map(picture).map(line => line.get("stroke"))
    == [Pen.bank, :bank, :path, :path, :boardwalk].map(pen => "{pen.color}")

  // The ground is layer 0, lines are 1 and houses are 2.
  layers = picture.shapes.filter(is_on_map).filter_map(shape => {
    if shape.is_cells() {
      some(0)
    } else if shape.tag.name == "polyline" {
      some(1)
    } else if shape.words == "1" {
      some(2)
    } else {
      none
    }
  })

  expect layers.is_sorted() and Set.of(layers).size == 3
}
