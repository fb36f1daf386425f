import ./helpers { flat_ground, forecast_of }
import ./houses { Outlook }
import ./layout { map_left, map_top, map_width, page_width }
import ./maps {
  color_for, draw_map, holding, is_on_map, lines_on_map, lost, refuges_on_map, spot_meant, style,
}
import ./picture { depth_map }
import ./svg { Picture, Shape }
import ./terrain { Step, Terrain }

data Home { spot: u8, floor: Step }
data Way { from: u8, to: u8, deck: Step? }

// Unlike the slow model's village, this varies in size, and its houses may share a cell.
data Settlement { terrain: Terrain, homes: List<Home>, ways: List<Way>, names_refuge: Bool }
  where homes.size <= 7, ways.size <= 3

fn Settlement.forecast(self) -> Forecast {
  var features = ""
  for way in @ways {
    kind = if way.deck is some(deck) { "boardwalk {50 * deck}" } else { "path" }
    features.add("{kind} {@terrain.place(way.from)} {@terrain.place(way.to)}\n")
    if @names_refuge { features.add("refuge {@terrain.place(way.to)}\n") }
  }

  for index, home in @homes {
    floor = 50 * max(home.floor, @terrain.ground[@terrain.cell(home.spot)])
    features.add("house {@terrain.place(home.spot)} {floor} Home {index}\n")
  }

  @terrain.forecast(features)
}

// The key's words for a house's symbol, and the list's words for what has happened to it.
fn words_for_house(outlook: Outlook, level: Int) -> (Text, Text) {
  is_cut_off = level >= (outlook.path_lost else level)
  path = if outlook.path_lost is none {
    "no path"
  } else if is_cut_off {
    "path lost"
  } else {
    "path dry"
  }

  if level >= outlook.floor_wet { return ("House with a wet floor", "{path}, floor wet") }
  (if is_cut_off { "House with no dry path" } else { "House with a dry path" }, path)
}

// Where a house's stilts stand, going by its number.
fn foot_of(number: Shape) -> svg.Spot { svg.Spot { x: number.origin.x, y: number.origin.y + 6.0 } }

// The houses' numbers, in the order that they're drawn.
fn numbers_on_map(picture: Picture) -> List<Shape> {
  roof = picture.symbol_for("House with a dry path")[0].get("d")
  picture.all("text").filter(text => is_on_map(text) and picture.group_of(text)[0].get("d") == roof)
}

fn expect_houses_to_be_shown(forecast: Forecast, level: Height) {
  picture = Picture.read(depth_map(forecast, level))
  outlooks = forecast.outlooks
  numbers = numbers_on_map(picture)
  expect numbers.map(number => number.words) == List.filled_by(outlooks.size, at => "{at + 1}")

  var entries = List<svg.Spot>()
  for index, outlook in outlooks {
    (meaning, news) = words_for_house(outlook, level)
    (number, place) = (numbers[index], outlook.house.place)
    expect picture.group_of(number)[0].get("fill") == color_for(picture, meaning)
    expect number.get("fill") != color_for(picture, meaning)

    // The stilts stand on the cell's middle, unless an earlier house is in the way.
    cell = picture.middle(place)
    expect spot_meant(picture, foot_of(number)).distance_to(cell) < 0.1
    expect foot_of(number).distance_to(cell) < 0.1
      or numbers[..index].any(other => foot_of(other).distance_to(cell) < 36.0)

    [symbol, listed_number] =
      picture.symbol_for("{outlook.house.name}: {news}") else panic("no house is beside its name")
    expect listed_number.words == number.words and symbol.get("fill") == color_for(picture, meaning)
    expect not is_on_map(symbol) and symbol.origin.x < F64(page_width)
    expect symbol.origin.y + 11.0 < picture.all("svg")[0].number("height")
    expect entries.all(other => other.distance_to(symbol.origin) >= 22.0)
    entries.push(symbol.origin)
  }

  cut_off = outlooks.count(outlook => not words_for_house(outlook, level).1.starts_with("path dry"))
  wet = outlooks.count(outlook => level >= outlook.floor_wet)
  totals = "Houses with no dry path: {cut_off} of {outlooks.size}. Wet floors: {wet}."
  expect outlooks.is_empty() or picture.all("text").any(text => text.words.ends_with(totals))
}

test "each house is on its own cell, with its number in the list and the key's symbol" (
  settlement: Settlement,
) {
  expect_houses_to_be_shown(settlement.forecast(), settlement.terrain.level())
}

test "the houses' symbols change as the river rises" {
  text = """
    river 1,1
    path 2,1 4,1 4,2
    house 2,1 150 Ada
    house 3,1 200 Bo
    house 1,2 90 Cy
    house 3,1 300 Di
    0  50 100 300
    20 90 300 400
    """
  expect_houses_to_be_shown(forecast_of(text), each(50, 51, 100, 101, 150, 151, 301))
}

test "on a fine map, a house with a wet floor isn't hidden behind its neighbor" {
  text = "river 1,1\nhouse 1,70 5 Wet\nhouse 1,71 90 Dry\n" + "0\n".repeat(140)
  [wet, dry] =
    numbers_on_map(Picture.read(draw_map(text, 10))) else panic("there aren't two houses")
  expect wet.origin.distance_to(dry.origin) >= 22.0
}

test "houses that share a cell at the map's edge stay out of the key" {
  houses = List.filled_by(5, at => "house 210,1 90 Door {at}\n").join("")
  numbers = numbers_on_map(Picture.read(draw_map("river 1,1\n{houses}" + "0 ".repeat(210), 10)))
  expect numbers.size == 5 and numbers.all(number => number.origin.x <= F64(map_left + map_width))
}

// Houses and a refuge on a dozen cells at one end of a map, whose cells may be small.
data Hamlet { homes: List<u8>, refuge: u8, shape: u8, is_at_far_end: Bool } where homes.size <= 7

fn Hamlet.forecast(self) -> Forecast {
  (width, rows) = [(4, 3), (30, 3), (60, 3), (210, 3), (4, 40), (4, 140)][Int(@shape) % 6]
  (left, top) = if @is_at_far_end { (width - 3, rows - 2) } else { (1, 1) }
  places = List.filled_by(12, at => "{left + at % 4},{top + at / 4}")
  var text = "river 1,1\npath {places[Int(@refuge) % 12]}\n"
  for index, home in @homes {
    text.add("house {places[Int(home) % 12]} {index} Home {index}\n")
  }

  forecast_of(text + flat_ground(width, rows))
}

test "in a crowd, each symbol is in full view on the map, and shows where it belongs" (
  hamlet: Hamlet,
  is_flooded: Bool,
) {
  forecast = hamlet.forecast()
  (level, meaning) = if is_flooded { (3, lost) } else { (0, holding) }
  expect_houses_to_be_shown(forecast, level)

  picture = Picture.read(depth_map(forecast, level))
  [refuge] = refuges_on_map(picture, meaning) else panic("there isn't one refuge")
  cell = picture.middle_of(forecast.refuges[0], forecast.plain.grid.width)
  expect spot_meant(picture, refuge).distance_to(cell) < 0.1

  // A house is 21 pixels wide and 27 high, and a refuge is smaller.
  feet = numbers_on_map(picture).map(foot_of) + [refuge]
  for at, foot in feet {
    expect F64(map_left) <= foot.x <= F64(map_left + map_width) and F64(map_top) <= foot.y
    expect feet[..at].all(
      other => (other.x - foot.x).abs() > 21.0 or (other.y - foot.y).abs() > 27.0
    )
  }
}

test "a house that there's no room for is still drawn, under the others" {
  houses = List.filled_by(90, at => "house 1,1 90 Door {at}\n").join("")
  numbers = numbers_on_map(Picture.read(draw_map("river 1,1\n{houses}0", 10)))
  expect numbers.size == 90 and Set.of(numbers.map(number => copy number.words)).size == 90
  expect numbers.last_where(number => number.origin == numbers[0].origin)?.words == "1"
}

test "in a crowd with no room, no lost refuge is hidden under a green symbol" {
  refuges = List.filled_by(840, at => "refuge {at + 1},1 {at % 2 * 50}\n").join("")
  picture = Picture.read(draw_map("river 1,1\npath 1,1 840,1\n{refuges}" + "0 ".repeat(840), 10))
  expect refuges_on_map(picture, lost).size == 420 and refuges_on_map(picture).size == 420

  green = color_for(picture, holding)
  discs = picture.all("circle").filter(is_on_map)
  for at, disc in discs {
    if disc.get("fill") != green { continue }
    beneath = discs[..at].filter(other => other.origin.distance_to(disc.origin) < 18.0)
    expect beneath.all(other => other.get("fill") == green)
  }
}

test "a refuge's stilts change the houses' symbols on a map, and nothing else" {
  text = "river 1,1\npath 2,1 3,1\nhouse 3,1 500 Ada\n0 50 450\nrefuge 2,1"
  for level in [50, 401] {
    expect draw_map("{text} 400", level) == draw_map(text, level)
  }

  // The footpath under the refuge is still dotted, and there's no boardwalk.
  (raised, low) = (draw_map("{text} 400", 400), draw_map(text, 400))
  expect raised.contains(">Ada: path dry<") and low.contains(">Ada: path lost<")
  expect raised.contains("Houses with no dry path: 0 of 1. Wet floors: 0.")
  expect lines_on_map(Picture.read(raised)).map(style) == lines_on_map(Picture.read(low)).map(style)
  expect_houses_to_be_shown(forecast_of("{text} 400"), each(400, 401))
}
