// These tests read a poster back, and compare it with what `gauge` prints.
import ./helpers { forecast_of }
import ./model { Village }
import ./picture
import ./svg { Picture, Shape, Spot }

fn poster_of(forecast: Forecast) -> Picture { Picture.read(draw(forecast, marks.find(forecast))) }

fn start_of(text: Shape) -> Spot { text.on_page(text.number("x"), text.number("y")) }

fn level_in(text: Shape) -> F64 {
  text.words.cut(' ').0.to_float() else panic("no level: {text.words}")
}

// The headings and events, from the top of the page down.
fn rows_on(poster: Picture) -> List<Shape> {
  poster.all("text").filter(text => text.words.contains(": ")).sorted_by(text => start_of(text).y)
}

fn expect_all_that_is_printed(poster: Picture, printed: Str) {
  var labels = List<List<Text>>(), pathless = List<Text>()
  for line in printed.lines()[1..] {
    if line.starts_with("No path") {
      pathless.push(line)
    } else if line.starts_with("  ") {
      labels[0].push(line.trim())
    } else {
      labels.insert(0, [line])
    }
  }

  rows = rows_on(poster)
  expect rows.map(row => copy row.words) == labels.flat_map(label => copy label) + pathless

  page = poster.all("svg")[0]
  for at, row in rows {
    expect start_of(row).x + F64(room_for(row.words, 15)) < page.number("width")
    expect 100.0 < start_of(row).y < page.number("height") - 10.0
    expect at == 0 or start_of(row).y - start_of(rows[at - 1]).y >= 22.0
  }
}

fn expect_true_heights(poster: Picture) {
  parts = poster.symbol_for("cm")
  [staff] = parts.filter(part => part.tag.name == "rect") else panic("there isn't one staff")
  numbers = parts.filter(part => part.tag.name == "text")
  (low, high) = (level_in(numbers[0]), level_in(numbers[numbers.size - 1]))
  per_cm = staff.number("height") / (high - low)
  for number in numbers {
    expect (start_of(number).y - 5.0 - staff.number("y") - (high - level_in(number)) * per_cm).abs()
      < 0.01
  }

  (headings, lines) =
    (rows_on(poster).filter(row => row.words.contains(" cm: ")), poster.all("line"))
  expect lines.size == headings.size
  for at, line in lines {
    (level, heading) = (level_in(headings[at]), start_of(headings[at]))
    expect low <= level <= high
    expect line.number("x1") == staff.number("x") + staff.number("width")
    expect (line.number("y1") - staff.number("y") - (high - level) * per_cm).abs() < 0.01
    expect line.number("x2") == heading.x - 8.0 and line.number("y2") == heading.y - 5.0

    // Lines across the same gap can only cross by changing their order.
    if at == 0 { continue }
    above = lines[at - 1]
    expect above.number("x2") == line.number("x2")
    expect above.number("y1") < line.number("y1") and above.number("y2") < line.number("y2")
  }
}

fn expect_a_true_poster(text: Str) {
  forecast = forecast_of(text)
  poster = poster_of(forecast)
  expect poster.all("text")[0].words == forecast.plain.title
  expect_all_that_is_printed(poster, report.mark_list(forecast, marks.find(forecast)))
  expect_true_heights(poster)
}

test "each mark stands beside the gauge with its events, and a line to its true height" (
  village: Village,
) {
  expect_a_true_poster(village.survey())
}

test "sixty marks that are a centimeter apart all find room, wherever they are on the gauge" {
  houses = List.filled_by(60, at => "house 1,1 {300 + at} Door {at}\n").join("")
  (bed, hill) = (each(290, 0, -1_000_000_000), each(360, 900, 1_000_000_000))
  expect_a_true_poster("river 1,1\npath 1,1 2,1\n{houses}{bed} {hill}")
}

test "a poster may have one mark or none, and any title or name" {
  house = each("", "house 1,1 0 <b>B&B {"W".repeat(200)}")
  expect_a_true_poster("title </svg> & more\nriver 1,1\n{house}\n0 10 20")
}

test "each kind of event has a color and a symbol of its own" {
  forecast = forecast_of("river 1,1\npath 3,1\nhouse 3,1 90 Ada\n0 300 40")
  poster = poster_of(forecast)
  events = rows_on(poster)[1..]
  expect Set.of(events.map(row => row.get("fill"))).size == events.size == 5
  expect Set.of(events.map(row => poster.symbol_for(row.words)[0].get("fill"))).size == 5
}

test "a lost refuge is red and crossed out, with none of a safe refuge's green" {
  forecast = forecast_of("river 1,1\npath 2,1\nrefuge 2,1 400\n0 50")
  poster = poster_of(forecast)
  [heading, row] = rows_on(poster) else panic("there isn't one event")
  expect heading.words.starts_with("401 cm") and row.get("fill") == "#7a1030"

  [disc, _, slash] = poster.symbol_for("Refuge lost: 2,1") else panic("it isn't crossed out")
  expect disc.get("fill") == row.get("fill") and slash.get("stroke") == row.get("fill")

  safe = Picture.read(picture.depth_map(forecast, 400)).symbol_for("Refuge, where the paths lead")
  expect not draw(forecast, marks.find(forecast)).contains(safe[0].get("fill"))
}

test "the maps give a lost refuge the poster's symbol" {
  forecast = forecast_of("river 1,1\npath 2,1\n0 50")
  on_map = Picture.read(picture.depth_map(forecast, 51)).symbol_for("Refuge lost")
  expect on_map.map(shape => copy shape.tag)
    == poster_of(forecast).symbol_for("Refuge lost: 2,1").map(shape => copy shape.tag)
}

test "a label is moved only as far as it has to be" {
  expect stack([10, 50], [20, 20], 100) == [10, 50]
  expect stack([-5, 0, 90, 95], [20, 20, 20, 20], 100) == [0, 20, 60, 80]
}
