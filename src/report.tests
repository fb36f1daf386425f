import ./helpers { flood_of, forecast_of }
import ./model { Village }
import ./plain { Height }

type Side = Int where 1 <= it <= 4

test "levels gives each cell's level exactly, in the ground's own layout" (
  ground: [Height; 16],
  width: Side,
  rows: Side,
) {
  heights = ground[..width * rows].chunks(width).map(row => row.map(height => "{height}").join(" "))
  flood = flood_of("river {width},1\n{heights.join("\n")}")
  wet_from = List.filled_by(width * rows, cell => flood.wet_from(cell))
  lines = levels(flood).lines().map(line => line.words().list().join(" "))
  expect lines.size == rows + 2
  expect lines[1] == "# The whole map is under water from {wet_from.max() else 0} cm."
  expect lines[2..] == wet_from.chunks(width).map(row => row.map(level => "{level}").join(" "))
}

fn marks_of(text: Str) -> Text {
  forecast = forecast_of(text)
  mark_list(forecast, marks.find(forecast))
}

test "the marks match a slowly rising river" (village: Village) {
  expect marks_of(village.survey()) == village.gauge().join("\n") + "\n"
}

test "a list of places gives the first three, and counts the rest" {
  grid = Grid { width: 3, height: 2 }
  expect places(grid, [0, 2, 3]) == "1,1 3,1 1,2"
  expect places(grid, [0, 2, 3, 5]) == "1,1 3,1 1,2 and 1 more"
}

test "a name can't send commands to the terminal" {
  expect marks_of("river 1,1\nhouse 1,1 5 A\u{1b}[2J\n0").count("A\u{fffd}[2J\n") == 3
}

test "the extreme heights have their marks" {
  expect marks_of("river 1,1\npath 1,1\n-1000000000 1000000000 -1000000000").lines()[1..] == [
    "-999999999 cm: wet cells 1, houses with no dry path 0, wet floors 0",
    "  Refuge lost: 1,1",
    "1000000001 cm: wet cells 3, houses with no dry path 0, wet floors 0",
    "  Sudden flood: 2 cells, up to 2000000001 cm deep, entering at 2,1",
  ]
}
