import ./helpers { at, forecast_of }
import ./maps { draw_map, holding, lost, refuges_on_map, spot_meant }
import ./model { Village }
import ./picture { depth_map }
import ./plain { Height }
import ./svg { Picture }
import ./symbols { refuge_symbol }

test "a guessed refuge may be low ground behind an embankment" {
  text = "river 1,1\nbank 300 3,1 3,2\npath 2,2 4,2\n0 0 0 10\n0 290 200 10"
  expect forecast_of(text).refuges.sorted() == [6, 7]
}

test "a long refuge has one symbol on the map, and one in the key" {
  expect draw_map("river 1,1\nboardwalk 90 1,1 4,1\n0 0 0 0", 10).count(refuge_symbol().text()) == 2
}

test "a long refuge that runs up to the right has one symbol too" {
  svg = draw_map("river 1,1\nboardwalk 90 1,3 3,1\n0 0 0\n0 0 0\n0 0 0", 10)
  expect svg.count(refuge_symbol().text()) == 2
}

// The cells that the refuges' symbols with this meaning stand for, in reading order.
fn cells_with_symbol(picture: Picture, grid: Grid, meaning: Str) -> List<Int> {
  middles = List.filled_by(grid.cell_count(), cell => picture.middle_of(cell, grid.width))
  refuges_on_map(picture, meaning)
    .map(foot => {
      spot = spot_meant(picture, foot)
      middles.find_where(other => other.distance_to(spot) < 0.1) else panic("it's on no cell")
    })
    .sorted()
}

test "each stretch of lost or holding refuges has its own symbol, on its first cell" (
  village: Village,
  stage: u8,
) {
  forecast = forecast_of(village.survey())
  top = village.tops()[Int(stage) % village.tops().size]
  for level in [top, top + 1] {
    picture = Picture.read(depth_map(forecast, level))
    red = village.refuge_symbols(level, are_lost: true)
    expect cells_with_symbol(picture, forecast.plain.grid, lost) == red
    expect cells_with_symbol(picture, forecast.plain.grid, holding)
      == village.refuge_symbols(level, are_lost: false)
    expect picture.all("text").count(text => text.words == lost) == min(red.size, 1)
  }
}

test "a drowned refuge is crossed out, and the dry one beside it has its own symbol" {
  forecast = forecast_of("river 1,1\npath 2,1 3,1\nrefuge 2,1\nrefuge 3,1 500\n0 50 50")
  cases: List<(Height, List<Int>, List<Int>)> = [
    (50, [1], []),
    (51, [2], [1]),
    (300, [2], [1]),
    (500, [2], [1]),
    (501, [], [1]),
  ]
  for (level, green, red) in cases {
    svg = depth_map(forecast, level)
    expect cells_with_symbol(Picture.read(svg), forecast.plain.grid, holding) == green
    expect cells_with_symbol(Picture.read(svg), forecast.plain.grid, lost) == red
    expect svg.count(lost) == red.size
  }
}

test "with no refuge named, the symbol is on the hill and not on the bridge" {
  picture =
    Picture.read(draw_map("river 1,1\nboardwalk 500 1,1 2,1\npath 2,1 4,1\n0 50 100 300", 60))
  [symbol] = refuges_on_map(picture) else panic("there isn't one refuge")
  expect symbol.distance_to(picture.middle(at(3, 0))) < 0.1
}
