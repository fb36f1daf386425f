import ./layout { map_height, map_left, map_top, map_width }
import ./maps { color_for, draw_map }
import ./picture { depth_map }
import ./svg { Picture }
import ./terrain { Terrain }

test "water is colored by its depth, and a hollow that it can't reach is shown as dry" {
  svg = draw_map("river 1,1\n0 0 90 300 20\n0 99 100 300 20", 100)
  expect svg.contains("fill='#68aee0' d='M0 0h2v1h-2zM0 1h1v1h-1z'")
  expect svg.contains("fill='#cfeaf7' d='M2 0h1v1h-1zM1 1h1v1h-1z'")
  expect svg.contains("fill='#f6d47c' d='M4 0h1v1h-1zM4 1h1v1h-1z'")
  expect svg.contains("Water covers 5 of 10 cells.")
}

table words_for_depth(depth: Int) -> Str {
  1..=15    => "1 to 15 cm: ankle deep"
  16..=50   => "16 to 50 cm: knee deep"
  51..=100  => "51 to 100 cm: waist deep"
  101..=200 => "101 to 200 cm: up to head deep"
  201..=350 => "201 to 350 cm"
  else      => "over 350 cm"
}

test "each cell is painted once, in the color that the key gives for it" (terrain: Terrain) {
  (forecast, level) = (terrain.forecast(""), terrain.level())
  picture = Picture.read(depth_map(forecast, level))
  var wet = 0
  for cell, height in forecast.flood.surface {
    spot = picture.middle_of(cell, terrain.width)
    expect F64(map_left) < spot.x < F64(map_left + map_width)
    expect F64(map_top) < spot.y < F64(map_top + map_height)

    colors = picture.colors_at(spot)
    if level >= forecast.flood.wet_from(cell) {
      expect colors == [color_for(picture, words_for_depth(level - height))]
      wet += 1
    } else if height < level {
      expect colors == [color_for(picture, "Dry, though lower than the river")]
    } else {
      expect colors.size == 1 and shades.land_colors.has(colors[0])
    }
  }

  expect picture.all("text")
    .any(text => text.words.starts_with("Water covers {wet} of {forecast.flood.surface.size} "))
}
