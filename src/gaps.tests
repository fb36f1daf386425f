// These tests look closely at a map, to see whether its embankments look broken.
import graph
import ./grid { Point }
import ./houses { Forecast }
import ./picture
import ./shades { Band }
import ./survey
import ./svg { Picture, Shape, Spot, View }

// A map with the river at 200 cm.
data Scene { forecast: Forecast, picture: Picture, ground: Shape }

fn Scene.of(lines: Str, width: Size, rows: Size, height_at: fn(Point) -> Int) -> Scene {
  var text = "{lines}\n"
  for y in 0..rows {
    text.add(List.filled_by(width, x => "{height_at(Point { x, y })}").join(" ") + "\n")
  }

  forecast = Forecast.of(survey.parse(text))
  map = Picture.read(picture.depth_map(forecast, 200))
  ground = map.shapes.first_where(shape => shape.is_cells()) else panic("there's no ground")
  Scene { forecast, picture: map, ground }
}

fn Scene.middle(self, cell: Point) -> Spot { @ground.on_page(F64(cell.x) + 0.5, F64(cell.y) + 0.5) }

// The cell that a survey would call COLUMN,ROW.
fn at(column: Int, row: Int) -> Point { Point { x: column - 1, y: row - 1 } }

fn is_water(color: Str) -> Bool { Band.all.any(band => band.color == color) }

// Whether water is seen all the way between two spots, within `reach` pixels of halfway. This looks
// at every half pixel.
fn Scene.shows_water_between(self, from: Spot, to: Spot, reach: F64) -> Bool {
  middle = from.towards(to, 0.5)
  view = @picture.view(middle, reach)
  seen = graph.reachable([(0, 0)], ((x, y)) => {
    steps: List<(Int, Int)> = [(x - 1, y), (x + 1, y), (x, y - 1), (x, y + 1)]
    steps.filter(step => {
      spot = half_pixels_from(from, step)
      spot.distance_to(middle) < reach and is_water(view.color_at(spot))
    })
  })

  seen.any(step => half_pixels_from(from, step).distance_to(to) < 0.5)
}

fn half_pixels_from(spot: Spot, step: (Int, Int)) -> Spot {
  Spot { x: spot.x + F64(step.0) / 2.0, y: spot.y + F64(step.1) / 2.0 }
}

test "on a map 300 cells wide, water is seen to pass through a gap of one cell" {
  banks = "bank 300 1,10 49,10\nbank 300 51,10 300,10\n{each("", "bank 100 50,10")}"
  scene = Scene.of("river 1,1\n{banks}\nhouse 150,18 100 Weaver", 300, 20, _ => 0)
  expect scene.shows_water_between(scene.middle(at(50, 6)), scene.middle(at(50, 14)), 16.0)
  expect not scene.shows_water_between(scene.middle(at(70, 6)), scene.middle(at(70, 14)), 16.0)
}
