// Reads a depth map as a pupil would, by its key, so that tests can compare it with the forecast.
import ./helpers { forecast_of }
import ./layout { key_left, map_height, map_top }
import ./picture
import ./plain { Height }
import ./svg { Picture, Shape, Spot }

pub fn draw_map(text: Str, level: Height) -> Text { picture.depth_map(forecast_of(text), level) }

pub fn is_on_map(shape: Shape) -> Bool {
  shape.origin.y < F64(map_top + map_height) and shape.origin.x < F64(key_left)
}

pub fn color_for(picture: Picture, words: Str) -> Text { picture.symbol_for(words)[0].get("fill") }

// The spot that a symbol stands for, which is its own unless a thin line leads from it to another.
pub fn spot_meant(picture: Picture, foot: Spot) -> Spot {
  for line in picture.all("line").filter(is_on_map) {
    if line.on_page(line.number("x1"), line.number("y1")).distance_to(foot) < 0.1 {
      return line.on_page(line.number("x2"), line.number("y2"))
    }
  }

  foot
}

pub const holding = "Refuge, where the paths lead"
pub const lost = "Refuge lost"

// Where the key's symbol with this meaning is drawn on the map.
pub fn refuges_on_map(picture: Picture, meaning: Str = holding) -> List<Spot> {
  if not picture.all("text").any(text => text.words == meaning) { return [] }
  color = color_for(picture, meaning)
  picture.all("circle")
    .filter(circle => is_on_map(circle) and circle.get("fill") == color)
    .map(circle => circle.origin)
}

// How a line looks, whatever its course.
pub fn style(line: Shape) -> List<Text> {
  ["stroke", "stroke-width", "stroke-dasharray", "fill"].map(name => line.get(name))
}

pub fn lines_on_map(picture: Picture) -> List<Shape> {
  picture.all("polyline").filter(line => is_on_map(line))
}
