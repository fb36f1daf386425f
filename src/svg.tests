// Reads a picture back, so that tests can ask what someone would see at a spot on the page. It
// knows just the parts of SVG that the maps use, and panics at any others.
import html
import ./grid { Point }

pub data Spot { x: F64, y: F64 }

pub fn Spot.distance_to(self, other: Spot) -> F64 {
  ((@x - other.x).powi(2) + (@y - other.y).powi(2)).sqrt()
}

// The spot that's this share of the way to the other.
pub fn Spot.towards(self, other: Spot, share: F64) -> Spot {
  Spot { x: @x + share * (other.x - @x), y: @y + share * (other.y - @y) }
}

// The distance to a line that runs straight from each corner to the next.
pub fn Spot.distance_to_line(self, corners: [Spot]) -> F64 {
  var least = @distance_to(corners[0])
  for at in 1..corners.size {
    (from, to) = (corners[at - 1], corners[at])
    if from == to { continue }
    along = (@x - from.x) * (to.x - from.x) + (@y - from.y) * (to.y - from.y)
    share = (along / from.distance_to(to).powi(2)).clamp(0.0, 1.0)
    least = min(least, @distance_to(from.towards(to, share)))
  }

  least
}

// An element, with what it inherits from those around it.
pub data Shape {
  tag: html.Tag,
  parent: Int = -1,
  words: Text = "",
  origin: Spot = Spot { x: 0.0, y: 0.0 },
  scale: F64 = 1.0,
}

pub fn Shape.get(self, name: Str) -> Text { @tag.get(name) else "" }

fn numbers(text: Str) -> List<F64> {
  text.replace(",", " ").words().map(word => word.to_float() else panic("not a number: {word}"))
}

pub fn Shape.number(self, name: Str) -> F64 { numbers(@get(name)).first() else 0.0 }

// The number that a text shows.
pub fn Shape.value(self) -> F64 { @words.to_float() else panic("not a number: {@words}") }

pub fn Shape.on_page(self, x: F64, y: F64) -> Spot {
  Spot { x: @origin.x + x * @scale, y: @origin.y + y * @scale }
}

// The corners of a polyline.
pub fn Shape.corners(self) -> List<Spot> {
  numbers(@get("points")).chunks(2).map(pair => @on_page(pair[0], pair[1]))
}

pub fn Shape.is_cells(self) -> Bool { @get("shape-rendering") == "crispEdges" }

data Box { low: Spot, high: Spot }

fn Box.meets(self, other: Box) -> Bool {
  @low.x <= other.high.x
    and other.low.x < @high.x
    and @low.y <= other.high.y
    and other.low.y < @high.y
}

fn Box.has(self, spot: Spot) -> Bool { @meets(Box { low: spot, high: spot }) }

// The rectangles in a path of cells, whose pieces are like M3 0h2v1h-2z.
fn Shape.boxes(self) -> List<Box> {
  @get("d").split('M').list()[1..].map(piece => {
    [x, y, width, height, back] = numbers(
      piece.replace("h", " ").replace("v", " ").trim_suffix("z")
    ) else panic("not a rectangle: {piece}")
    if back != -width { panic("not a rectangle: {piece}") }
    Box { low: @on_page(x, y), high: @on_page(x + width, y + height) }
  })
}

// Where a polyline's pen touches the page, which is its whole course or each of its dots.
fn Shape.dabs(self) -> List<List<Spot>> {
  corners = @corners()
  if @get("stroke-linecap") != "round" { panic("an unknown tip") }
  if @get("stroke-dasharray") == "none" { return [corners] }
  period = numbers(@get("stroke-dasharray")).sum()
  var dots: List<List<Spot>> = [[corners[0]]], next = period
  for at in 1..corners.size {
    length = corners[at - 1].distance_to(corners[at])
    while next <= length {
      dots.push([corners[at - 1].towards(corners[at], next / length)])
      next += period
    }

    next -= length
  }

  dots
}

fn Shape.child(self, position: Int, tag: html.Tag) -> Shape {
  var child = Shape { ..self, tag, parent: position, words: "" }
  for step in (tag.get("transform") else "").split(')') {
    (name, some(arguments)) = step.trim().cut('(') else continue
    values = numbers(arguments)
    match name {
      "translate" => child.origin = child.on_page(values[0], values[1])
      "scale" => child.scale *= values[0]
      else => panic("an unknown transform: {name}")
    }
  }

  child
}

// The shapes are in the order that they're drawn.
pub data Picture { shapes: List<Shape> }

pub fn Picture.read(source: Str) -> Picture {
  var shapes: List<Shape> = [Shape { tag: html.Tag { name: "document" } }], open: List<Int> = [0]
  for token in html.tokens(source) {
    current = open[open.size - 1]
    match token {
      :start(tag) => {
        if not tag.is_self_closing { open.push(shapes.size) }
        shapes.push(shapes[current].child(current, tag))
      }
      :end(name) => {
        if name != shapes[current].tag.name { panic("</{name}> closes nothing") }
        _ = open.pop()
      }
      :text(words) => shapes[current].words.add(words)
      :comment(_) => {}
    }
  }

  if open.size != 1 { panic("an element isn't closed") }
  Picture { shapes }
}

pub fn Picture.all(self, name: Str) -> List<Shape> {
  @shapes.filter(shape => shape.tag.name == name)
}

// A map's ground, whose own units are cells.
pub fn Picture.ground(self) -> read Shape {
  @shapes.first_where(shape => shape.is_cells()) else panic("there's no ground")
}

// The middle of a cell on the page, going by where the ground is painted.
pub fn Picture.middle(self, cell: Point) -> Spot {
  @ground().on_page(F64(cell.x) + 0.5, F64(cell.y) + 0.5)
}

// The same, by the cell's number on a map that's `width` cells wide.
pub fn Picture.middle_of(self, cell: Int, width: Int) -> Spot {
  @middle(Point { x: cell % width, y: cell / width })
}

// The colors of the cells at a spot, from the bottom layer up.
pub fn Picture.colors_at(self, spot: Spot) -> List<Text> {
  @shapes
    .filter(shape => shape.is_cells() and shape.boxes().any(box => box.has(spot)))
    .map(shape => shape.get("fill"))
}

// The shapes that are grouped with this one, including itself.
pub fn Picture.group_of(self, member: Shape) -> List<Shape> {
  @shapes.filter(shape => shape.parent == member.parent)
}

// The symbol that stands beside these words, in the key or in the list of houses.
pub fn Picture.symbol_for(self, words: Str) -> List<Shape> {
  [label] = @all("text").filter(text => text.words == words) else panic("not one label: {words}")
  @group_of(label).filter(shape => shape.words != words)
}

type Ink = fill(Box) | pen(corners: List<Spot>, radius: F64)

// The cells and lines in a part of the picture, with their colors, from the bottom layer up.
pub type View { inks: List<(Ink, Text)> }

pub fn Picture.view(self, middle: Spot, reach: F64) -> View {
  window = Box {
    low: Spot { x: middle.x - reach, y: middle.y - reach },
    high: Spot { x: middle.x + reach, y: middle.y + reach },
  }

  var inks = List<(Ink, Text)>()
  for shape in @shapes {
    if shape.is_cells() {
      for box in shape.boxes() {
        if box.meets(window) { inks.push((:fill(box), shape.get("fill"))) }
      }
    } else if shape.tag.name == "polyline" {
      radius = shape.number("stroke-width") / 2.0
      for dab in shape.dabs() {
        if middle.distance_to_line(dab) < 2.0 * reach + radius {
          inks.push((:pen(dab, radius), shape.get("stroke")))
        }
      }
    }
  }

  View { inks }
}

// The color that's on top, or "" if nothing is drawn there.
pub fn View.color_at(self, spot: Spot) -> Str {
  top = @inks.last_where(((ink, _)) => match ink {
    :fill(box) => box.has(spot)
    :pen(corners, radius) => spot.distance_to_line(corners) < radius
  }) else return ""

  top.1
}
