// Draws a depth map as SVG.
import markup
import ./flood { Flood }
import ./grid { Grid, Point }
import ./plain { Height, Line, Plain }
import ./shades { Band, Shade }

// The page's layout, in pixels. The map is scaled to fit its box, and the key is to its right.
const page_width = 1290
const map_left = 110
const map_top = 84
const map_width = 840
const map_height = 560
const key_left = 980
const row_height = 22

// How each kind of line is drawn. The width and dashes are in pixels.
table Pen   | color: Str | width: F64 | dashes: Str {
  bank      | "#9c7a50"  | 8.0        | "none"
  path      | "#3b2c1e"  | 2.0        | "none"
  boardwalk | "#7d3c98"  | 5.0        | "none"
  dot       | "#ffffff"  | 2.2        | "0.1 7"
  dot_rim   | "#27496b"  | 4.0        | "0.1 7"
}

pub fn depth_map(plain: Plain, flood: Flood, level: Height) -> Text {
  cells = shades.shades(flood, level)
  page_height = map_top + map_height + 30
  heading = "{plain.title} with the river at {level} cm"
  page: Html = """
    <svg xmlns="http://www.w3.org/2000/svg" width="{page_width}" height="{page_height}" viewBox="0 0 {page_width} {page_height}" font-family="sans-serif" font-size="13" fill="#25313b">
    <title>{heading}</title>
    <rect width="100%" height="100%" fill="#fcfaf4"/>
    <text x="{map_left}" y="38" font-size="24" font-weight="bold">{heading}</text>
    <text x="{map_left}" y="60" font-size="15">{summary(cells)}</text>
    <g transform="translate({map_left} {map_top})">
    {landscape(plain, cells, level)}
    </g>
    {key()}
    </svg>

    """
  page.xml()
}

fn cell_size(grid: Grid) -> F64 {
  min(F64(map_width) / F64(grid.width), F64(map_height) / F64(grid.height))
}

// The middle of a cell, in pixels from the map's top left.
fn center(grid: Grid, point: Point) -> Text {
  x = (F64(point.x) + 0.5) * cell_size(grid)
  y = (F64(point.y) + 0.5) * cell_size(grid)
  "{x.to_fixed(1)},{y.to_fixed(1)}"
}

fn landscape(plain: Plain, cells: [Shade], level: Height) -> Html {
  grid = plain.grid
  var lines =
    plain.banks.map(bank => stroke(grid, bank.line, :bank, is_raised: bank.crest >= level))
  for footpath in plain.footpaths {
    lines.push(
      if footpath.deck is some(deck) {
        stroke(grid, footpath.line, :boardwalk, is_raised: deck >= level)
      } else {
        stroke(grid, footpath.line, :path, is_raised: false)
      }
    )
  }

  wet = paint(grid, cells, shade => if shade is :water(_) { "black" } else { none })
  dry = paint(grid, cells, shade => if shade is :water(_) { none } else { "black" })
  """
    <clipPath id="wet">{wet}</clipPath>
    <clipPath id="dry">{dry}</clipPath>
    {paint(grid, cells, shade => "{shade.color()}")}{lines}
    """
}

// A line that isn't raised above the river turns to dots where it crosses water.
fn stroke(grid: Grid, line: Line, pen: Pen, is_raised: Bool) -> Html {
  // The first point is repeated so that a line of one point shows as a dot.
  points =
    "{center(grid, line.points[0])} {line.points.map(point => center(grid, point)).join(" ")}"
  if is_raised { return pen.draw(points) }
  "<g clip-path='url(#dry)'>{pen.draw(points)}</g><g clip-path='url(#wet)'>{dots(points)}</g>\n"
}

// White dots with a dark rim show on every depth of water.
fn dots(points: Str) -> Html { "{Pen.dot_rim.draw(points)}{Pen.dot.draw(points)}" }

fn Pen.draw(self, points: Str) -> Html {
  "<polyline points='{points}' fill='none' stroke='{@color}' stroke-width='{@width}' stroke-dasharray='{@dashes}' stroke-linecap='round' stroke-linejoin='round'/>\n"
}

fn summary(cells: [Shade]) -> Text {
  wet = cells.count(shade => shade is :water(_))
  "Water covers {wet.with_commas()} of {cells.size.with_noun("cell", "cells")}."
}

// Draws the cells that have a color, with one path for each color and a rectangle for each run of
// cells in a row.
fn paint(grid: Grid, cells: [Shade], color_of: fn(Shade) -> Text?) -> List<Html> {
  var outlines = Map<Text, Text>()
  for y in 0..grid.height {
    var x = 0
    for run in cells[y * grid.width..(y + 1) * grid.width].chunks_by(color_of) {
      if color_of(run[0]) is some(color) {
        outlines.get_or_insert(color, "").add("M{x} {y}h{run.size}v1h-{run.size}z")
      }

      x += run.size
    }
  }

  var paths = List<Html>()
  for color, outline in outlines {
    paths.push(
      "<path transform='scale({cell_size(grid)})' shape-rendering='crispEdges' fill='{color}' d='{outline}'/>\n"
    )
  }

  paths
}

fn key() -> List<Html> {
  var rows = Band.all.map(band => (swatch(band.color), "{band.label}"))
  rows.push((swatch(shades.sheltered_color), "Dry, though lower than the river"))
  rows.push((land_swatch(), "Dry land, from low to high"))
  sample = "-10,0 11,0"
  rows.push((Pen.bank.draw(sample), "Embankment"))
  rows.push((Pen.path.draw(sample), "Footpath"))
  rows.push((Pen.boardwalk.draw(sample), "Boardwalk or bridge"))
  rows.push((dots(sample), "Any of those, under water"))
  side_list(map_top, "Key", rows)
}

fn swatch(color: Str) -> Html {
  "<rect x='-14' y='-8' width='28' height='16' fill='{color}'/>"
}

fn land_swatch() -> Html {
  var stripes = List<Html>()
  for at in 0..4 {
    color = shades.land_colors[at * (shades.land_colors.size - 1) / 3]
    stripes.push("<rect x='{7 * at - 14}' y='-8' width='7' height='16' fill='{color}'/>")
  }

  "{stripes}"
}

// A heading, and below it a symbol and its words on each row. A symbol is centered on 0,0.
fn side_list(top: Int, heading: Str, rows: [(Html, Text)]) -> List<Html> {
  var parts: List<Html> = [
    "<text x='{key_left}' y='{top + 10}' font-weight='bold'>{heading}</text>\n",
  ]
  for at, (symbol, words) in rows {
    y = top + 6 + (at + 1) * row_height
    parts.push(
      "<g transform='translate({key_left + 14} {y})'>{symbol}<text x='22' y='4.5'>{words}</text></g>\n"
    )
  }

  parts
}
