// Draws a depth map as SVG.
import markup
import ./flood { Flood }
import ./grid { Grid }
import ./plain { Height, Plain }
import ./shades { Band, Shade }

// The page's layout, in pixels. The map is scaled to fit its box, and the key is to its right.
const page_width = 1290
const map_left = 110
const map_top = 84
const map_width = 840
const map_height = 560
const key_left = 980
const row_height = 22

pub fn depth_map(plain: Plain, flood: Flood, level: Height) -> Text {
  cells = shades.shades(flood, level)
  page_height = map_top + map_height + 30
  scale = cell_size(plain.grid)
  heading = "{plain.title} with the river at {level} cm"
  page: Html = """
    <svg xmlns="http://www.w3.org/2000/svg" width="{page_width}" height="{page_height}" viewBox="0 0 {page_width} {page_height}" font-family="sans-serif" font-size="13" fill="#25313b">
    <title>{heading}</title>
    <rect width="100%" height="100%" fill="#fcfaf4"/>
    <text x="{map_left}" y="38" font-size="24" font-weight="bold">{heading}</text>
    <text x="{map_left}" y="60" font-size="15">{summary(cells)}</text>
    <g transform="translate({map_left} {map_top}) scale({scale})">
    {paint(plain.grid, cells, shade => shade is not :water(_))}
    {paint(plain.grid, cells, shade => shade is :water(_))}
    </g>
    {key()}
    </svg>

    """
  page.xml()
}

fn cell_size(grid: Grid) -> F64 {
  min(F64(map_width) / F64(grid.width), F64(map_height) / F64(grid.height))
}

fn summary(cells: [Shade]) -> Text {
  wet = cells.count(shade => shade is :water(_))
  "Water covers {wet.with_commas()} of {cells.size.with_noun("cell", "cells")}."
}

// One path for each of the chosen shades, with a rectangle for each run of cells in a row.
fn paint(grid: Grid, cells: [Shade], is_chosen: fn(Shade) -> Bool) -> List<Html> {
  var outlines = Map<Shade, Text>()
  for y in 0..grid.height {
    var x = 0
    for run in cells[y * grid.width..(y + 1) * grid.width].chunks_by(shade => shade) {
      if is_chosen(run[0]) {
        outlines.get_or_insert(run[0], "").add("M{x} {y}h{run.size}v1h-{run.size}z")
      }

      x += run.size
    }
  }

  var paths = List<Html>()
  for shade, outline in outlines {
    paths.push("<path shape-rendering='crispEdges' fill='{shade.color()}' d='{outline}'/>\n")
  }

  paths
}

fn key() -> List<Html> {
  var rows = Band.all.map(band => (swatch(band.color), "{band.label}"))
  rows.push((swatch(shades.sheltered_color), "Dry, though lower than the river"))
  rows.push((land_swatch(), "Dry land, from low to high"))
  side_list(map_top, "Depth of water", rows)
}

fn swatch(color: Str) -> Html {
  "<rect x='-14' y='-8' width='28' height='16' fill='{color}'/>"
}

fn land_swatch() -> Html {
  var stripes = List<Html>()
  for at in 0..4 {
    color = shades.land_colors[at * (shades.land_colors.size - 1) / 3]
    stripes.push("<rect x='{7 * at - 14}' y='-8' width='7' height='16' fill='{color}'/>")
  }

  "{stripes}"
}

// A heading, and below it a symbol and its words on each row. A symbol is centered on 0,0.
fn side_list(top: Int, heading: Str, rows: [(Html, Text)]) -> List<Html> {
  var parts: List<Html> = [
    "<text x='{key_left}' y='{top + 10}' font-weight='bold'>{heading}</text>\n",
  ]
  for at, (symbol, words) in rows {
    y = top + 6 + (at + 1) * row_height
    parts.push(
      "<g transform='translate({key_left + 14} {y})'>{symbol}<text x='22' y='4.5'>{words}</text></g>\n"
    )
  }

  parts
}
