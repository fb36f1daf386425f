// Draws a depth map as SVG.
import markup
import unicode
import ./gaps
import ./ground
import ./houses { Forecast, Outlook }
import ./layout { cell_size, key_left, list_top, map_height, map_left, map_top, page_width }
import ./lettering { size_to_fit }
import ./palette
import ./placement { leader }
import ./plain { Height }
import ./refuges { Stretch }
import ./rulers { Rulers }
import ./shades { Band, Shade }
import ./staff
import ./strokes { Pen, dots }
import ./symbols { Plight, house_symbol, lost_refuge_symbol, plight_of, refuge_symbol }
import ./tenths

const row_height = 24

const list_columns = 3
const list_column_width = 390
const max_name_chars = 28

// The room for the words beside a symbol, in the list of houses.
const label_width = list_column_width - 40

pub fn depth_map(forecast: Forecast, level: Height) -> Text {
  plain = forecast.plain
  cells = shades.shades(forecast.flood, level)
  page_height = list_top + list_rows(forecast.outlooks) * row_height + 10
  heading = "{plain.title} with the river at {level} cm"
  heading_size = size_to_fit(heading, 24.0, page_width - map_left - 10, is_bold: true)
  stretches = refuges.stretches(forecast, level)
  placed = placement.place_symbols(forecast, stretches, level)
  numbers = Rulers { grid: plain.grid, cell_size: cell_size(plain.grid), moved: placed.moved }
  page: Html = """
    <svg xmlns="http://www.w3.org/2000/svg" width="{page_width}" height="{page_height}" viewBox="0 0 {page_width} {page_height}" font-family="sans-serif" font-size="13" fill="{palette.ink}">
    <title>{heading}</title>
    <rect width="100%" height="100%" fill="{palette.paper}"/>
    <text x="{map_left}" y="38" font-size="{heading_size}" font-weight="bold">{heading}</text>
    <text x="{map_left}" y="60" font-size="15">{summary(cells)} {house_summary(forecast.outlooks, level)}</text>
    <g transform="translate({map_left} {map_top})">
    {landscape(forecast, cells, level)}
    {numbers.draw()}
    {placed.drawing}
    </g>
    <g transform="translate({map_left - 24} {map_top})">{staff.draw(forecast, level, map_height)}</g>
    {key(numbers, stretches, has_leaders: not placed.moved.is_empty())}
    {house_list(forecast.outlooks, level)}
    </svg>

    """
  page.xml()
}

// The ground and the lines on it, from the bottom layer up.
fn landscape(forecast: Forecast, cells: [Shade], level: Height) -> Html {
  (plain, flood, grid) = (forecast.plain, forecast.flood, forecast.plain.grid)
  banks = strokes.draw_banks(flood, plain.banks, level)
  footpaths = strokes.draw_footpaths(flood, plain.footpaths, level)

  // The embankments' pen may be wider than a gap, so the ground there is painted again on top.
  hidden = gaps.find(flood, plain.banks, level, cell_size(grid), Pen.bank.width)
  "{ground.paint_all(grid, cells)}{banks}{ground.repaint(grid, cells, hidden)}{footpaths}"
}

fn list_rows(outlooks: [Outlook]) -> Int { outlooks.size.ceil_div(list_columns) }

fn house_list(outlooks: [Outlook], level: Height) -> List<Html> {
  rows = list_rows(outlooks)
  var entries = List<Html>()
  for index, outlook in outlooks {
    entries.push(
      labeled(
        map_left + 14 + index / rows * list_column_width,
        list_top + index % rows * row_height,
        house_symbol(plight_of(outlook, level), "{index + 1}"),
        "{shortened(outlook.house.name)}: {condition(outlook, level)}",
      )
    )
  }

  entries
}

fn shortened(name: Str) -> Text {
  starts = unicode.char_indices(name).list()
  if starts.size <= max_name_chars { name } else { "{name[..starts[max_name_chars - 1].0]}…" }
}

fn condition(outlook: Outlook, level: Height) -> Text {
  path = if outlook.has_path(level) {
    "path dry"
  } else if outlook.path_lost is none {
    "no path"
  } else {
    "path lost"
  }

  if outlook.is_floor_wet(level) { "{path}, floor wet" } else { path }
}

fn house_summary(outlooks: [Outlook], level: Height) -> Text {
  if outlooks.is_empty() { return "" }
  cut_off = outlooks.count(outlook => not outlook.has_path(level))
  flooded = outlooks.count(outlook => outlook.is_floor_wet(level))
  "Houses with no dry path: {cut_off} of {outlooks.size}. Wet floors: {flooded}."
}

fn summary(cells: [Shade]) -> Text {
  wet = cells.count(shade => shade is :water(_))
  "Water covers {wet.with_commas()} of {cells.size.with_noun("cell", "cells")}."
}

fn key(numbers: Rulers, stretches: [Stretch], has_leaders: Bool) -> List<Html> {
  var rows = Band.all.map(band => (swatch(band.color), "{band.label}"))
  rows.push((swatch(shades.sheltered_color), "Dry, though lower than the river"))
  rows.push((land_swatch(), "Dry land, from low to high"))
  sample = "-10,0 11,0"
  rows.push((Pen.bank.draw(sample), "Embankment"))
  rows.push((Pen.path.draw(sample), "Footpath"))
  rows.push((Pen.boardwalk.draw(sample), "Boardwalk or bridge"))
  rows.push((dots(sample), "Any of those, under water"))
  for plight in Plight.all { rows.push((house_symbol(plight, ""), "{plight.label}")) }
  rows.push((refuge_symbol(), "Refuge, where the paths lead"))
  if stretches.any(stretch => stretch.is_lost) { rows.push((lost_refuge_symbol(), "Refuge lost")) }
  if has_leaders {
    line = leader(tenths.Spot.at_pixel(-10, 0), tenths.Spot.at_pixel(11, 0))
    rows.push((line, "From a crowded symbol to its place"))
  }

  // Long numbers on the rows push the key to the right.
  left = max(key_left, map_left + numbers.reach() + 3)
  List.filled_by(
    rows.size,
    at => labeled(left + 14, map_top + 8 + at * row_height, rows[at].0, rows[at].1),
  )
}

fn swatch(color: Str) -> Html {
  "<rect x='-14' y='-8' width='28' height='16' fill='{color}'/>"
}

fn land_swatch() -> Html {
  var stripes = List<Html>()
  for at in 0..4 {
    color = shades.land_colors[at * (shades.land_colors.size - 1) / 3]
    stripes.push("<rect x='{7 * at - 14}' y='-8' width='7' height='16' fill='{color}'/>")
  }

  "{stripes}"
}

// The symbol is centered on 0,0, and is moved to x,y.
fn labeled(x: Int, y: Int, symbol: Html, words: Str) -> Html {
  size = size_to_fit(words, 13.0, label_width)
  "<g transform='translate({x} {y})'>{symbol}<text x='22' y='4.5' font-size='{size}'>{words}</text></g>\n"
}
