// Puts a depth map's page together, as SVG.
import markup
import ./gaps
import ./ground
import ./houses { Forecast, Outlook }
import ./layout { cell_size, map_height, map_left, map_top, page_width }
import ./legend
import ./lettering { size_to_fit }
import ./palette
import ./placement
import ./plain { Height }
import ./refuges
import ./rulers { Rulers }
import ./shades { Shade }
import ./staff
import ./strokes { Pen }

pub fn depth_map(forecast: Forecast, level: Height) -> Text {
  plain = forecast.plain
  cells = shades.shades(forecast.flood, level)
  page_height = legend.list_bottom(forecast.outlooks) + 10
  heading = "{plain.title} with the river at {level} cm"
  heading_size = size_to_fit(heading, 24.0, page_width - map_left - 10, is_bold: true)
  stretches = refuges.stretches(forecast, level)
  placed = placement.place_symbols(forecast, stretches, level)
  numbers = Rulers { grid: plain.grid, cell_size: cell_size(plain.grid), moved: placed.moved }
  page: Html = """
    <svg xmlns="http://www.w3.org/2000/svg" width="{page_width}" height="{page_height}" viewBox="0 0 {page_width} {page_height}" font-family="sans-serif" font-size="13" fill="{palette.ink}">
    <title>{heading}</title>
    <rect width="100%" height="100%" fill="{palette.paper}"/>
    <text x="{map_left}" y="38" font-size="{heading_size}" font-weight="bold">{heading}</text>
    <text x="{map_left}" y="60" font-size="15">{summary(cells)} {house_summary(forecast.outlooks, level)}</text>
    <g transform="translate({map_left} {map_top})">
    {landscape(forecast, cells, level)}
    {numbers.draw()}
    {placed.drawing}
    </g>
    <g transform="translate({map_left - 24} {map_top})">{staff.draw(forecast, level, map_height)}</g>
    {legend.key(numbers, stretches, has_leaders: not placed.moved.is_empty())}
    {legend.house_list(forecast.outlooks, level)}
    </svg>

    """
  page.xml()
}

// The ground and the lines on it, from the bottom layer up.
fn landscape(forecast: Forecast, cells: [Shade], level: Height) -> Html {
  (plain, flood, grid) = (forecast.plain, forecast.flood, forecast.plain.grid)
  banks = strokes.draw_banks(flood, plain.banks, level)
  footpaths = strokes.draw_footpaths(flood, plain.footpaths, level)

  // The embankments' pen may be wider than a gap, so the ground there is painted again on top.
  hidden = gaps.find(flood, plain.banks, level, cell_size(grid), Pen.bank.width)
  "{ground.paint_all(grid, cells)}{banks}{ground.repaint(grid, cells, hidden)}{footpaths}"
}

fn house_summary(outlooks: [Outlook], level: Height) -> Text {
  if outlooks.is_empty() { return "" }
  cut_off = outlooks.count(outlook => not outlook.has_path(level))
  flooded = outlooks.count(outlook => outlook.is_floor_wet(level))
  "Houses with no dry path: {cut_off} of {outlooks.size}. Wet floors: {flooded}."
}

fn summary(cells: [Shade]) -> Text {
  wet = cells.count(shade => shade is :water(_))
  "Water covers {wet.with_commas()} of {cells.size.with_noun("cell", "cells")}."
}
