// Writes the key beside a map, and the list of houses under it.
import markup
import unicode
import ./houses { Outlook }
import ./layout { key_left, list_top, map_left, map_top }
import ./lettering { size_to_fit }
import ./placement { leader }
import ./plain { Height }
import ./refuges { Stretch }
import ./rulers { Rulers }
import ./shades { Band }
import ./strokes { Pen, dots }
import ./symbols { Plight, house_symbol, lost_refuge_symbol, plight_of, refuge_symbol }
import ./tenths { Spot }

const max_name_chars = 28
const list_columns = 3

// These are in pixels.
const row_height = 24
const list_column_width = 390

// The room for the words beside a symbol, in the list of houses.
const label_width = list_column_width - 40

pub fn key(numbers: Rulers, stretches: [Stretch], has_leaders: Bool) -> List<Html> {
  var rows = Band.all.map(band => (swatch(band.color), "{band.label}"))
  rows.push((swatch(shades.sheltered_color), "Dry, though lower than the river"))
  rows.push((land_swatch(), "Dry land, from low to high"))
  sample = "-10,0 11,0"
  rows.push((Pen.bank.draw(sample), "Embankment"))
  rows.push((Pen.path.draw(sample), "Footpath"))
  rows.push((Pen.boardwalk.draw(sample), "Boardwalk or bridge"))
  rows.push((dots(sample), "Any of those, under water"))
  for plight in Plight.all { rows.push((house_symbol(plight, ""), "{plight.label}")) }
  rows.push((refuge_symbol(), "Refuge, where the paths lead"))
  if stretches.any(stretch => stretch.is_lost) { rows.push((lost_refuge_symbol(), "Refuge lost")) }
  if has_leaders {
    line = leader(Spot.at_pixel(-10, 0), Spot.at_pixel(11, 0))
    rows.push((line, "From a crowded symbol to its place"))
  }

  // Long numbers on the rows push the key to the right.
  left = max(key_left, map_left + numbers.reach() + 3)
  List.filled_by(
    rows.size,
    at => labeled(left + 14, map_top + 8 + at * row_height, rows[at].0, rows[at].1),
  )
}

fn swatch(color: Str) -> Html {
  "<rect x='-14' y='-8' width='28' height='16' fill='{color}'/>"
}

fn land_swatch() -> Html {
  var stripes = List<Html>()
  for at in 0..4 {
    color = shades.land_colors[at * (shades.land_colors.size - 1) / 3]
    stripes.push("<rect x='{7 * at - 14}' y='-8' width='7' height='16' fill='{color}'/>")
  }

  "{stripes}"
}

fn list_rows(outlooks: [Outlook]) -> Int { outlooks.size.ceil_div(list_columns) }

pub fn list_bottom(outlooks: [Outlook]) -> Int { list_top + list_rows(outlooks) * row_height }

pub fn house_list(outlooks: [Outlook], level: Height) -> List<Html> {
  rows = list_rows(outlooks)
  var entries = List<Html>()
  for index, outlook in outlooks {
    entries.push(
      labeled(
        map_left + 14 + index / rows * list_column_width,
        list_top + index % rows * row_height,
        house_symbol(plight_of(outlook, level), "{index + 1}"),
        "{shortened(outlook.house.name)}: {condition(outlook, level)}",
      )
    )
  }

  entries
}

fn shortened(name: Str) -> Text {
  starts = unicode.char_indices(name).list()
  if starts.size <= max_name_chars { name } else { "{name[..starts[max_name_chars - 1].0]}…" }
}

fn condition(outlook: Outlook, level: Height) -> Text {
  path = if outlook.has_path(level) {
    "path dry"
  } else if outlook.path_lost is none {
    "no path"
  } else {
    "path lost"
  }

  if outlook.is_floor_wet(level) { "{path}, floor wet" } else { path }
}

// The symbol is centered on 0,0, and is moved to x,y.
fn labeled(x: Int, y: Int, symbol: Html, words: Str) -> Html {
  size = size_to_fit(words, 13.0, label_width)
  "<g transform='translate({x} {y})'>{symbol}<text x='22' y='4.5' font-size='{size}'>{words}</text></g>\n"
}
