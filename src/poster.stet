// Draws the poster of the gauge as SVG.
import markup
import ./houses { Forecast }
import ./lettering { room_for }
import ./marks { Event, Mark }
import ./palette
import ./report
import ./scale { Scale }
import ./shades { Band }
import ./symbols { house_symbol, lost_refuge_symbol }

// The page's layout, in pixels. The gauge and the page grow to fit the words.
const margin = 30
const staff_left = 130
const staff_width = 36
const staff_right = staff_left + staff_width
const staff_top = 120
const min_staff_height = 600
const row_height = 24
const label_gap = 10
const symbol_width = 28
const title_size = 26
const font_size = 15

const subtitle = "What happens at each mark on the gauge"
const flood_ink = "#1a56a8"

// A line of words, which is a heading if it has no symbol.
data Row { words: Text, ink: Text = palette.ink, symbol: Html? = none }

// The marks are lowest first.
pub fn draw(forecast: Forecast, found: [Mark]) -> Text {
  levels = found.map(mark => mark.level).reversed()
  labels = found.map(mark => label_for(forecast, mark)).reversed()
  heights = labels.map(rows => rows.size * row_height + label_gap)
  staff = Staff { scale: scale_for(levels), height: max(heights.sum(), min_staff_height) }
  tops = stack(levels.map(level => staff.top_beside(level)), heights, staff.height)

  // A taller gauge has steeper lines, which need more room to be told apart.
  labels_left = staff_right + (staff.height / 8).clamp(120, 480)
  var parts = List<Html>()
  for at, rows in labels {
    top = staff_top + tops[at]
    parts.push(leader(staff.y(levels[at]), labels_left - 8, top + row_height / 2))
    parts.push(draw_rows(rows, labels_left, top))
  }

  pathless =
    report.no_path_lines(forecast).map(words => Row { words, symbol: house_symbol(:cut_off, "") })
  pathless_top = staff_top + staff.height + margin
  parts.push(draw_rows(pathless, staff_left, pathless_top))

  title = forecast.plain.title
  widest_row = (labels + [pathless]).flat_map(rows => rows.map(row => row.width())).max() else 0
  width = margin + max(
    margin + max(room_for(title, title_size, is_bold: true), room_for(subtitle, font_size)),
    labels_left + widest_row,
  )
  height = pathless_top + pathless.size * row_height + margin
  page: Html = """
    <svg xmlns="http://www.w3.org/2000/svg" width="{width}" height="{height}" viewBox="0 0 {width} {height}" font-family="sans-serif" font-size="{font_size}" fill="{palette.ink}">
    <title>{title}</title>
    <rect width="100%" height="100%" fill="{palette.paper}"/>
    <text x="{margin}" y="48" font-size="{title_size}" font-weight="bold">{title}</text>
    <text x="{margin}" y="74">{subtitle}</text>
    {staff.draw()}
    {parts}</svg>

    """
  page.xml()
}

fn label_for(forecast: Forecast, mark: Mark) -> List<Row> {
  [Row { words: report.mark_heading(mark) }] + mark.events.map(event => event_row(forecast, event))
}

// Houses and refuges have the same symbols as on the maps.
fn event_row(forecast: Forecast, event: Event) -> Row {
  words = report.event_line(forecast, event)
  match event {
    :sudden_flood(_) => Row { words, ink: flood_ink, symbol: flood_symbol() }
    :refuge_lost(_) => Row { words, ink: palette.lost_refuge, symbol: lost_refuge_symbol() }
    :water_beneath(_) => Row { words, symbol: ripple(0, Band.waist.color) }
    :path_lost(_, _) => Row { words, ink: "#a35a00", symbol: house_symbol(:cut_off, "") }
    :floor_wet(_) => Row { words, ink: palette.wet_floor, symbol: house_symbol(:floor_wet, "") }
  }
}

fn ripple(y: Int, color: Str) -> Html {
  "<path d='M-8 {y}q2 -3 4 0t4 0t4 0t4 0' fill='none' stroke='{color}' stroke-width='1.8'/>"
}

fn flood_symbol() -> Html {
  "<rect x='-10' y='-9' width='20' height='18' rx='3' fill='{flood_ink}'/>{ripple(-3, palette.white)}{ripple(3, palette.white)}"
}

fn Row.width(self) -> Int {
  if @symbol is none {
    room_for(@words, font_size, is_bold: true)
  } else {
    symbol_width + room_for(@words, font_size)
  }
}

// The row is centered on the height `y`.
fn Row.draw(self, left: Int, y: Int) -> Html {
  symbol = @symbol else return "<text x='{left}' y='{y + 5}' font-weight='bold'>{@words}</text>\n"
  "<g transform='translate({left + 10} {y})'>{symbol}<text x='{symbol_width - 10}' y='5' fill='{@ink}'>{@words}</text></g>\n"
}

fn draw_rows(rows: [Row], left: Int, top: Int) -> Html {
  drawn =
    List.filled_by(rows.size, at => rows[at].draw(left, top + at * row_height + row_height / 2))
  "{drawn}"
}

// Where each label's top goes, in a column that's `room` pixels high. That's where it's wanted,
// unless the labels above are in the way, or those below wouldn't fit.
fn stack(wanted: [Int], heights: [Int], room: Int) -> List<Int> {
  var tops = List<Int>(), free = 0, needed = heights.sum()
  for at, height in heights {
    top = max(free, min(wanted[at], room - needed))
    tops.push(top)
    free = top + height
    needed -= height
  }

  tops
}

// The line from a mark's true height to its label. These all span the same gap, and are in the same
// order at both ends, so no two cross.
fn leader(from_y: F64, to_x: Int, to_y: Int) -> Html {
  "<line x1='{staff_right}' y1='{from_y}' x2='{to_x}' y2='{to_y}' stroke='#5d6b76'/>\n"
}

fn scale_for(levels: [Int]) -> Scale {
  if levels.min() is some(lowest) and levels.max() is some(highest) {
    Scale.covering(lowest, highest)
  } else {
    Scale { low: 0, high: 100, step: 10 }
  }
}

data Staff { scale: Scale, height: Int }

// Where a level is on the page. It isn't rounded, since marks may be much closer than a pixel.
fn Staff.y(self, level: Int) -> F64 {
  F64(staff_top) + F64(@scale.high - level) * F64(@height) / F64(@scale.high - @scale.low)
}

// How far down the staff a label starts, if its heading is to be level with its mark.
fn Staff.top_beside(self, level: Int) -> Int { @scale.y(level, @height) - row_height / 2 }

fn Staff.draw(self) -> Html {
  var numbers = List<Html>()
  for count in @scale.low / @scale.step..=@scale.high / @scale.step {
    level = count * @scale.step
    numbers.push(
      "<path d='M{staff_left - 6} {@y(level)}h24' stroke='{palette.ink}'/><text x='{staff_left - 10}' y='{@y(level) + 5.0}' text-anchor='end'>{level}</text>\n"
    )
  }

  """
    <g><text x="{staff_left + staff_width / 2}" y="{staff_top - 12}" text-anchor="middle">cm</text>
    <rect x="{staff_left}" y="{staff_top}" width="{staff_width}" height="{@height}" fill="{palette.white}" stroke="{palette.ink}"/>
    {numbers}</g>
    """
}
