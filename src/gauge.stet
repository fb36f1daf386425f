// Draws the river gauge that stands beside a depth map.
import markup
import ./houses { Forecast }
import ./lettering { size_to_fit }
import ./palette
import ./plain { Height }
import ./shades { Band }

const max_steps = 12

// The room for a number, in pixels.
const number_width = 50

// The gauge has a number at each multiple of `step` from `low` to `high`.
pub data Scale { low: Int, high: Int, step: Int } where low < high, step > 0

// The finest scale in steps of 1, 2 or 5 times a power of ten that covers both levels.
pub fn Scale.covering(lowest: Int, highest: Int) -> Scale {
  claim result.low <= lowest and highest < result.high
  claim result.low % result.step == 0 and result.high % result.step == 0

  var power = 1
  loop {
    for step in [power, 2 * power, 5 * power] {
      first = lowest.floor_div(step)
      last = highest.floor_div(step) + 1
      if last - first <= max_steps { return Scale { low: first * step, high: last * step, step } }
    }

    power *= 10
  }
}

// How many pixels below the top of the gauge a level is.
pub fn Scale.y(self, level: Int, height: Int) -> Int { (@high - level) * height / (@high - @low) }

// It runs from zero to the highest floor or embankment, so it's the same on all of a survey's maps
// unless the river is beyond that.
fn scale_for(forecast: Forecast, level: Height) -> Scale {
  claim result.low <= min(level, 0) and max(level, 0) < result.high
  claim every outlook in forecast.outlooks { outlook.floor_wet < result.high }
  claim every bank in forecast.plain.banks { bank.crest < result.high }

  floors = forecast.outlooks.map(outlook => outlook.floor_wet)
  crests = forecast.plain.banks.map(bank => Int(bank.crest))
  highest = (floors + crests).max() else 0
  Scale.covering(min(level, 0), max(max(level, 0), highest))
}

// The staff's top right corner is at 0,0, and its numbers are on its left.
pub fn draw(forecast: Forecast, level: Height, height: Int) -> Html {
  scale = scale_for(forecast, level)
  var marks = List<Html>()
  for number in scale.low / scale.step..=scale.high / scale.step {
    mark = number * scale.step
    y = scale.y(mark, height)
    size = size_to_fit("{mark}", 12.0, number_width)
    marks.push(
      "<path d='M-29 {y}h17' stroke='{palette.ink}'/><text x='-33' y='{y + 4}' text-anchor='end' font-size='{size}'>{mark}</text>\n"
    )
  }

  water = scale.y(level, height)
  """
    <text x="-12" y="-10" text-anchor="middle" font-size="12">cm</text>
    <rect x="-24" width="24" height="{height}" fill="{palette.white}"/>
    <rect x="-24" y="{water}" width="24" height="{height - water}" fill="{Band.waist.color}"/>
    <rect x="-24" width="24" height="{height}" fill="none" stroke="{palette.ink}"/>
    {marks}<path d="M2 {water}l11 -6v12z" fill="{Band.deepest.color}"/>
    """
}
