// Draws the staff of the river gauge, which stands beside a depth map.
import markup
import ./houses { Forecast }
import ./lettering { size_to_fit }
import ./palette
import ./plain { Height }
import ./scale { Scale }
import ./shades { Band }

// The room for a number, in pixels.
const number_width = 50

// It runs from zero to the highest floor or embankment, so it's the same on all of a survey's maps
// unless the river is beyond that.
fn scale_for(forecast: Forecast, level: Height) -> Scale {
  claim result.low <= min(level, 0) and max(level, 0) < result.high
  claim every outlook in forecast.outlooks { outlook.floor_wet < result.high }
  claim every bank in forecast.plain.banks { bank.crest < result.high }

  floors = forecast.outlooks.map(outlook => outlook.floor_wet)
  crests = forecast.plain.banks.map(bank => Int(bank.crest))
  highest = (floors + crests).max() else 0
  Scale.covering(min(level, 0), max(max(level, 0), highest))
}

// The staff's top right corner is at 0,0, and its numbers are on its left.
pub fn draw(forecast: Forecast, level: Height, height: Int) -> Html {
  scale = scale_for(forecast, level)
  var ticks = List<Html>()
  for count in scale.low / scale.step..=scale.high / scale.step {
    number = count * scale.step
    y = scale.y(number, height)
    size = size_to_fit("{number}", 12.0, number_width)
    ticks.push(
      "<path d='M-29 {y}h17' stroke='{palette.ink}'/><text x='-33' y='{y + 4}' text-anchor='end' font-size='{size}'>{number}</text>\n"
    )
  }

  water = scale.y(level, height)
  """
    <text x="-12" y="-10" text-anchor="middle" font-size="12">cm</text>
    <rect x="-24" width="24" height="{height}" fill="{palette.white}"/>
    <rect x="-24" y="{water}" width="24" height="{height - water}" fill="{Band.waist.color}"/>
    <rect x="-24" width="24" height="{height}" fill="none" stroke="{palette.ink}"/>
    {ticks}<path d="M2 {water}l11 -6v12z" fill="{Band.deepest.color}"/>
    """
}
