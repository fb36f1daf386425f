// Which refuges a map marks, and how.
import ./cuts { is_dry }
import ./houses { Forecast }
import ./walking

pub data Marker { cell: Int, is_lost: Bool }

// A level path can be one long refuge, which needs just one mark. So cells that share edges share
// the mark on the first of them, if they're all lost or all holding.
pub fn markers(forecast: Forecast, level: Int) -> List<Marker> {
  claim every marker in result {
    forecast.refuges.has(marker.cell) and marker.is_lost == not is_dry(forecast, marker.cell, level)
  }

  wet_from = walking.wet_underfoot_from(forecast.flood, forecast.plain)
  all = Set.of(forecast.refuges).keys().sorted().map(cell => {
    Marker { cell, is_lost: level >= (wet_from[cell] else panic("a refuge is on a footpath")) }
  })

  var kinds: List<Int?> = List.filled(wet_from.size, none)
  for marker in all {
    kinds[marker.cell] = if marker.is_lost { 1 } else { 0 }
  }

  firsts = forecast.flood.grid.stretches(kinds)
  all.filter(marker => firsts[marker.cell] == marker.cell)
}
