// Finds the sudden floods, where a hollow fills all at once.
import ./flood { Flood }

// A flood is sudden if it's deeper than this, in centimeters, as soon as it arrives.
const knee_depth = 50

// A stretch of cells that all first get wet at `level`. Its inlets are in reading order.
pub data Surge { level: Int, cell_count: Int = 0, depth: Int, inlets: List<Int> = [] }

// The sudden floods at every level, in the order of their first cells.
pub fn find(flood: Flood) -> List<Surge> {
  firsts =
    flood.grid.stretches(List.filled_by(flood.surface.size, cell => some(flood.wet_from(cell))))
  var depths = List.filled(firsts.size, 0)
  for cell, first in firsts {
    depths[first] = max(depths[first], flood.wet_from(cell) - flood.surface[cell])
  }

  river = Set.of(flood.river)
  var surges = Map<Int, Surge>()
  for cell, first in firsts {
    if depths[first] <= knee_depth { continue }
    level = flood.wet_from(cell)
    edit surge = surges.get_or_insert(first, Surge { level, depth: depths[first] })
    surge.cell_count += 1
    if river.has(cell) or is_beside_earlier_water(flood, cell) { surge.inlets.push(cell) }
  }

  surges.values()
}

fn is_beside_earlier_water(flood: Flood, cell: Size) -> Bool {
  flood.grid.neighbors(cell).any(neighbor => {
    neighbor is some(next) and flood.wet_from(next) < flood.wet_from(cell)
  })
}
