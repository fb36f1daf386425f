// Finds where each house's path is cut, at the level where it's lost.
//
// Footpaths that are still dry when they're cut off make an island. It's cut at the cells on its
// shore that had a way to a refuge of their own, which are those that the island doesn't dominate.
// One dominator tree settles that for every island at every level, where a search for each house
// would take minutes on a large map.
import graph { Graph }
import ./grid { Grid }
import ./houses { Forecast }
import ./walking

// Cells in reading order. The houses on an island share one list, since it may be long.
pub type Cut = Frozen<List<Int>>

// For each cell, the levels at which its footpath goes under and at which it's cut off.
data Lanes { grid: Grid, wet_from: List<Int?>, lost_from: List<Int?> }

// One cut for each house, in the survey's order. It's empty if the house never has a path.
pub fn find(forecast: Forecast) -> List<Cut> {
  (flood, footpaths) = (forecast.flood, forecast.plain.footpaths)
  lanes = Lanes {
    grid: flood.grid,
    wet_from: walking.wet_underfoot_from(flood, footpaths),
    lost_from: walking.cut_off_from(flood, footpaths, forecast.refuges),
  }

  // An island is one node, which is named by its first cell. Any other cell is a node by itself.
  nodes = lanes.grid.stretches((a, b) => lanes.is_on_island(a) and lanes.is_on_island(b))
  shores = lanes.island_cuts(nodes, forecast.refuges)
  forecast.outlooks.map(outlook => {
    cell = lanes.grid.cell_at(outlook.house.place)
    if lanes.is_on_island(cell) {
      shores.get(nodes[cell]) else panic("an island had a way to a refuge")
    } else {
      own: List<Int> = if outlook.path_lost is none { [] } else { [cell] }
      Frozen.of(own)
    }
  })
}

fn Lanes.is_on_island(self, cell: Size) -> Bool {
  @lost_from[cell] is some(lost) and @wet_from[cell] is some(wet) and lost < wet
}

// The steps that lead away from the refuges, as (from, to), in the reading order of `from`. No way
// needs a step onto a cell that's cut off later, since that cell has a better way of its own.
fn Lanes.steps(self) -> List<(Int, Int)> {
  var steps = List<(Int, Int)>()
  for cell, mark in @lost_from {
    lost = mark else continue
    for neighbor in @grid.neighbors(cell) {
      if neighbor is some(next) and @lost_from[next] is some(next_lost) and next_lost <= lost {
        steps.push((cell, next))
      }
    }
  }

  steps
}

// Where each island is cut, by its node.
fn Lanes.island_cuts(self, nodes: [Size], refuges: [Int]) -> Map<Int, Cut> {
  steps = @steps().map(((from, to)) => (Int(nodes[from]), Int(nodes[to])))

  // One more node stands for safety, and leads to every refuge.
  safety = nodes.size
  ways = Graph.from_edges(safety + 1, steps + refuges.map(refuge => (safety, refuge)))
    else panic("a map that fits in memory fits in a graph")
  dominators = ways.dominators(safety)

  var cuts = Map<Int, Cut>()
  for (shore, island) in steps {
    if @is_on_island(island) and not dominators.dominates(island, shore) {
      cuts.get_or_insert_by(island, () => Frozen.of(List<Int>())).edit_value(cut => {
        if cut.last() != shore { cut.push(shore) }
      })
    }
  }

  cuts
}
