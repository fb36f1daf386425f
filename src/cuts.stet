// Finds where each house's path is cut, at the level where it's lost.
//
// Footpaths that are still dry when they're cut off make an island. It's cut at the cells on its
// shore that had a way to a refuge of their own, which are those that the island doesn't dominate.
// One dominator tree settles that for every island at every level, where a search for each house
// would cross a large map hundreds of times.
import graph { Graph }
import ./flood { Flood }
import ./grid { Grid, Route, are_stretches, leads_to, number_of, share_edge }
import ./houses { Forecast, is_dry }
import ./walking { can_walk, is_below }

part proofs/cuts

// Cells in reading order. The houses on an island share one list, since it may be long.
pub type Cut = Frozen<List<Int>>

pub spec fn has_way(forecast: Forecast, cell: Int, level: Int) -> Bool {
  can_walk(forecast.flood, forecast.plain, forecast.refuges, cell, level)
}

pub spec fn is_lost_at(forecast: Forecast, home: Int, level: Int) -> Bool {
  level > Int.min_value()
    and has_way(forecast, home, level - 1)
    and not has_way(forecast, home, level)
}

// If `home` loses its path at this level, then each cell of the cut goes under at this very level,
// and every way that it had a centimeter lower passes through one of them.
pub spec fn is_true_cut(forecast: Forecast, home: Int, cut: [Int], level: Int) -> Bool {
  opaque
  if is_lost_at(forecast, home, level) {
    (every cell in cut {
      is_dry(forecast, cell, level - 1) and not is_dry(forecast, cell, level)
    })
      and every route: Route {
        if leads_to(forecast.flood.grid, route, forecast.refuges, home)
            and every cell in route.cells { is_dry(forecast, cell, level - 1) } {
          any cell in route.cells { cut.has(cell) }
        }
      }
  }
}

// One cut for each house, in the survey's order. It's empty if the house never has a path.
pub fn find(forecast: Forecast) -> List<Cut> {
  claim result.size == forecast.outlooks.size
  claim every at, outlook in forecast.outlooks {
    every level: Int {
      is_true_cut(forecast, number_of(forecast.flood.grid, outlook.house.place), result[at], level)
    }
  }

  lanes = Lanes.of(forecast)
  nodes = lanes.nodes()
  steps = lanes.steps()
  gates = lanes.gates(nodes, steps, forecast.refuges)
  shores = lanes.island_cuts(nodes, steps, gates)

  var cuts = List<Cut>()
  for at, outlook in forecast.outlooks {
    invariant cuts.size == at and every done, cut in cuts {
      every level: Int {
        is_true_cut(
          forecast,
          number_of(lanes.grid, forecast.outlooks[done].house.place),
          cut,
          level,
        )
      }
    }

    home = lanes.grid.cell_at(outlook.house.place)
    cut = lanes.cut_for(home, nodes, proof_only(gates), shores)
    prove every level: Int { is_true_cut(forecast, home, cut, level) } by {
      cut_is_true(forecast, lanes, nodes, gates, home, cut, level)
    }

    cuts.push(cut)
  }

  cuts
}

// For each cell, the levels at which its footpath goes under and at which it's cut off.
data Lanes { grid: Grid, wet_from: List<Int?>, lost_from: List<Int?> }
  where wet_from.size == lost_from.size == grid.cell_count()

fn Lanes.of(forecast: Forecast) -> Lanes {
  claim are_lanes_of(forecast, result)

  (flood, plain) = (forecast.flood, forecast.plain)
  Lanes {
    grid: flood.grid,
    wet_from: walking.wet_underfoot_from(flood, plain),
    lost_from: walking.cut_off_from(flood, plain, forecast.refuges),
  }
}

fn Lanes.is_on_island(self, cell: Size) -> Bool {
  require cell < @lost_from.size
  claim result == is_stranded(self, cell)

  @lost_from[cell] is some(lost) and @wet_from[cell] is some(wet) and lost < wet
}

// An island is one node, which is named by its first cell. Any other cell is a node by itself.
fn Lanes.nodes(self) -> List<Size> {
  claim are_nodes(self, result)

  @grid.stretches(List.filled_by(@lost_from.size, cell => if @is_on_island(cell) {
    @lost_from[cell]
  } else {
    none
  }))
}

data Step { from: Int, to: Int }

// The steps that lead away from the refuges, in the reading order of `from`. No way needs a step
// onto a cell that's cut off later, since that cell has a better way of its own.
fn Lanes.steps(self) -> List<Step> {
  claim every step: Step { result.has(step) == is_step(self, step.from, step.to) }

  var steps = List<Step>()
  for from, threshold in @lost_from {
    invariant every step: Step {
      steps.has(step) == (step.from < from and is_step(self, step.from, step.to))
    }

    lost = threshold else continue
    for neighbor in @grid.neighbors(from) {
      if neighbor is some(to) and @lost_from[to] is some(next_lost) and next_lost <= lost {
        steps.push(Step { from, to })
      }
    }
  }

  steps
}

// For each node, its gate: the nearest node that all of its last ways go through. One more node,
// after the cells, stands for safety. That's a refuge, or any cell that's cut off later.
fn Lanes.gates(self, nodes: [Size], steps: [Step], refuges: [Int]) -> List<Int> {
  proved require are_nodes(self, nodes)
  proved require every step: Step { steps.has(step) == is_step(self, step.from, step.to) }
  claim are_gates(self, nodes, refuges, result)

  safety = nodes.size
  edges = steps.map(step => {
    is_level = @lost_from[step.from] == @lost_from[step.to]
    (if is_level { Int(nodes[step.from]) } else { safety }, Int(nodes[step.to]))
  })

  immediate_dominators(edges + refuges.map(refuge => (safety, Int(nodes[refuge]))), safety)
}

// The entry is the last node, and each edge that doesn't leave it is given both ways. The library's
// answer isn't proved, so this checks the one fact about it that the proof needs.
fn immediate_dominators(edges: [(Int, Int)], entry: Size) -> List<Int> {
  claim result.size == entry + 1 and result[entry] == entry
  claim every edge in edges { skips_no_gate(result, edge.0, edge.1) }

  ways = Graph.from_edges(entry + 1, edges) else panic("a map that fits in memory fits in a graph")
  tree = ways.dominators(entry)
  gates =
    List.filled_by(entry, node => Int(tree.immediate_dominator(node) else entry)) + [Int(entry)]
  if not edges.all(((a, b)) => gates[a] == gates[b] or gates[a] == b or gates[b] == a) {
    panic("an edge leads around a dominator")
  }

  gates
}

// Where each island is cut, by its node.
fn Lanes.island_cuts(self, nodes: [Size], steps: [Step], gates: [Int]) -> Map<Int, Cut> {
  proved require are_nodes(self, nodes)
  proved require every step: Step { steps.has(step) == is_step(self, step.from, step.to) }
  claim every island, cut in result { is_shore(self, nodes, gates, island, cut) }

  landings = steps.filter(step => {
    @is_on_island(step.to)
      and not @is_on_island(step.from)
      and gates[nodes[step.from]] != nodes[step.to]
  })

  prove every step: Step {
    landings.has(step) == is_landing(self, nodes, gates, step.from, step.to)
  }

  var cuts = Map<Int, Cut>()
  for island, own in landings.group_by(step => Int(nodes[step.to])) {
    prove every step: Step {
      own.has(step) == (landings.has(step) and nodes[step.to] == island)
    }

    cut = starts_of(own)
    prove is_shore(self, nodes, gates, island, cut)
    cuts[island] = Frozen.of(cut)
  }

  cuts
}

fn starts_of(steps: [Step]) -> List<Int> {
  claim every cell: Int {
    result.has(cell) == any step in steps { step.from == cell }
  }

  var cells = steps.map(step => step.from)
  cells.dedup()
  cells
}

fn Lanes.cut_for(
  self,
  home: Size,
  nodes: [Size],
  gates: ProofOnly<[Int]>,
  shores: Map<Int, Cut>,
) -> Cut {
  require home < @lost_from.size, nodes.size == @lost_from.size
  proved require every island, cut in shores { is_shore(self, nodes, gates, island, cut) }
  claim is_cut_for(self, nodes, gates, home, result)

  if @is_on_island(home) {
    return shores.get(nodes[home]) else panic("an island had a way to a refuge")
  }

  own: List<Int> = if @lost_from[home] is none { [] } else { [home] }
  Frozen.of(own)
}
