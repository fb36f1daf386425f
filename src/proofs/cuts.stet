// Why every way passes through a cut. A way starts at safety, which is behind no island, and no
// step leads around a gate. So it first lands on the island from a cell that isn't behind it, and
// all such cells are in the cut.
part of cuts

spec fn are_lanes_of(forecast: Forecast, lanes: Lanes) -> Bool {
  lanes.grid == forecast.flood.grid
    and lanes.lost_from.size == lanes.grid.width * lanes.grid.height
    and every cell in 0..lanes.lost_from.size {
      every level: Int {
        is_below(level, lanes.wet_from[cell]) == is_dry(forecast, cell, level)
          and is_below(level, lanes.lost_from[cell]) == has_way(forecast, cell, level)
      }
    }
}

spec fn is_stranded(lanes: Lanes, cell: Int) -> Bool {
  0 <= cell < lanes.lost_from.size
    and lanes.lost_from[cell] is some(lost)
    and is_below(lost, lanes.wet_from[cell])
}

spec fn is_step(lanes: Lanes, from: Int, to: Int) -> Bool {
  0 <= from < lanes.lost_from.size
    and 0 <= to < lanes.lost_from.size
    and share_edge(lanes.grid, from, to)
    and lanes.lost_from[from] is some(first)
    and lanes.lost_from[to] is some(second)
    and second <= first
}

spec fn are_nodes(lanes: Lanes, nodes: [Size]) -> Bool {
  nodes.size == lanes.lost_from.size
    and (every cell, node in nodes {
      node < nodes.size
        and is_stranded(lanes, node) == is_stranded(lanes, cell)
        and if is_stranded(lanes, cell) { lanes.lost_from[node] == lanes.lost_from[cell] }
    })
    and every a in 0..nodes.size {
      every b in 0..nodes.size {
        if share_edge(lanes.grid, a, b)
            and is_stranded(lanes, a)
            and is_stranded(lanes, b)
            and lanes.lost_from[a] == lanes.lost_from[b] {
          nodes[a] == nodes[b]
        }
      }
    }
}

spec fn skips_no_gate(gates: [Int], a: Int, b: Int) -> Bool {
  0 <= a < gates.size
    and 0 <= b < gates.size
    and (gates[a] == gates[b] or gates[a] == b or gates[b] == a)
}

spec fn are_gates(lanes: Lanes, nodes: [Size], refuges: [Int], gates: [Int]) -> Bool {
  safety = nodes.size
  safety == lanes.lost_from.size
    and gates.size == safety + 1
    and gates[safety] == safety
    and (every refuge in refuges {
      0 <= refuge < safety and skips_no_gate(gates, safety, nodes[refuge])
    })
    and every step: Step {
      if is_step(lanes, step.from, step.to) {
        if lanes.lost_from[step.from] == lanes.lost_from[step.to] {
          skips_no_gate(gates, nodes[step.from], nodes[step.to])
        } else {
          skips_no_gate(gates, safety, nodes[step.to])
        }
      }
    }
}

// Whether the step goes onto an island, from a cell whose gate isn't that island.
spec fn is_landing(lanes: Lanes, nodes: [Size], gates: [Int], from: Int, to: Int) -> Bool {
  nodes.size == lanes.lost_from.size
    and is_step(lanes, from, to)
    and is_stranded(lanes, to)
    and not is_stranded(lanes, from)
    and gates.get(nodes[from]) != Int(nodes[to])
}

spec fn is_shore(lanes: Lanes, nodes: [Size], gates: [Int], island: Int, cut: [Int]) -> Bool {
  opaque
  (every step: Step {
    if is_landing(lanes, nodes, gates, step.from, step.to) and nodes[step.to] == island {
      cut.has(step.from)
    }
  })
    and every cell in cut {
      any step: Step {
        step.from == cell
          and is_landing(lanes, nodes, gates, step.from, step.to)
          and nodes[step.to] == island
      }
    }
}

spec fn is_cut_for(lanes: Lanes, nodes: [Size], gates: [Int], home: Int, cut: [Int]) -> Bool {
  0 <= home < nodes.size
    and nodes.size == lanes.lost_from.size
    and if is_stranded(lanes, home) {
      is_shore(lanes, nodes, gates, nodes[home], cut)
    } else {
      lanes.lost_from[home] is none or cut == [home]
    }
}

// Whether going from gate to gate this many times ends at the island.
spec fn climbs_to(gates: [Int], node: Int, island: Int, times: Int) -> Bool {
  decreases times

  if times <= 0 {
    node == island
  } else {
    0 <= node < gates.size and climbs_to(gates, gates[node], island, times - 1)
  }
}

spec data Climb { times: Int }

// An island counts as behind itself.
spec fn is_behind(gates: [Int], node: Int, island: Int) -> Bool {
  opaque
  any climb: Climb {
    climb.times >= 0 and climbs_to(gates, node, island, climb.times)
  }
}

proof fn behind_with_gate(gates: [Int], node: Int, island: Int) {
  require 0 <= node < gates.size
  claim is_behind(gates, node, island) == (node == island or is_behind(gates, gates[node], island))

  prove if node == island { is_behind(gates, node, island) } by {
    spec stay = Climb { times: 0 }
    prove climbs_to(gates, node, island, stay.times)
  }

  prove every climb: Climb {
    if climb.times >= 0 and climbs_to(gates, gates[node], island, climb.times) {
      is_behind(gates, node, island)
    }
  } by {
    spec longer = Climb { times: climb.times + 1 }
    prove climbs_to(gates, node, island, longer.times)
  }

  prove every climb: Climb {
    if climb.times > 0 and climbs_to(gates, node, island, climb.times) {
      is_behind(gates, gates[node], island)
    }
  } by {
    spec shorter = Climb { times: climb.times - 1 }
    prove climbs_to(gates, gates[node], island, shorter.times)
  }
}

proof fn safety_climbs_nowhere(gates: [Int], safety: Int, island: Int, times: Int) {
  require 0 <= safety < gates.size, gates[safety] == safety, island != safety
  decreases times
  claim not climbs_to(gates, safety, island, times)

  if times > 0 { safety_climbs_nowhere(gates, safety, island, times - 1) }
}

proof fn safety_is_in_front(gates: [Int], safety: Int, island: Int) {
  require 0 <= safety < gates.size, gates[safety] == safety, island != safety
  claim not is_behind(gates, safety, island)

  prove every climb: Climb { not climbs_to(gates, safety, island, climb.times) } by {
    safety_climbs_nowhere(gates, safety, island, climb.times)
  }
}

proof fn stays_in_front(gates: [Int], from: Int, to: Int, island: Int) {
  require skips_no_gate(gates, from, to),
    not is_behind(gates, from, island),
    0 <= island < gates.size
  claim from != island and gates[from] != island
  claim to == island or not is_behind(gates, to, island)

  behind_with_gate(gates, from, island)
}

proof fn way_is_dry(forecast: Forecast, cell: Int, level: Int) {
  require has_way(forecast, cell, level)
  claim is_dry(forecast, cell, level)
}

proof fn refuge_has_way(forecast: Forecast, cell: Int, level: Int) {
  require forecast.refuges.has(cell), 0 <= cell < forecast.flood.surface.size
  claim if is_dry(forecast, cell, level) { has_way(forecast, cell, level) }

  prove leads_to(forecast.flood.grid, Route { cells: [cell] }, forecast.refuges, cell)
}

proof fn extend_way(forecast: Forecast, from: Int, to: Int, level: Int) {
  require share_edge(forecast.flood.grid, from, to), 0 <= to < forecast.flood.surface.size
  claim if has_way(forecast, from, level) and is_dry(forecast, to, level) {
    has_way(forecast, to, level)
  }

  prove every route: Route {
    if is_dry(forecast, to, level)
        and leads_to(forecast.flood.grid, route, forecast.refuges, from)
        and every cell in route.cells { is_dry(forecast, cell, level) } {
      has_way(forecast, to, level)
    }
  } by {
    prove leads_to(forecast.flood.grid, Route { cells: route.cells + [to] }, forecast.refuges, to)
  }
}

// Whether the cell keeps its way at this level, or loses it just then and isn't behind the island.
spec fn is_in_front(
  lanes: Lanes,
  nodes: [Size],
  gates: [Int],
  cell: Int,
  island: Int,
  level: Int,
) -> Bool {
  0 <= cell < nodes.size
    and cell < lanes.lost_from.size
    and lanes.lost_from[cell] is some(lost)
    and (lost > level or (lost == level and not is_behind(gates, nodes[cell], island)))
}

// What's known of a house on an island that's cut off at this level.
spec fn is_marooned(
  forecast: Forecast,
  lanes: Lanes,
  nodes: [Size],
  gates: [Int],
  home: Int,
  level: Int,
) -> Bool {
  opaque
  are_lanes_of(forecast, lanes)
    and are_nodes(lanes, nodes)
    and are_gates(lanes, nodes, forecast.refuges, gates)
    and is_stranded(lanes, home)
    and lanes.lost_from[home] is some(lost)
    and lost == level > Int.min_value()
}

proof fn first_step(
  forecast: Forecast,
  lanes: Lanes,
  nodes: [Size],
  gates: [Int],
  home: Int,
  level: Int,
  refuge: Int,
) {
  require 0 <= home < nodes.size, is_marooned(forecast, lanes, nodes, gates, home, level)
  require forecast.refuges.has(refuge), is_dry(forecast, refuge, level - 1)
  claim is_in_front(lanes, nodes, gates, refuge, nodes[home], level)

  refuge_has_way(forecast, refuge, level - 1)
  safety_is_in_front(gates, nodes.size, nodes[home])
}

proof fn next_step(
  forecast: Forecast,
  lanes: Lanes,
  nodes: [Size],
  gates: [Int],
  home: Int,
  cut: [Int],
  level: Int,
  step: Step,
) {
  require 0 <= home < nodes.size, is_marooned(forecast, lanes, nodes, gates, home, level)
  require is_shore(lanes, nodes, gates, nodes[home], cut), not cut.has(step.from)
  require is_in_front(lanes, nodes, gates, step.from, nodes[home], level)
  require 0 <= step.to < forecast.flood.surface.size,
    share_edge(forecast.flood.grid, step.from, step.to)
  require is_dry(forecast, step.to, level - 1)
  claim is_in_front(lanes, nodes, gates, step.to, nodes[home], level)

  extend_way(forecast, step.from, step.to, level - 1)
  if not is_below(level, lanes.lost_from[step.to]) {
    if is_below(level, lanes.lost_from[step.from]) {
      // A dry cell beside one that keeps its way would keep its own, so this is no island.
      prove not is_stranded(lanes, step.to)
      safety_is_in_front(gates, nodes.size, nodes[home])
    } else {
      stays_in_front(gates, nodes[step.from], nodes[step.to], nodes[home])

      // A step onto the island itself would have come from the cut.
      prove if nodes[step.to] == nodes[home] { is_landing(lanes, nodes, gates, step.from, step.to) }
    }
  }
}

proof fn follow_way(
  forecast: Forecast,
  lanes: Lanes,
  nodes: [Size],
  gates: [Int],
  home: Int,
  cut: [Int],
  level: Int,
  route: Route,
  at: Int,
) {
  require 0 <= home < nodes.size, is_marooned(forecast, lanes, nodes, gates, home, level)
  require is_shore(lanes, nodes, gates, nodes[home], cut)
  require leads_to(forecast.flood.grid, route, forecast.refuges, home), 0 <= at < route.cells.size
  require every cell in route.cells { is_dry(forecast, cell, level - 1) and not cut.has(cell) }
  decreases at
  claim is_in_front(lanes, nodes, gates, route.cells[at], nodes[home], level)

  if at == 0 {
    first_step(forecast, lanes, nodes, gates, home, level, route.cells[0])
  } else {
    follow_way(forecast, lanes, nodes, gates, home, cut, level, route, at - 1)
    spec step = Step { from: route.cells[at - 1], to: route.cells[at] }
    next_step(forecast, lanes, nodes, gates, home, cut, level, step)
  }
}

proof fn landing_goes_under(
  forecast: Forecast,
  lanes: Lanes,
  nodes: [Size],
  gates: [Int],
  home: Int,
  level: Int,
  step: Step,
) {
  require 0 <= home < nodes.size, is_marooned(forecast, lanes, nodes, gates, home, level)
  require is_landing(lanes, nodes, gates, step.from, step.to), nodes[step.to] == nodes[home]
  claim is_dry(forecast, step.from, level - 1) and not is_dry(forecast, step.from, level)

  extend_way(forecast, step.from, step.to, level)
}

proof fn cut_is_true(
  forecast: Forecast,
  lanes: Lanes,
  nodes: [Size],
  gates: [Int],
  home: Int,
  cut: [Int],
  level: Int,
) {
  require are_lanes_of(forecast, lanes), are_nodes(lanes, nodes)
  require are_gates(lanes, nodes, forecast.refuges, gates),
    is_cut_for(lanes, nodes, gates, home, cut)
  claim is_true_cut(forecast, home, cut, level)

  if is_lost_at(forecast, home, level) {
    way_is_dry(forecast, home, level - 1)
    prove lanes.lost_from[home] is some(lost) and lost == level
    if is_stranded(lanes, home) {
      prove is_marooned(forecast, lanes, nodes, gates, home, level)
      prove every step: Step {
        if is_landing(lanes, nodes, gates, step.from, step.to) and nodes[step.to] == nodes[home] {
          is_dry(forecast, step.from, level - 1) and not is_dry(forecast, step.from, level)
        }
      } by {
        landing_goes_under(forecast, lanes, nodes, gates, home, level, step)
      }

      behind_with_gate(gates, nodes[home], nodes[home])
      prove every route: Route {
        if leads_to(forecast.flood.grid, route, forecast.refuges, home)
            and every cell in route.cells { is_dry(forecast, cell, level - 1) } {
          any cell in route.cells { cut.has(cell) }
        }
      } by {
        if every cell in route.cells { not cut.has(cell) } {
          follow_way(forecast, lanes, nodes, gates, home, cut, level, route, route.cells.size - 1)
        }
      }
    }
  }
}
