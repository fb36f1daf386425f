// Where the refuges are, when each is lost, and which of them get a symbol on a map.
import graph
import ./flood { Flood, river_reaches }
import ./grid { Grid, Route, leads_to, number_of, share_edge }
import ./houses { Forecast, is_dry }
import ./plain { Footpath, Plain, lowest_height }
import ./search
import ./walking { can_walk, is_dry_underfoot, is_paved }

part proofs/refuges

// Whether footpaths lead from one cell to the other, however wet they are.
pub spec fn are_joined(grid: Grid, footpaths: [Footpath], from: Int, to: Int) -> Bool {
  opaque
  any route: Route {
    leads_to(grid, route, [from], to) and every step in route.cells { is_paved(footpaths, step) }
  }
}

// Whether the cell is on a footpath, and the water reaches no cell of its network later.
pub spec fn is_reached_last(flood: Flood, footpaths: [Footpath], cell: Int) -> Bool {
  opaque
  is_paved(footpaths, cell) and every other in 0..flood.surface.size {
    if are_joined(flood.grid, footpaths, cell, other) {
      every level: Int {
        if river_reaches(flood.grid, flood.surface, flood.river, cell, level) {
          river_reaches(flood.grid, flood.surface, flood.river, other, level)
        }
      }
    }
  }
}

// Whether these are the refuges that the survey names. If it names none, each network of footpaths
// leads to its own cells that the water reaches last.
pub spec fn are_the_refuges(plain: Plain, flood: Flood, refuges: [Int]) -> Bool {
  every cell: Int {
    refuges.has(cell)
      == if plain.refuges.size > 0 {
        any refuge in plain.refuges { number_of(plain.grid, refuge.place) == cell }
      } else {
        0 <= cell < flood.surface.size and is_reached_last(flood, plain.footpaths, cell)
      }
  }
}

pub fn choose(plain: Plain, flood: Flood) -> List<Int> {
  claim are_the_refuges(plain, flood, result)

  // If the survey names no refuge, nobody on a footpath is left without one to walk to.
  claim if plain.refuges.is_empty() {
    every cell in 0..flood.surface.size {
      if is_paved(plain.footpaths, cell) { can_walk(flood, plain, result, cell, lowest_height) }
    }
  }

  if not plain.refuges.is_empty() {
    return plain.refuges.map(refuge => plain.grid.cell_at(refuge.place))
  }

  thresholds = reached_from(flood, plain.footpaths)
  refuges = peaks(flood.grid, thresholds)
  prove every cell in 0..thresholds.size {
    is_peak(flood.grid, thresholds, cell) == is_reached_last(flood, plain.footpaths, cell)
  } by {
    peaks_are_reached_last(flood, plain.footpaths, thresholds, cell)
  }

  prove every cell in 0..thresholds.size {
    if is_paved(plain.footpaths, cell) { can_walk(flood, plain, refuges, cell, lowest_height) }
  } by {
    walk_from_peak(flood, plain, thresholds, refuges, cell)
  }

  refuges
}

// For each cell on a footpath, the lowest level at which water reaches it, even under a deck.
fn reached_from(flood: Flood, footpaths: [Footpath]) -> List<Int?> {
  claim are_thresholds_of(flood, footpaths, result)

  var is_on_path = List.filled(flood.surface.size, false)
  cells = footpaths.flat_map(footpath => copy footpath.line.cells)
  for at, cell in cells {
    invariant every other, is_on in is_on_path { is_on == cells[..at].has(other) }

    is_on_path[cell] = true
  }

  List.filled_by(is_on_path.size, cell => {
    if is_on_path[cell] { some(flood.wet_from(cell)) } else { none }
  })
}

// The cells with the highest threshold in each network, where cells that have a threshold and share
// an edge are in the same network.
fn peaks(grid: Grid, thresholds: [Int?]) -> List<Int> {
  require thresholds.size == grid.cell_count()
  claim every cell: Int { result.has(cell) == is_peak(grid, thresholds, cell) }

  var found = List<Int>(), is_done = List.filled(thresholds.size, false)
  for first, threshold in thresholds {
    invariant every cell in 0..first { thresholds[cell] is none or is_done[cell] }
    invariant every cell: Int {
      found.has(cell) == (is_peak(grid, thresholds, cell) and is_done.get(cell) == true)
    }

    if threshold is none or is_done[first] { continue }
    network = network_of(grid, thresholds, first)
    found.append(peaks_of(proof_only(grid), thresholds, proof_only(first), network))
    spec before = is_done
    for at, cell in network {
      invariant every other, done in is_done { done == (before[other] or network[..at].has(other)) }

      is_done[cell] = true
    }
  }

  found
}

// The cells with the highest threshold in one network.
fn peaks_of(
  grid: ProofOnly<Grid>,
  thresholds: [Int?],
  first: ProofOnly<Int>,
  network: [Int],
) -> List<Int> {
  proved require is_network(grid, thresholds, first, network)
  claim every cell: Int {
    result.has(cell) == (network.has(cell) and is_peak(grid, thresholds, cell))
  }

  last = network.filter_map(cell => thresholds[cell]).max()
  prove every cell in network {
    (thresholds[cell] == last) == is_peak(grid, thresholds, cell)
  } by {
    same_network(grid, thresholds, first, network, cell)
  }

  network.filter(cell => thresholds[cell] == last)
}

fn network_of(grid: Grid, thresholds: [Int?], first: Size) -> List<Int> {
  require thresholds.size == grid.cell_count(),
    first < thresholds.size,
    thresholds[first] is not none
  claim is_network(grid, thresholds, first, result)

  network = graph.reachable([Int(first)], cell => linked_neighbors(grid, thresholds, cell)).keys()
  prove is_searched(grid, thresholds, first, network)
  prove every cell in network { has_threshold(thresholds, cell) }
  prove every cell in network { linked_neighbors(grid, thresholds, cell) returns _ }
  prove every cell in network {
    every next in linked_neighbors(grid, thresholds, cell) { network.has(next) }
  }

  proof search_finds_network(grid, thresholds, first, network)
  network
}

fn linked_neighbors(grid: Grid, thresholds: [Int?], cell: Int) -> List<Int> {
  require thresholds.size == grid.cell_count(), 0 <= cell < thresholds.size
  claim every next: Int {
    result.has(next) == (has_threshold(thresholds, next) and share_edge(grid, cell, next))
  }

  grid.neighbors(cell).filter_map(next => next).filter(next => thresholds[next] is not none)
}

// A refuge's cell, and the lowest river level at which it's lost.
pub data Fate { cell: Int, lost_from: Int }

// One for each refuge, in reading order.
pub fn fates(forecast: Forecast) -> List<Fate> {
  claim every fate in result {
    forecast.refuges.has(fate.cell) and every level: Int {
      (level < fate.lost_from) == is_dry(forecast, fate.cell, level)
    }
  }

  wet_from = walking.wet_underfoot_from(forecast.flood, forecast.plain)
  var cells = forecast.refuges.sorted()
  cells.dedup()
  cells.map(cell => {
    Fate { cell, lost_from: wet_from[cell] else panic("a refuge is on a footpath") }
  })
}

// Refuges whose cells are joined by their edges, and that are all lost or all holding.
pub data Stretch { first_cell: Int, is_lost: Bool }

// A map has one symbol for each stretch, since a level path can be one long refuge.
pub fn stretches(forecast: Forecast, level: Int) -> List<Stretch> {
  claim every stretch in result {
    forecast.refuges.has(stretch.first_cell)
      and stretch.is_lost == not is_dry(forecast, stretch.first_cell, level)
  }

  (grid, all) = (forecast.flood.grid, fates(forecast))
  var is_lost: List<Bool?> = List.filled(grid.cell_count(), none)
  for fate in all { is_lost[fate.cell] = level >= fate.lost_from }

  firsts = grid.stretches(is_lost)
  all
    .filter(fate => firsts[fate.cell] == fate.cell)
    .map(fate => Stretch { first_cell: fate.cell, is_lost: level >= fate.lost_from })
}
