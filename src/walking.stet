// How long each footpath still leads to a refuge.
import graph
import ./flood { Flood, river_reaches }
import ./grid { Grid, Route, leads_to, number_of, share_edge }
import ./plain { Footpath, Plain, Refuge, lowest_height }
import ./search

part proofs/walking

// Whether this footpath crosses the cell, and is out of the water there.
pub spec fn keeps_feet_dry(flood: Flood, footpath: Footpath, cell: Int, level: Int) -> Bool {
  footpath.line.cells.has(cell)
    and (not river_reaches(flood.grid, flood.surface, flood.river, cell, level)
      or (footpath.deck is some(deck) and level <= deck))
}

// Whether this refuge stands on stilts in the cell, and its floor is out of the water.
pub spec fn has_dry_floor(flood: Flood, refuge: Refuge, cell: Int, level: Int) -> Bool {
  number_of(flood.grid, refuge.place) == cell
    and refuge.floor is some(floor)
    and (not river_reaches(flood.grid, flood.surface, flood.river, cell, level) or level <= floor)
}

// People climb a refuge's steps from the next cell, so the footpath under a dry floor may be wet.
pub spec fn is_dry_underfoot(flood: Flood, plain: Plain, cell: Int, level: Int) -> Bool {
  (any footpath in plain.footpaths { keeps_feet_dry(flood, footpath, cell, level) })
    or (is_paved(plain.footpaths, cell)
      and any refuge in plain.refuges { has_dry_floor(flood, refuge, cell, level) })
}

// Whether someone can walk between `cell` and a refuge without leaving a footpath or getting wet.
pub spec fn can_walk(flood: Flood, plain: Plain, refuges: [Int], cell: Int, level: Int) -> Bool {
  opaque
  any route: Route {
    leads_to(flood.grid, route, refuges, cell)
      and every step in route.cells { is_dry_underfoot(flood, plain, step, level) }
  }
}

// A cell's threshold is the lowest river level at which something happens to it, such as getting
// wet. It's none if the cell has no footpath to lose.
pub spec fn is_below(level: Int, threshold: Int?) -> Bool {
  threshold is some(known) and level < known
}

// For each cell, the lowest level at which all of its footpaths are wet, and any refuge's floor
// too. That's none if it has no footpath.
pub fn wet_underfoot_from(flood: Flood, plain: Plain) -> List<Int?> {
  claim result.size == flood.surface.size
  claim every cell, threshold in result {
    (threshold is not none) == is_paved(plain.footpaths, cell)
  }

  claim every threshold in result {
    if threshold is some(known) { known > lowest_height }
  }

  claim every cell, threshold in result {
    every level: Int {
      is_below(level, threshold) == is_dry_underfoot(flood, plain, cell, level)
    }
  }

  var thresholds = footpaths_wet_from(flood, plain.footpaths)
  spec on_footpaths = thresholds
  for at, refuge in plain.refuges {
    invariant every cell, threshold in thresholds {
      (threshold is none) == (on_footpaths[cell] is none) and every level: Int {
        is_below(level, threshold)
          == (is_below(level, on_footpaths[cell])
            or (threshold is not none
              and any done in plain.refuges[..at] { has_dry_floor(flood, done, cell, level) }))
      }
    }

    floor = refuge.floor else continue
    cell = flood.grid.cell_at(refuge.place)
    threshold = thresholds[cell] else panic("a refuge is on a footpath")
    thresholds[cell] = max(threshold, flood.covers_from(cell, floor))
  }

  thresholds
}

// For each cell, the lowest level at which all of its footpaths are wet, or none if it has none.
pub fn footpaths_wet_from(flood: Flood, footpaths: [Footpath]) -> List<Int?> {
  claim result.size == flood.surface.size
  claim every cell, threshold in result { (threshold is not none) == is_paved(footpaths, cell) }
  claim every threshold in result {
    if threshold is some(known) { known > lowest_height }
  }

  claim every cell, threshold in result {
    every level: Int {
      is_below(level, threshold)
        == any footpath in footpaths { keeps_feet_dry(flood, footpath, cell, level) }
    }
  }

  var thresholds: List<Int?> = List.filled(flood.surface.size, none)
  for footpath in footpaths { add_footpath(edit thresholds, flood, footpath) }

  thresholds
}

fn add_footpath(edit thresholds: List<Int?>, flood: Flood, footpath: Footpath) {
  require thresholds.size == flood.surface.size
  claim thresholds.size == old thresholds.size
  claim every cell, threshold in thresholds {
    every level: Int {
      is_below(level, threshold)
        == (is_below(level, (old thresholds)[cell]) or keeps_feet_dry(flood, footpath, cell, level))
    }
  }

  for at, cell in footpath.line.cells {
    invariant every other, threshold in thresholds {
      every level: Int {
        is_below(level, threshold)
          == (is_below(level, (old thresholds)[other])
            or (footpath.line.cells[..at].has(other)
              and keeps_feet_dry(flood, footpath, other, level)))
      }
    }

    wet_from = if footpath.deck is some(deck) {
      flood.covers_from(cell, deck)
    } else {
      flood.wet_from(cell)
    }

    thresholds[cell] = max(thresholds[cell] else wet_from, wet_from)
  }
}

// For each cell, the lowest level at which it has no dry way to a refuge. That's none if no
// footpath joins it to one.
pub fn cut_off_from(flood: Flood, plain: Plain, refuges: [Int]) -> List<Int?> {
  claim result.size == flood.surface.size
  claim every cell, threshold in result {
    every level: Int {
      is_below(level, threshold) == can_walk(flood, plain, refuges, cell, level)
    }
  }

  // A walk is as good as the cell on it that floods first, so a low level is a high cost.
  costs = negated(wet_underfoot_from(flood, plain))
  thresholds = negated(search.least_costs(flood.grid, costs, refuges))
  prove every cell, threshold in thresholds {
    every level: Int {
      is_below(level, threshold) == can_walk(flood, plain, refuges, cell, level)
    }
  } by {
    walks_are_routes(flood, plain, costs, refuges, cell, level)
  }

  thresholds
}

proof fn walks_are_routes(
  flood: Flood,
  plain: Plain,
  costs: [Int?],
  refuges: [Int],
  end: Int,
  level: Int,
) {
  require costs.size == flood.grid.width * flood.grid.height
  require every cell, cost in costs {
    search.at_most(cost, -level - 1) == is_dry_underfoot(flood, plain, cell, level)
  }

  claim can_walk(flood, plain, refuges, end, level)
    == search.is_reachable(flood.grid, costs, refuges, end, -level - 1)
}

fn negated(numbers: [Int?]) -> List<Int?> {
  claim result.size == numbers.size
  claim every at, number in numbers {
    if number is some(known) {
      result[at] is some(opposite) and opposite == -known
    } else {
      result[at] is none
    }
  }

  numbers.map(number => number.map(known => -known))
}

// If no refuge has a floor, a way is dry just when its footpaths are.
pub proof fn without_floors_only_footpaths_count(
  flood: Flood,
  plain: Plain,
  refuges: [Int],
  cell: Int,
  level: Int,
) {
  require every refuge in plain.refuges { refuge.floor is none }
  claim can_walk(flood, plain, refuges, cell, level) == any route: Route {
    leads_to(flood.grid, route, refuges, cell) and every step in route.cells {
      any footpath in plain.footpaths { keeps_feet_dry(flood, footpath, step, level) }
    }
  }
}

// Giving a refuge its first floor, or a higher one, never takes anyone's way from them.
pub proof fn stilts_cut_nobody_off(
  flood: Flood,
  plain: Plain,
  raised: Plain,
  refuges: [Int],
  cell: Int,
  level: Int,
) {
  require raised.footpaths == plain.footpaths
  require every refuge in plain.refuges {
    if refuge.floor is some(floor) {
      any other in raised.refuges {
        other.place == refuge.place and other.floor is some(higher) and higher >= floor
      }
    }
  }

  claim if can_walk(flood, plain, refuges, cell, level) {
    can_walk(flood, raised, refuges, cell, level)
  }
}

pub spec fn is_paved(footpaths: [Footpath], cell: Int) -> Bool {
  any footpath in footpaths { footpath.line.cells.has(cell) }
}

// Whether footpaths lead from one cell to the other, however wet they are.
pub spec fn are_joined(grid: Grid, footpaths: [Footpath], from: Int, to: Int) -> Bool {
  opaque
  any route: Route {
    leads_to(grid, route, [from], to) and every step in route.cells { is_paved(footpaths, step) }
  }
}

// Whether the cell is on a footpath, and the water reaches no cell of its network later.
pub spec fn is_reached_last(flood: Flood, footpaths: [Footpath], cell: Int) -> Bool {
  opaque
  is_paved(footpaths, cell) and every other in 0..flood.surface.size {
    if are_joined(flood.grid, footpaths, cell, other) {
      every level: Int {
        if river_reaches(flood.grid, flood.surface, flood.river, cell, level) {
          river_reaches(flood.grid, flood.surface, flood.river, other, level)
        }
      }
    }
  }
}

// Whether these are the refuges that the survey names. If it names none, each network of footpaths
// leads to its own cells that the water reaches last.
pub spec fn are_the_refuges(plain: Plain, flood: Flood, refuges: [Int]) -> Bool {
  every cell: Int {
    refuges.has(cell)
      == if plain.refuges.size > 0 {
        any refuge in plain.refuges { number_of(plain.grid, refuge.place) == cell }
      } else {
        0 <= cell < flood.surface.size and is_reached_last(flood, plain.footpaths, cell)
      }
  }
}

pub fn refuge_cells(plain: Plain, flood: Flood) -> List<Int> {
  claim are_the_refuges(plain, flood, result)

  // If the survey names no refuge, nobody on a footpath is left without one to walk to.
  claim if plain.refuges.is_empty() {
    every cell in 0..flood.surface.size {
      if is_paved(plain.footpaths, cell) { can_walk(flood, plain, result, cell, lowest_height) }
    }
  }

  if not plain.refuges.is_empty() {
    return plain.refuges.map(refuge => plain.grid.cell_at(refuge.place))
  }

  thresholds = reached_from(flood, plain.footpaths)
  refuges = peaks(flood.grid, thresholds)
  prove every cell in 0..thresholds.size {
    is_peak(flood.grid, thresholds, cell) == is_reached_last(flood, plain.footpaths, cell)
  } by {
    peaks_are_reached_last(flood, plain.footpaths, thresholds, cell)
  }

  prove every cell in 0..thresholds.size {
    if is_paved(plain.footpaths, cell) { can_walk(flood, plain, refuges, cell, lowest_height) }
  } by {
    walk_from_peak(flood, plain, thresholds, refuges, cell)
  }

  refuges
}

// For each cell on a footpath, the lowest level at which water reaches it, even under a deck.
fn reached_from(flood: Flood, footpaths: [Footpath]) -> List<Int?> {
  claim are_thresholds_of(flood, footpaths, result)

  var is_on_path = List.filled(flood.surface.size, false)
  cells = footpaths.flat_map(footpath => copy footpath.line.cells)
  for at, cell in cells {
    invariant every other, is_on in is_on_path { is_on == cells[..at].has(other) }

    is_on_path[cell] = true
  }

  List.filled_by(is_on_path.size, cell => {
    if is_on_path[cell] { some(flood.wet_from(cell)) } else { none }
  })
}

// The cells with the highest threshold in each network, where cells that have a threshold and share
// an edge are in the same network.
fn peaks(grid: Grid, thresholds: [Int?]) -> List<Int> {
  require thresholds.size == grid.cell_count()
  claim every cell: Int { result.has(cell) == is_peak(grid, thresholds, cell) }

  var found = List<Int>(), is_done = List.filled(thresholds.size, false)
  for first, threshold in thresholds {
    invariant every cell in 0..first { thresholds[cell] is none or is_done[cell] }
    invariant every cell: Int {
      found.has(cell) == (is_peak(grid, thresholds, cell) and is_done.get(cell) == true)
    }

    if threshold is none or is_done[first] { continue }
    network = network_of(grid, thresholds, first)
    found.append(peaks_of(proof_only(grid), thresholds, proof_only(first), network))
    spec before = is_done
    for at, cell in network {
      invariant every other, done in is_done { done == (before[other] or network[..at].has(other)) }

      is_done[cell] = true
    }
  }

  found
}

// The cells with the highest threshold in one network.
fn peaks_of(
  grid: ProofOnly<Grid>,
  thresholds: [Int?],
  first: ProofOnly<Int>,
  network: [Int],
) -> List<Int> {
  proved require is_network(grid, thresholds, first, network)
  claim every cell: Int {
    result.has(cell) == (network.has(cell) and is_peak(grid, thresholds, cell))
  }

  last = network.filter_map(cell => thresholds[cell]).max()
  prove every cell in network {
    (thresholds[cell] == last) == is_peak(grid, thresholds, cell)
  } by {
    same_network(grid, thresholds, first, network, cell)
  }

  network.filter(cell => thresholds[cell] == last)
}

fn network_of(grid: Grid, thresholds: [Int?], first: Size) -> List<Int> {
  require thresholds.size == grid.cell_count(),
    first < thresholds.size,
    thresholds[first] is not none
  claim is_network(grid, thresholds, first, result)

  network = graph.reachable([Int(first)], cell => linked_neighbors(grid, thresholds, cell)).keys()
  prove is_searched(grid, thresholds, first, network)
  prove every cell in network { has_threshold(thresholds, cell) }
  prove every cell in network { linked_neighbors(grid, thresholds, cell) returns _ }
  prove every cell in network {
    every next in linked_neighbors(grid, thresholds, cell) { network.has(next) }
  }

  proof search_finds_network(grid, thresholds, first, network)
  network
}

fn linked_neighbors(grid: Grid, thresholds: [Int?], cell: Int) -> List<Int> {
  require thresholds.size == grid.cell_count(), 0 <= cell < thresholds.size
  claim every next: Int {
    result.has(next) == (has_threshold(thresholds, next) and share_edge(grid, cell, next))
  }

  grid.neighbors(cell).filter_map(next => next).filter(next => thresholds[next] is not none)
}
