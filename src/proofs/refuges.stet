// Why the refuges that are chosen are the ones that the water reaches last. The search from a cell
// finds just the cells that are linked to it, and it would find the same ones from any of those.
part of refuges

spec fn has_threshold(thresholds: [Int?], cell: Int) -> Bool {
  0 <= cell < thresholds.size and thresholds[cell] is not none
}

spec fn is_trail(grid: Grid, thresholds: [Int?], route: Route, from: Int, to: Int) -> Bool {
  leads_to(grid, route, [from], to)
    and every step in route.cells { has_threshold(thresholds, step) }
}

spec fn are_linked(grid: Grid, thresholds: [Int?], from: Int, to: Int) -> Bool {
  opaque
  any route: Route { is_trail(grid, thresholds, route, from, to) }
}

spec fn is_peak(grid: Grid, thresholds: [Int?], cell: Int) -> Bool {
  opaque
  0 <= cell < thresholds.size
    and thresholds[cell] is some(own)
    and every other, threshold in thresholds {
      if are_linked(grid, thresholds, cell, other) { search.at_most(threshold, own) }
    }
}

spec fn is_closed(grid: Grid, thresholds: [Int?], network: [Int]) -> Bool {
  every cell in network {
    every next in 0..thresholds.size {
      if has_threshold(thresholds, next) and share_edge(grid, cell, next) { network.has(next) }
    }
  }
}

spec fn is_network(grid: Grid, thresholds: [Int?], first: Int, network: [Int]) -> Bool {
  thresholds.size == grid.width * grid.height
    and network.has(first)
    and is_closed(grid, thresholds, network)
    and every cell in network {
      has_threshold(thresholds, cell) and are_linked(grid, thresholds, first, cell)
    }
}

proof fn link_to_itself(grid: Grid, thresholds: [Int?], cell: Int) {
  require thresholds.size == grid.width * grid.height, has_threshold(thresholds, cell)
  claim are_linked(grid, thresholds, cell, cell)

  prove is_trail(grid, thresholds, Route { cells: [cell] }, cell, cell)
}

proof fn extend_link(grid: Grid, thresholds: [Int?], from: Int, to: Int, next: Int) {
  require thresholds.size == grid.width * grid.height
  require are_linked(grid, thresholds, from, to),
    has_threshold(thresholds, next),
    share_edge(grid, to, next)
  claim are_linked(grid, thresholds, from, next)

  prove every route: Route {
    if is_trail(grid, thresholds, route, from, to) { are_linked(grid, thresholds, from, next) }
  } by {
    prove is_trail(grid, thresholds, Route { cells: route.cells + [next] }, from, next)
  }
}

// A cell that's linked to one cell of a trail is linked to the next, and to the one before.
proof fn along_trail(
  grid: Grid,
  thresholds: [Int?],
  cell: Int,
  route: Route,
  from: Int,
  to: Int,
  at: Int,
) {
  require thresholds.size == grid.width * grid.height
  require is_trail(grid, thresholds, route, from, to), 0 <= at < route.cells.size
  decreases at
  claim are_linked(grid, thresholds, cell, route.cells[at])
    == are_linked(grid, thresholds, cell, from)

  if at > 0 {
    along_trail(grid, thresholds, cell, route, from, to, at - 1)
    spec (a, b) = (route.cells[at - 1], route.cells[at])
    prove share_edge(grid, a, b) and share_edge(grid, b, a)
    if are_linked(grid, thresholds, cell, a) { extend_link(grid, thresholds, cell, a, b) }
    if are_linked(grid, thresholds, cell, b) { extend_link(grid, thresholds, cell, b, a) }
  }
}

proof fn share_links(grid: Grid, thresholds: [Int?], cell: Int, from: Int, to: Int) {
  require thresholds.size == grid.width * grid.height, are_linked(grid, thresholds, from, to)
  claim are_linked(grid, thresholds, cell, from) == are_linked(grid, thresholds, cell, to)

  prove every route: Route {
    if is_trail(grid, thresholds, route, from, to) {
      are_linked(grid, thresholds, cell, from) == are_linked(grid, thresholds, cell, to)
    }
  } by {
    along_trail(grid, thresholds, cell, route, from, to, route.cells.size - 1)
  }
}

proof fn same_network(grid: Grid, thresholds: [Int?], first: Int, network: [Int], cell: Int) {
  require is_network(grid, thresholds, first, network), network.has(cell)
  claim every other in 0..thresholds.size {
    are_linked(grid, thresholds, cell, other) == network.has(other)
  }

  link_to_itself(grid, thresholds, cell)
  share_links(grid, thresholds, cell, first, cell)

  // Any two cells of the network are linked.
  prove every other in network { are_linked(grid, thresholds, cell, other) } by {
    // The link goes by way of the first.
    share_links(grid, thresholds, cell, first, other)
  }
}

spec fn is_searched(grid: Grid, thresholds: [Int?], first: Int, network: [Int]) -> Bool {
  every at, cell in network {
    cell == first
      or (has_threshold(thresholds, cell)
        and any earlier in 0..at { share_edge(grid, network[earlier], cell) })
  }
}

proof fn search_finds_network(grid: Grid, thresholds: [Int?], first: Int, network: [Int]) {
  require thresholds.size == grid.width * grid.height,
    has_threshold(thresholds, first),
    network.has(first)
  require is_closed(grid, thresholds, network), is_searched(grid, thresholds, first, network)
  claim is_network(grid, thresholds, first, network)

  prove every at in 0..network.size { are_linked(grid, thresholds, first, network[at]) } by {
    found_is_linked(grid, thresholds, first, network, at)
  }
}

proof fn found_is_linked(grid: Grid, thresholds: [Int?], first: Int, network: [Int], at: Int) {
  require thresholds.size == grid.width * grid.height, has_threshold(thresholds, first)
  require is_searched(grid, thresholds, first, network), 0 <= at < network.size
  decreases at
  claim are_linked(grid, thresholds, first, network[at])

  link_to_itself(grid, thresholds, first)
  prove every earlier in 0..at {
    if network[at] != first and share_edge(grid, network[earlier], network[at]) {
      are_linked(grid, thresholds, first, network[at])
    }
  } by {
    found_is_linked(grid, thresholds, first, network, earlier)
    extend_link(grid, thresholds, first, network[earlier], network[at])
  }
}

spec fn are_thresholds_of(flood: Flood, footpaths: [Footpath], thresholds: [Int?]) -> Bool {
  thresholds.size == flood.surface.size and every cell, threshold in thresholds {
    (threshold is not none) == is_paved(footpaths, cell)
      and if threshold is some(known) {
        known > lowest_height and every level: Int {
          (level >= known) == river_reaches(flood.grid, flood.surface, flood.river, cell, level)
        }
      }
  }
}

proof fn peaks_are_reached_last(
  flood: Flood,
  footpaths: [Footpath],
  thresholds: [Int?],
  cell: Int,
) {
  require are_thresholds_of(flood, footpaths, thresholds), 0 <= cell < thresholds.size
  claim is_peak(flood.grid, thresholds, cell) == is_reached_last(flood, footpaths, cell)

  prove every other in 0..thresholds.size {
    are_linked(flood.grid, thresholds, cell, other)
        == are_joined(flood.grid, footpaths, cell, other)
      and if are_linked(flood.grid, thresholds, cell, other) { has_threshold(thresholds, other) }
  }

  prove every other, threshold in thresholds {
    if threshold is some(known) {
      river_reaches(flood.grid, flood.surface, flood.river, other, known)
    }
  }
}

// Which cells are reached last depends only on the water, and on where the footpaths run.
pub proof fn only_courses_count(
  flood: Flood,
  same_flood: Flood,
  footpaths: [Footpath],
  others: [Footpath],
  cell: Int,
) {
  require flood.grid == same_flood.grid
  require flood.surface == same_flood.surface, flood.river == same_flood.river
  require every step: Int { is_paved(footpaths, step) == is_paved(others, step) }
  claim is_reached_last(flood, footpaths, cell) == is_reached_last(same_flood, others, cell)

  prove every other: Int {
    are_joined(flood.grid, footpaths, cell, other) == are_joined(flood.grid, others, cell, other)
  }
}

// Moving to ever higher thresholds in a network has to end at a peak.
proof fn climb_to_peak(grid: Grid, thresholds: [Int?], cell: Int, from: Int) {
  require thresholds.size == grid.width * grid.height
  require has_threshold(thresholds, from), are_linked(grid, thresholds, from, cell)
  decreases Int.max_value() - (thresholds[from] else 0)
  claim any peak in 0..thresholds.size {
    is_peak(grid, thresholds, peak) and are_linked(grid, thresholds, peak, cell)
  }

  prove every other, threshold in thresholds {
    if are_linked(grid, thresholds, from, other)
        and not search.at_most(threshold, thresholds[from] else 0) {
      any peak in 0..thresholds.size {
        is_peak(grid, thresholds, peak) and are_linked(grid, thresholds, peak, cell)
      }
    }
  } by {
    link_to_itself(grid, thresholds, other)
    share_links(grid, thresholds, other, from, other)
    climb_to_peak(grid, thresholds, cell, other)
  }
}

proof fn walk_from_peak(flood: Flood, plain: Plain, thresholds: [Int?], refuges: [Int], cell: Int) {
  require are_thresholds_of(flood, plain.footpaths, thresholds), has_threshold(thresholds, cell)
  require every peak in 0..thresholds.size {
    if is_peak(flood.grid, thresholds, peak) { refuges.has(peak) }
  }

  claim can_walk(flood, plain, refuges, cell, lowest_height)

  link_to_itself(flood.grid, thresholds, cell)
  climb_to_peak(flood.grid, thresholds, cell, cell)
  prove every step in 0..thresholds.size {
    if has_threshold(thresholds, step) { is_dry_underfoot(flood, plain, step, lowest_height) }
  }

  // Nothing is wet at the lowest level, so the trail from a peak is a dry way.
  prove every peak in refuges {
    every route: Route {
      if is_trail(flood.grid, thresholds, route, peak, cell) {
        leads_to(flood.grid, route, refuges, cell)
          and can_walk(flood, plain, refuges, cell, lowest_height)
      }
    }
  }
}
