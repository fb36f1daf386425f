// Why the refuges that are chosen are the ones that the water reaches last. The search from a cell
// finds just the cells that are linked to it, and it would find the same ones from any of those.
part of walking

spec fn is_marked(marks: [Int?], cell: Int) -> Bool {
  0 <= cell < marks.size and marks[cell] is not none
}

spec fn is_trail(grid: Grid, marks: [Int?], route: Route, from: Int, to: Int) -> Bool {
  leads_to(grid, route, [from], to) and every step in route.cells { is_marked(marks, step) }
}

spec fn are_linked(grid: Grid, marks: [Int?], from: Int, to: Int) -> Bool {
  opaque
  any route: Route { is_trail(grid, marks, route, from, to) }
}

spec fn is_peak(grid: Grid, marks: [Int?], cell: Int) -> Bool {
  opaque
  0 <= cell < marks.size and marks[cell] is some(own) and every other, mark in marks {
    if are_linked(grid, marks, cell, other) { search.at_most(mark, own) }
  }
}

spec fn is_closed(grid: Grid, marks: [Int?], network: [Int]) -> Bool {
  every cell in network {
    every next in 0..marks.size {
      if is_marked(marks, next) and share_edge(grid, cell, next) { network.has(next) }
    }
  }
}

spec fn is_network(grid: Grid, marks: [Int?], first: Int, network: [Int]) -> Bool {
  marks.size == grid.width * grid.height
    and network.has(first)
    and is_closed(grid, marks, network)
    and every cell in network {
      is_marked(marks, cell) and are_linked(grid, marks, first, cell)
    }
}

proof fn link_to_itself(grid: Grid, marks: [Int?], cell: Int) {
  require marks.size == grid.width * grid.height, is_marked(marks, cell)
  claim are_linked(grid, marks, cell, cell)

  prove is_trail(grid, marks, Route { cells: [cell] }, cell, cell)
}

proof fn extend_link(grid: Grid, marks: [Int?], from: Int, to: Int, next: Int) {
  require marks.size == grid.width * grid.height
  require are_linked(grid, marks, from, to), is_marked(marks, next), share_edge(grid, to, next)
  claim are_linked(grid, marks, from, next)

  prove every route: Route {
    if is_trail(grid, marks, route, from, to) { are_linked(grid, marks, from, next) }
  } by {
    prove is_trail(grid, marks, Route { cells: route.cells + [next] }, from, next)
  }
}

// A cell that's linked to one cell of a trail is linked to the next, and to the one before.
proof fn along_trail(
  grid: Grid,
  marks: [Int?],
  cell: Int,
  route: Route,
  from: Int,
  to: Int,
  at: Int,
) {
  require marks.size == grid.width * grid.height
  require is_trail(grid, marks, route, from, to), 0 <= at < route.cells.size
  decreases at
  claim are_linked(grid, marks, cell, route.cells[at]) == are_linked(grid, marks, cell, from)

  if at > 0 {
    along_trail(grid, marks, cell, route, from, to, at - 1)
    spec (a, b) = (route.cells[at - 1], route.cells[at])
    prove share_edge(grid, a, b) and share_edge(grid, b, a)
    if are_linked(grid, marks, cell, a) { extend_link(grid, marks, cell, a, b) }
    if are_linked(grid, marks, cell, b) { extend_link(grid, marks, cell, b, a) }
  }
}

proof fn share_links(grid: Grid, marks: [Int?], cell: Int, from: Int, to: Int) {
  require marks.size == grid.width * grid.height, are_linked(grid, marks, from, to)
  claim are_linked(grid, marks, cell, from) == are_linked(grid, marks, cell, to)

  prove every route: Route {
    if is_trail(grid, marks, route, from, to) {
      are_linked(grid, marks, cell, from) == are_linked(grid, marks, cell, to)
    }
  } by {
    along_trail(grid, marks, cell, route, from, to, route.cells.size - 1)
  }
}

proof fn same_network(grid: Grid, marks: [Int?], first: Int, network: [Int], cell: Int) {
  require is_network(grid, marks, first, network), network.has(cell)
  claim every other in 0..marks.size { are_linked(grid, marks, cell, other) == network.has(other) }

  link_to_itself(grid, marks, cell)
  share_links(grid, marks, cell, first, cell)

  // Any two cells of the network are linked.
  prove every other in network { are_linked(grid, marks, cell, other) } by {
    // The link goes by way of the first.
    share_links(grid, marks, cell, first, other)
  }
}

spec fn is_searched(grid: Grid, marks: [Int?], first: Int, network: [Int]) -> Bool {
  every at, cell in network {
    cell == first
      or (is_marked(marks, cell)
        and any earlier in 0..at { share_edge(grid, network[earlier], cell) })
  }
}

proof fn search_finds_network(grid: Grid, marks: [Int?], first: Int, network: [Int]) {
  require marks.size == grid.width * grid.height, is_marked(marks, first), network.has(first)
  require is_closed(grid, marks, network), is_searched(grid, marks, first, network)
  claim is_network(grid, marks, first, network)

  prove every at in 0..network.size { are_linked(grid, marks, first, network[at]) } by {
    found_is_linked(grid, marks, first, network, at)
  }
}

proof fn found_is_linked(grid: Grid, marks: [Int?], first: Int, network: [Int], at: Int) {
  require marks.size == grid.width * grid.height, is_marked(marks, first)
  require is_searched(grid, marks, first, network), 0 <= at < network.size
  decreases at
  claim are_linked(grid, marks, first, network[at])

  link_to_itself(grid, marks, first)
  prove every earlier in 0..at {
    if network[at] != first and share_edge(grid, network[earlier], network[at]) {
      are_linked(grid, marks, first, network[at])
    }
  } by {
    found_is_linked(grid, marks, first, network, earlier)
    extend_link(grid, marks, first, network[earlier], network[at])
  }
}

spec fn are_marks_of(flood: Flood, footpaths: [Footpath], marks: [Int?]) -> Bool {
  marks.size == flood.surface.size and every cell, mark in marks {
    (mark is not none) == is_paved(footpaths, cell)
      and if mark is some(known) {
        known > lowest_height and every level: Int {
          (level >= known) == river_reaches(flood.grid, flood.surface, flood.river, cell, level)
        }
      }
  }
}

proof fn peaks_are_reached_last(flood: Flood, footpaths: [Footpath], marks: [Int?], cell: Int) {
  require are_marks_of(flood, footpaths, marks), 0 <= cell < marks.size
  claim is_peak(flood.grid, marks, cell) == is_reached_last(flood, footpaths, cell)

  prove every other in 0..marks.size {
    are_linked(flood.grid, marks, cell, other) == are_joined(flood.grid, footpaths, cell, other)
      and if are_linked(flood.grid, marks, cell, other) { is_marked(marks, other) }
  }

  prove every other, mark in marks {
    if mark is some(known) {
      river_reaches(flood.grid, flood.surface, flood.river, other, known)
    }
  }
}

// Which cells are reached last depends only on the water, and on where the footpaths run.
pub proof fn only_courses_count(
  flood: Flood,
  same_flood: Flood,
  footpaths: [Footpath],
  others: [Footpath],
  cell: Int,
) {
  require flood.grid == same_flood.grid
  require flood.surface == same_flood.surface, flood.river == same_flood.river
  require every step: Int { is_paved(footpaths, step) == is_paved(others, step) }
  claim is_reached_last(flood, footpaths, cell) == is_reached_last(same_flood, others, cell)

  prove every other: Int {
    are_joined(flood.grid, footpaths, cell, other) == are_joined(flood.grid, others, cell, other)
  }
}

// Moving to ever higher marks in a network has to end at a peak.
proof fn climb_to_peak(grid: Grid, marks: [Int?], cell: Int, from: Int) {
  require marks.size == grid.width * grid.height
  require is_marked(marks, from), are_linked(grid, marks, from, cell)
  decreases Int.max_value() - (marks[from] else 0)
  claim any peak in 0..marks.size {
    is_peak(grid, marks, peak) and are_linked(grid, marks, peak, cell)
  }

  prove every other, mark in marks {
    if are_linked(grid, marks, from, other) and not search.at_most(mark, marks[from] else 0) {
      any peak in 0..marks.size {
        is_peak(grid, marks, peak) and are_linked(grid, marks, peak, cell)
      }
    }
  } by {
    link_to_itself(grid, marks, other)
    share_links(grid, marks, other, from, other)
    climb_to_peak(grid, marks, cell, other)
  }
}

proof fn walk_from_peak(flood: Flood, plain: Plain, marks: [Int?], refuges: [Int], cell: Int) {
  require are_marks_of(flood, plain.footpaths, marks), is_marked(marks, cell)
  require every peak in 0..marks.size {
    if is_peak(flood.grid, marks, peak) { refuges.has(peak) }
  }

  claim can_walk(flood, plain, refuges, cell, lowest_height)

  link_to_itself(flood.grid, marks, cell)
  climb_to_peak(flood.grid, marks, cell, cell)
  prove every step in 0..marks.size {
    if is_marked(marks, step) { is_dry_underfoot(flood, plain, step, lowest_height) }
  }

  // Nothing is wet at the lowest level, so the trail from a peak is a dry way.
  prove every peak in refuges {
    every route: Route {
      if is_trail(flood.grid, marks, route, peak, cell) {
        leads_to(flood.grid, route, refuges, cell)
          and can_walk(flood, plain, refuges, cell, lowest_height)
      }
    }
  }
}
