// Why the search finds the least costs. Every cost that it records belongs to a real route, so none
// is too low. When nothing is waiting, no neighbor can improve on any cell, so none is too high.
part of search

// Every cost that's recorded or waiting belongs to a route.
spec fn are_real(grid: Grid, costs: [Int?], starts: [Int], best: [Int?], waiting: [Visit]) -> Bool {
  (every cell in 0..best.size {
    if best[cell] is some(cost) { is_reachable(grid, costs, starts, cell, cost) }
  })
    and every visit in waiting {
      visit.cell < best.size and is_reachable(grid, costs, starts, visit.cell, visit.cost)
    }
}

spec fn are_started(costs: [Int?], starts: [Int], best: [Int?]) -> Bool {
  every start in starts {
    0 <= start < costs.size
      and start < best.size
      and if costs[start] is some(cost) { at_most(best[start], cost) }
  }
}

// If the cell has been reached, a visit with its best cost is still to come.
spec fn is_waiting(best: [Int?], waiting: [Visit], cell: Int) -> Bool {
  if 0 <= cell < best.size and best[cell] is some(cost) {
    any visit in waiting { visit.cell == cell and visit.cost == cost }
  }
}

// No neighbor would gain from a route that reaches `cell` at this cost.
spec fn has_spread(grid: Grid, costs: [Int?], best: [Int?], cell: Int, cost: Int) -> Bool {
  best.size == costs.size and every next in 0..costs.size {
    if share_edge(grid, cell, next) and costs[next] is some(own) {
      at_most(best[next], max(cost, own))
    }
  }
}

spec fn is_settled(grid: Grid, costs: [Int?], best: [Int?], cell: Int) -> Bool {
  if 0 <= cell < best.size and best[cell] is some(cost) {
    has_spread(grid, costs, best, cell, cost)
  }
}

// No cost rises, no visit is dropped, and a cell whose cost has changed is waiting.
spec fn only_improves(was: [Int?], waited: [Visit], best: [Int?], waiting: [Visit]) -> Bool {
  best.size == was.size
    and (every visit in waited { waiting.has(visit) })
    and every cell in 0..best.size {
      (if was[cell] is some(cost) { at_most(best[cell], cost) })
        and (best[cell] == was[cell] or is_waiting(best, waiting, cell))
    }
}

proof fn after_pop(before: [Visit], after: [Visit], popped: Visit) {
  require is_permutation(after + [popped], before)
  claim before.has(popped)
  claim every visit in before { visit == popped or after.has(visit) }
}

proof fn begin_route(grid: Grid, costs: [Int?], starts: [Int], start: Int, limit: Int) {
  require costs.size == grid.width * grid.height
  require 0 <= start < costs.size, starts.has(start), at_most(costs[start], limit)
  claim is_reachable(grid, costs, starts, start, limit)

  prove leads_to(grid, Route { cells: [start] }, starts, start)
}

proof fn extend_route(
  grid: Grid,
  costs: [Int?],
  starts: [Int],
  end: Int,
  cost: Int,
  next: Int,
  limit: Int,
) {
  require is_reachable(grid, costs, starts, end, cost), cost <= limit
  require 0 <= next < costs.size, share_edge(grid, end, next), at_most(costs[next], limit)
  claim is_reachable(grid, costs, starts, next, limit)

  prove every route: Route {
    if leads_to(grid, route, starts, end)
        and every cell in route.cells { at_most(costs[cell], cost) } {
      is_reachable(grid, costs, starts, next, limit)
    }
  } by {
    spec longer = Route { cells: route.cells + [next] }
    prove leads_to(grid, longer, starts, next)
  }
}

proof fn follow_route(
  grid: Grid,
  costs: [Int?],
  starts: [Int],
  best: [Int?],
  route: Route,
  end: Int,
  limit: Int,
  at: Int,
) {
  require best.size == costs.size == grid.width * grid.height
  require are_started(costs, starts, best)
  require every cell in 0..costs.size { is_settled(grid, costs, best, cell) }
  require leads_to(grid, route, starts, end)
  require every cell in route.cells { at_most(costs[cell], limit) }
  require 0 <= at < route.cells.size
  decreases at
  claim at_most(best[route.cells[at]], limit)

  if at > 0 {
    follow_route(grid, costs, starts, best, route, end, limit, at - 1)
  }
}

proof fn settled_is_least(grid: Grid, costs: [Int?], starts: [Int], best: [Int?]) {
  require best.size == costs.size == grid.width * grid.height
  require are_real(grid, costs, starts, best, [])
  require are_started(costs, starts, best)
  require every cell in 0..costs.size { is_settled(grid, costs, best, cell) }
  claim every cell in 0..costs.size {
    every limit: Int {
      at_most(best[cell], limit) == is_reachable(grid, costs, starts, cell, limit)
    }
  }

  prove every end in 0..costs.size {
    every limit: Int {
      at_most(best[end], limit) == is_reachable(grid, costs, starts, end, limit)
    }
  } by {
    prove every route: Route {
      if leads_to(grid, route, starts, end)
          and every cell in route.cells { at_most(costs[cell], limit) } {
        at_most(best[end], limit)
      }
    } by {
      follow_route(grid, costs, starts, best, route, end, limit, route.cells.size - 1)
    }
  }
}
