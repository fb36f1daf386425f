// The search for the easiest route to every cell, where a route is as hard as its worst cell. It
// spreads the river over the plain, and it finds how long each footpath can be walked.
import ./grid { Grid, Route, leads_to, share_edge }

part proofs/search

// A cell that has been reached, and whose neighbors haven't been tried from it yet.
data Visit { cost: Int, cell: Size }

fn is_cheaper(a: Visit, b: Visit) -> Bool { a.cost < b.cost }

pub spec fn at_most(cost: Int?, limit: Int) -> Bool { cost is some(known) and known <= limit }

// Whether some route leads from one of `starts` to `end` over cells that cost `limit` or less.
pub spec fn is_reachable(grid: Grid, costs: [Int?], starts: [Int], end: Int, limit: Int) -> Bool {
  opaque
  costs.size == grid.width * grid.height and any route: Route {
    leads_to(grid, route, starts, end) and every cell in route.cells { at_most(costs[cell], limit) }
  }
}

// A route's cost is the highest cost of any cell on it, including both ends. A cell without a cost
// can't be entered. For each cell, returns the least cost of a route to it from one of `starts`, or
// none if there's no route.
pub fn least_costs(grid: Grid, costs: [Int?], starts: [Int]) -> List<Int?> {
  require costs.size == grid.cell_count()
  require every start in starts { 0 <= start < costs.size }
  claim result.size == costs.size
  claim every cell in 0..costs.size {
    every limit: Int {
      at_most(result[cell], limit) == is_reachable(grid, costs, starts, cell, limit)
    }
  }

  var best: List<Int?> = List.filled(costs.size, none), waiting = Heap<Visit>()
  for start in starts {
    // Nothing has been visited yet, so each cell that has a cost is still waiting.
    invariant every cell in 0..costs.size { is_waiting(best, waiting.items(), cell) }

    if costs[start] is some(cost) {
      proof begin_route(grid, costs, starts, start, cost)
      offer(edit best, edit waiting, start, cost)
    }
  }

  // Taking the cheapest first means that no cell's cost is ever improved, so each is visited once.
  loop {
    invariant are_real(grid, costs, starts, best, waiting.items())
    invariant every cell in 0..costs.size {
      is_waiting(best, waiting.items(), cell) or is_settled(grid, costs, best, cell)
    }

    spec before = waiting.items()
    visit = waiting.pop(is_cheaper) else break
    proof after_pop(before, waiting.items(), visit)
    offer_neighbors(grid, costs, proof_only(starts), visit, edit best, edit waiting)
  }

  proof settled_is_least(grid, costs, starts, best)
  best
}

fn offer_neighbors(
  grid: Grid,
  costs: [Int?],
  starts: ProofOnly<[Int]>,
  visit: Visit,
  edit best: List<Int?>,
  edit waiting: Heap<Visit>,
) {
  proved require best.size == costs.size == grid.width * grid.height
  proved require visit.cell < costs.size
  proved require is_reachable(grid, costs, starts, visit.cell, visit.cost)
  proved require are_real(grid, costs, starts, best, waiting.items())
  claim only_improves(old best, old waiting.items(), best, waiting.items())
  claim are_real(grid, costs, starts, best, waiting.items())
  claim has_spread(grid, costs, best, visit.cell, visit.cost)

  neighbors = grid.neighbors(visit.cell)
  for at, neighbor in neighbors {
    invariant only_improves(old best, old waiting.items(), best, waiting.items())
    invariant every done in neighbors[..at] {
      if done is some(next) and costs[next] is some(cost) {
        at_most(best[next], max(visit.cost, cost))
      }
    }

    if neighbor is some(next) and costs[next] is some(cost) {
      proof extend_route(grid, costs, starts, visit.cell, visit.cost, next, max(visit.cost, cost))
      offer(edit best, edit waiting, next, max(visit.cost, cost))
    }
  }
}

// Records a route to a cell, unless one that's as cheap is known.
fn offer(edit best: List<Int?>, edit waiting: Heap<Visit>, cell: Size, cost: Int) {
  require cell < best.size
  claim only_improves(old best, old waiting.items(), best, waiting.items())
  claim at_most(best[cell], cost)
  claim best == old best or best == (old best).with_item_at(cell, cost)
  claim every visit in waiting.items() {
    (old waiting.items()).has(visit) or visit == Visit { cost, cell }
  }

  if best[cell] is some(known) and known <= cost { return }
  best[cell] = cost
  waiting.push(Visit { cost, cell }, is_cheaper)
}
