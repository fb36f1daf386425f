// The search for the easiest route to every cell, where a route is as hard as its worst cell. It
// spreads the river over the plain, and it finds how long each footpath can be walked.
import ./grid { Grid }

// A cell that has been reached, and whose neighbors haven't been tried from it yet.
data Visit { cost: Int, cell: Size }

fn is_cheaper(a: Visit, b: Visit) -> Bool { a.cost < b.cost }

// A route's cost is the highest cost of any cell on it, including both ends. A cell without a cost
// can't be entered. For each cell, returns the least cost of a route to it from one of `starts`, or
// none if there's no route.
pub fn least_costs(grid: Grid, costs: [Int?], starts: [Int]) -> List<Int?> {
  require costs.size == grid.cell_count()
  require every start in starts { 0 <= start < costs.size }

  var best: List<Int?> = List.filled(costs.size, none), waiting = Heap<Visit>()
  for start in starts {
    if costs[start] is some(cost) { offer(edit best, edit waiting, start, cost) }
  }

  // Taking the cheapest first means that no cell's cost is ever improved, so each is visited once.
  while waiting.pop(is_cheaper) is some(visit) {
    for neighbor in grid.neighbors(visit.cell) {
      if neighbor is some(next) and costs[next] is some(cost) {
        offer(edit best, edit waiting, next, max(visit.cost, cost))
      }
    }
  }

  best
}

// Records a route to a cell, unless one that's as cheap is known.
fn offer(edit best: List<Int?>, edit waiting: Heap<Visit>, cell: Size, cost: Int) {
  if best[cell] is some(known) and known <= cost { return }
  best[cell] = cost
  waiting.push(Visit { cost, cell }, is_cheaper)
}
