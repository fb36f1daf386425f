// How long each footpath still leads to a refuge.
import graph
import ./flood { Flood, river_reaches }
import ./grid { Grid, Route, leads_to }
import ./plain { Footpath, Plain }
import ./search

// Whether this footpath crosses the cell, and is out of the water there.
spec fn keeps_feet_dry(flood: Flood, footpath: Footpath, cell: Int, level: Int) -> Bool {
  footpath.line.cells.has(cell)
    and (not river_reaches(flood.grid, flood.surface, flood.river, cell, level)
      or (footpath.deck is some(deck) and level <= deck))
}

// Whether someone can walk between `cell` and a refuge without leaving a footpath or getting wet.
pub spec fn can_walk(
  flood: Flood,
  footpaths: [Footpath],
  refuges: [Int],
  cell: Int,
  level: Int,
) -> Bool {
  opaque
  any route: Route {
    leads_to(flood.grid, route, refuges, cell) and every step in route.cells {
      any footpath in footpaths { keeps_feet_dry(flood, footpath, step, level) }
    }
  }
}

pub spec fn is_below(level: Int, mark: Int?) -> Bool { mark is some(known) and level < known }

// For each cell, the lowest level at which all of its footpaths are wet, or none if it has none.
fn wet_underfoot_from(flood: Flood, footpaths: [Footpath]) -> List<Int?> {
  claim result.size == flood.surface.size
  claim every cell, mark in result {
    every level: Int {
      is_below(level, mark)
        == any footpath in footpaths { keeps_feet_dry(flood, footpath, cell, level) }
    }
  }

  var marks: List<Int?> = List.filled(flood.surface.size, none)
  for footpath in footpaths { add_footpath(edit marks, flood, footpath) }

  marks
}

fn add_footpath(edit marks: List<Int?>, flood: Flood, footpath: Footpath) {
  require marks.size == flood.surface.size
  claim marks.size == old marks.size
  claim every cell, mark in marks {
    every level: Int {
      is_below(level, mark)
        == (is_below(level, (old marks)[cell]) or keeps_feet_dry(flood, footpath, cell, level))
    }
  }

  for at, cell in footpath.line.cells {
    invariant every other, mark in marks {
      every level: Int {
        is_below(level, mark)
          == (is_below(level, (old marks)[other])
            or (footpath.line.cells[..at].has(other)
              and keeps_feet_dry(flood, footpath, other, level)))
      }
    }

    wet_from = if footpath.deck is some(deck) {
      flood.covers_from(cell, deck)
    } else {
      flood.wet_from(cell)
    }

    marks[cell] = max(marks[cell] else wet_from, wet_from)
  }
}

// For each cell, the lowest level at which it has no dry way to a refuge. That's none if no
// footpath joins it to one.
pub fn cut_off_from(flood: Flood, footpaths: [Footpath], refuges: [Int]) -> List<Int?> {
  claim result.size == flood.surface.size
  claim every cell, mark in result {
    every level: Int {
      is_below(level, mark) == can_walk(flood, footpaths, refuges, cell, level)
    }
  }

  // A walk is as good as the cell on it that floods first, so a low level is a high cost.
  costs = negated(wet_underfoot_from(flood, footpaths))
  marks = negated(search.least_costs(flood.grid, costs, refuges))
  prove every cell, mark in marks {
    every level: Int {
      is_below(level, mark) == can_walk(flood, footpaths, refuges, cell, level)
    }
  } by {
    walks_are_routes(flood, footpaths, costs, refuges, cell, level)
  }

  marks
}

proof fn walks_are_routes(
  flood: Flood,
  footpaths: [Footpath],
  costs: [Int?],
  refuges: [Int],
  end: Int,
  level: Int,
) {
  require costs.size == flood.grid.width * flood.grid.height
  require every cell, cost in costs {
    search.at_most(cost, -level - 1)
      == any footpath in footpaths { keeps_feet_dry(flood, footpath, cell, level) }
  }

  claim can_walk(flood, footpaths, refuges, end, level)
    == search.is_reachable(flood.grid, costs, refuges, end, -level - 1)
}

fn negated(numbers: [Int?]) -> List<Int?> {
  claim result.size == numbers.size
  claim every at, number in numbers {
    if number is some(known) {
      result[at] is some(opposite) and opposite == -known
    } else {
      result[at] is none
    }
  }

  numbers.map(number => number.map(known => -known))
}

// The refuges that the survey names. If there are none, each network of footpaths leads to its own
// cells that stay dry longest.
pub fn refuge_cells(plain: Plain, flood: Flood) -> List<Int> {
  if not plain.refuges.is_empty() { return plain.refuges.map(place => plain.grid.cell_at(place)) }

  marks = wet_underfoot_from(flood, plain.footpaths)
  var refuges = List<Int>()
  for network in networks(plain.grid, marks) {
    last = network.filter_map(cell => marks[cell]).max()
    refuges.append(network.filter(cell => marks[cell] == last))
  }

  refuges
}

// Groups the cells that have a mark, so that those that share an edge are together.
fn networks(grid: Grid, marks: [Int?]) -> List<List<Int>> {
  var groups = List<List<Int>>(), is_grouped = List.filled(marks.size, false)
  for first, mark in marks {
    if mark is none or is_grouped[first] { continue }
    group = graph
      .reachable([first], cell => {
        grid.neighbors(cell).filter_map(next => next).filter(next => marks[next] is not none)
      })
      .keys()

    for cell in group { is_grouped[cell] = true }
    groups.push(group)
  }

  groups
}
