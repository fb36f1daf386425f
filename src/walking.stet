// How long each footpath still leads to a refuge.
import ./flood { Flood, river_reaches }
import ./grid { Route, leads_to, number_of }
import ./plain { Footpath, Plain, Refuge, lowest_height }
import ./search

// Whether this footpath crosses the cell, and is out of the water there.
pub spec fn keeps_feet_dry(flood: Flood, footpath: Footpath, cell: Int, level: Int) -> Bool {
  footpath.line.cells.has(cell)
    and (not river_reaches(flood.grid, flood.surface, flood.river, cell, level)
      or (footpath.deck is some(deck) and level <= deck))
}

// Whether this refuge stands on stilts in the cell, and its floor is out of the water.
pub spec fn has_dry_floor(flood: Flood, refuge: Refuge, cell: Int, level: Int) -> Bool {
  number_of(flood.grid, refuge.place) == cell
    and refuge.floor is some(floor)
    and (not river_reaches(flood.grid, flood.surface, flood.river, cell, level) or level <= floor)
}

// People climb a refuge's steps from the next cell, so the footpath under a dry floor may be wet.
pub spec fn is_dry_underfoot(flood: Flood, plain: Plain, cell: Int, level: Int) -> Bool {
  (any footpath in plain.footpaths { keeps_feet_dry(flood, footpath, cell, level) })
    or (is_paved(plain.footpaths, cell)
      and any refuge in plain.refuges { has_dry_floor(flood, refuge, cell, level) })
}

// Whether someone can walk between `cell` and a refuge without leaving a footpath or getting wet.
pub spec fn can_walk(flood: Flood, plain: Plain, refuges: [Int], cell: Int, level: Int) -> Bool {
  opaque
  any route: Route {
    leads_to(flood.grid, route, refuges, cell)
      and every step in route.cells { is_dry_underfoot(flood, plain, step, level) }
  }
}

// A cell's threshold is the lowest river level at which something happens to it, such as getting
// wet. It's none if the cell has no footpath to lose.
pub spec fn is_below(level: Int, threshold: Int?) -> Bool {
  threshold is some(known) and level < known
}

// For each cell, the lowest level at which all of its footpaths are wet, and any refuge's floor
// too. That's none if it has no footpath.
pub fn wet_underfoot_from(flood: Flood, plain: Plain) -> List<Int?> {
  claim result.size == flood.surface.size
  claim every cell, threshold in result {
    (threshold is not none) == is_paved(plain.footpaths, cell)
  }

  claim every threshold in result {
    if threshold is some(known) { known > lowest_height }
  }

  claim every cell, threshold in result {
    every level: Int {
      is_below(level, threshold) == is_dry_underfoot(flood, plain, cell, level)
    }
  }

  var thresholds = footpaths_wet_from(flood, plain.footpaths)
  spec on_footpaths = thresholds
  for at, refuge in plain.refuges {
    invariant every cell, threshold in thresholds {
      (threshold is none) == (on_footpaths[cell] is none) and every level: Int {
        is_below(level, threshold)
          == (is_below(level, on_footpaths[cell])
            or (threshold is not none
              and any done in plain.refuges[..at] { has_dry_floor(flood, done, cell, level) }))
      }
    }

    floor = refuge.floor else continue
    cell = flood.grid.cell_at(refuge.place)
    threshold = thresholds[cell] else panic("a refuge is on a footpath")
    thresholds[cell] = max(threshold, flood.covers_from(cell, floor))
  }

  thresholds
}

// For each cell, the lowest level at which all of its footpaths are wet, or none if it has none.
pub fn footpaths_wet_from(flood: Flood, footpaths: [Footpath]) -> List<Int?> {
  claim result.size == flood.surface.size
  claim every cell, threshold in result { (threshold is not none) == is_paved(footpaths, cell) }
  claim every threshold in result {
    if threshold is some(known) { known > lowest_height }
  }

  claim every cell, threshold in result {
    every level: Int {
      is_below(level, threshold)
        == any footpath in footpaths { keeps_feet_dry(flood, footpath, cell, level) }
    }
  }

  var thresholds: List<Int?> = List.filled(flood.surface.size, none)
  for footpath in footpaths { add_footpath(edit thresholds, flood, footpath) }

  thresholds
}

fn add_footpath(edit thresholds: List<Int?>, flood: Flood, footpath: Footpath) {
  require thresholds.size == flood.surface.size
  claim thresholds.size == old thresholds.size
  claim every cell, threshold in thresholds {
    every level: Int {
      is_below(level, threshold)
        == (is_below(level, (old thresholds)[cell]) or keeps_feet_dry(flood, footpath, cell, level))
    }
  }

  for at, cell in footpath.line.cells {
    invariant every other, threshold in thresholds {
      every level: Int {
        is_below(level, threshold)
          == (is_below(level, (old thresholds)[other])
            or (footpath.line.cells[..at].has(other)
              and keeps_feet_dry(flood, footpath, other, level)))
      }
    }

    wet_from = if footpath.deck is some(deck) {
      flood.covers_from(cell, deck)
    } else {
      flood.wet_from(cell)
    }

    thresholds[cell] = max(thresholds[cell] else wet_from, wet_from)
  }
}

// For each cell, the lowest level at which it has no dry way to a refuge. That's none if no
// footpath joins it to one.
pub fn cut_off_from(flood: Flood, plain: Plain, refuges: [Int]) -> List<Int?> {
  claim result.size == flood.surface.size
  claim every cell, threshold in result {
    every level: Int {
      is_below(level, threshold) == can_walk(flood, plain, refuges, cell, level)
    }
  }

  // A walk is as good as the cell on it that floods first, so a low level is a high cost.
  costs = negated(wet_underfoot_from(flood, plain))
  thresholds = negated(search.least_costs(flood.grid, costs, refuges))
  prove every cell, threshold in thresholds {
    every level: Int {
      is_below(level, threshold) == can_walk(flood, plain, refuges, cell, level)
    }
  } by {
    walks_are_routes(flood, plain, costs, refuges, cell, level)
  }

  thresholds
}

proof fn walks_are_routes(
  flood: Flood,
  plain: Plain,
  costs: [Int?],
  refuges: [Int],
  end: Int,
  level: Int,
) {
  require costs.size == flood.grid.width * flood.grid.height
  require every cell, cost in costs {
    search.at_most(cost, -level - 1) == is_dry_underfoot(flood, plain, cell, level)
  }

  claim can_walk(flood, plain, refuges, end, level)
    == search.is_reachable(flood.grid, costs, refuges, end, -level - 1)
}

fn negated(numbers: [Int?]) -> List<Int?> {
  claim result.size == numbers.size
  claim every at, number in numbers {
    if number is some(known) {
      result[at] is some(opposite) and opposite == -known
    } else {
      result[at] is none
    }
  }

  numbers.map(number => number.map(known => -known))
}

// If no refuge has a floor, a way is dry just when its footpaths are.
pub proof fn without_floors_only_footpaths_count(
  flood: Flood,
  plain: Plain,
  refuges: [Int],
  cell: Int,
  level: Int,
) {
  require every refuge in plain.refuges { refuge.floor is none }
  claim can_walk(flood, plain, refuges, cell, level) == any route: Route {
    leads_to(flood.grid, route, refuges, cell) and every step in route.cells {
      any footpath in plain.footpaths { keeps_feet_dry(flood, footpath, step, level) }
    }
  }
}

// Giving a refuge its first floor, or a higher one, never takes anyone's way from them.
pub proof fn stilts_cut_nobody_off(
  flood: Flood,
  plain: Plain,
  raised: Plain,
  refuges: [Int],
  cell: Int,
  level: Int,
) {
  require raised.footpaths == plain.footpaths
  require every refuge in plain.refuges {
    if refuge.floor is some(floor) {
      any other in raised.refuges {
        other.place == refuge.place and other.floor is some(higher) and higher >= floor
      }
    }
  }

  claim if can_walk(flood, plain, refuges, cell, level) {
    can_walk(flood, raised, refuges, cell, level)
  }
}

pub spec fn is_paved(footpaths: [Footpath], cell: Int) -> Bool {
  any footpath in footpaths { footpath.line.cells.has(cell) }
}
