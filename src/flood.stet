// Where the river's water is at each level.
import ./grid { Grid, Route, leads_to, share_edge }
import ./plain { Height, Plain, Refuge }
import ./search

pub type Flood {
  pub readonly grid: Grid,
  pub readonly surface: List<Height>,
  pub readonly river: List<Int>,
  // For each cell, the highest point on the water's easiest way there. It's dry up to that level.
  sills: List<Height>,
}
  claim @sills.size == @surface.size == @grid.width * @grid.height
  claim every cell, sill in @sills {
    every level: Int {
      (sill < level) == river_reaches(@grid, @surface, @river, cell, level)
    }
  }

// Whether water can get from the river to `end` over cells that are all lower than the river.
pub spec fn river_reaches(
  grid: Grid,
  surface: [Height],
  river: [Int],
  end: Int,
  level: Int,
) -> Bool {
  opaque
  surface.size == grid.width * grid.height and any route: Route {
    leads_to(grid, route, river, end) and every cell in route.cells { surface[cell] < level }
  }
}

pub fn Flood.of(plain: Plain) -> Flood {
  claim result.grid == plain.grid
  claim result.surface == plain.surface() and result.river == plain.river_cells()

  surface = plain.surface()
  river = plain.river_cells()
  costs: List<Int?> = surface.map(height => some(Int(height)))
  found = search.least_costs(plain.grid, costs, river)
  var sills = List<Height>()
  for at, cost in found {
    invariant sills.size == at
      and every cell, sill in sills { found[cell] is some(least) and least == sill }

    sills.push(cost else panic("a plain has a river, and every cell has a way to it"))
  }

  prove every cell, sill in sills {
    every level: Int {
      (sill < level) == river_reaches(plain.grid, surface, river, cell, level)
    }
  } by {
    heights_are_costs(plain.grid, surface, costs, river, cell, level)
  }

  Flood { grid: plain.grid, surface, river, sills }
}

proof fn heights_are_costs(
  grid: Grid,
  surface: [Height],
  costs: [Int?],
  river: [Int],
  end: Int,
  level: Int,
) {
  require costs.size == surface.size
  require every cell, height in surface { costs[cell] is some(cost) and cost == height }
  claim river_reaches(grid, surface, river, end, level)
    == search.is_reachable(grid, costs, river, end, level - 1)
}

// The lowest river level at which water reaches the cell.
pub fn Flood.wet_from(self, cell: Size) -> Int {
  require cell < @surface.size
  claim every level: Int {
    (level >= result) == river_reaches(@grid, @surface, @river, cell, level)
  }

  @sills[cell] + 1
}

// The lowest river level at which water covers something that's raised to `height` over the cell.
pub fn Flood.covers_from(self, cell: Size, height: Height) -> Int {
  require cell < @surface.size
  claim every level: Int {
    (level >= result) == (level > height and river_reaches(@grid, @surface, @river, cell, level))
  }

  max(@wet_from(cell), height + 1)
}

// The depth of the water in centimeters, which is 0 where it's dry.
pub fn Flood.depth(self, cell: Size, level: Height) -> Int {
  require cell < @surface.size
  claim (result > 0) == river_reaches(@grid, @surface, @river, cell, level)
  claim result == 0 or result == level - @surface[cell]

  if level >= @wet_from(cell) { level - @surface[cell] } else { 0 }
}

pub proof fn raising_the_river_dries_nothing(flood: Flood, cell: Size, low: Height, high: Height) {
  require cell < flood.surface.size, low <= high
  claim flood.depth(cell, low) <= flood.depth(cell, high)
}

// Whatever the refuges and their floors are, each cell gets wet at the same level.
pub proof fn stilts_hold_back_no_water(plain: Plain, refuges: List<Refuge>, cell: Size) {
  require cell < plain.ground.size
  claim if Flood.of(plain) returns before and Flood.of(Plain { ..plain, refuges }) returns after {
    before.wet_from(cell) == after.wet_from(cell)
  }
}

// The bank only has to close off the hollow's edges, so its cells may touch just at their corners.
pub proof fn a_hollow_stays_dry(flood: Flood, hollow: [Int], cell: Size, level: Height) {
  require cell < flood.surface.size, hollow.has(cell)
  require every source in flood.river { not hollow.has(source) }
  require every inside in hollow {
    every rim, height in flood.surface {
      if share_edge(flood.grid, rim, inside) and not hollow.has(rim) { height >= level }
    }
  }

  claim flood.depth(cell, level) == 0

  // Water that starts outside the hollow never takes a step into it.
  prove every route: Route {
    if leads_to(flood.grid, route, flood.river, cell)
        and every step in route.cells { flood.surface[step] < level } {
      every at in 0..route.cells.size { not hollow.has(route.cells[at]) }
    }
  }
}
