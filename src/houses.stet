// What the rising river does to each house.
import ./flood { Flood, river_reaches }
import ./grid { Route, leads_to, number_of, share_edge }
import ./plain { Footpath, House, Plain, Refuge }
import ./refuges { are_the_refuges }
import ./walking { can_walk, is_below, is_dry_underfoot, is_paved }

// The lowest river levels at which these things happen to a house.
pub data Outlook {
  house: House,
  water_beneath: Int,
  path_lost: Int?,  // This is none if no footpath joins the house to a refuge.
  floor_wet: Int,
}

pub spec fn is_true_at(
  outlook: Outlook,
  plain: Plain,
  flood: Flood,
  refuges: [Int],
  level: Int,
) -> Bool {
  cell = number_of(flood.grid, outlook.house.place)
  is_reached = river_reaches(flood.grid, flood.surface, flood.river, cell, level)
  (level >= outlook.water_beneath) == is_reached
    and (level >= outlook.floor_wet) == (is_reached and level > outlook.house.floor)
    and is_below(level, outlook.path_lost) == can_walk(flood, plain, refuges, cell, level)
}

// One outlook for each house, in the survey's order.
fn outlooks(plain: Plain, flood: Flood, refuges: [Int]) -> List<Outlook> {
  claim result.map(outlook => outlook.house) == plain.houses
  claim every outlook in result {
    every level: Int { is_true_at(outlook, plain, flood, refuges, level) }
  }

  // No floor gets wet over dry ground.
  claim every outlook in result { outlook.floor_wet >= outlook.water_beneath }

  cut_offs = walking.cut_off_from(flood, plain, refuges)
  plain.houses.map(house => {
    cell = flood.grid.cell_at(house.place)
    Outlook {
      house,
      water_beneath: flood.wet_from(cell),
      path_lost: cut_offs[cell],
      floor_wet: flood.covers_from(cell, house.floor),
    }
  })
}

// All that's worked out from a survey, before any river level is chosen.
pub data Forecast { plain: Plain, flood: Flood, refuges: List<Int>, outlooks: List<Outlook> }

// Whether the cell has a footpath or a refuge's floor that's out of the water.
pub spec fn is_dry(forecast: Forecast, cell: Int, level: Int) -> Bool {
  is_dry_underfoot(forecast.flood, forecast.plain, cell, level)
}

pub fn Forecast.of(take plain: Plain) -> Forecast {
  claim result.plain == old plain
  claim result.flood.grid == result.plain.grid
  claim result.flood.surface == result.plain.surface()
  claim result.flood.river == result.plain.river_cells()
  claim are_the_refuges(result.plain, result.flood, result.refuges)
  claim result.outlooks.map(outlook => outlook.house) == result.plain.houses
  claim every outlook in result.outlooks {
    every level: Int {
      is_true_at(outlook, result.plain, result.flood, result.refuges, level)
    }
  }

  // If the survey names no refuge, no house on a footpath is listed as having no path.
  claim every outlook in result.outlooks {
    if result.plain.refuges.is_empty()
        and is_paved(result.plain.footpaths, number_of(result.plain.grid, outlook.house.place)) {
      outlook.path_lost is not none
    }
  }

  flood = Flood.of(plain)
  chosen = refuges.choose(plain, flood)
  found = outlooks(plain, flood, chosen)
  Forecast { plain, flood, refuges: chosen, outlooks: found }
}

pub fn Outlook.has_path(self, level: Int) -> Bool {
  claim result == is_below(level, @path_lost)

  @path_lost is some(lost) and level < lost
}

pub fn Outlook.is_floor_wet(self, level: Int) -> Bool { level >= @floor_wet }

// A floor is called wet exactly when the river has reached the house and is above the floor.
pub proof fn wet_floors_are_under_water(forecast: Forecast, outlook: Outlook, level: Int) {
  spec flood = forecast.flood
  spec cell = number_of(flood.grid, outlook.house.place)

  require is_true_at(outlook, forecast.plain, flood, forecast.refuges, level)

  claim outlook.is_floor_wet(level)
    == (level > outlook.house.floor
      and river_reaches(flood.grid, flood.surface, flood.river, cell, level))
}

// No family is told that its floor is dry while the river stands above it in the next cell.
pub proof fn no_floor_is_dry_beside_higher_water(
  plain: Plain,
  outlook: Outlook,
  next: Int,
  level: Int,
) {
  require plain.is_drawn(), plain.is_well_placed(), plain.floors_clear_banks()
  require share_edge(plain.grid, next, number_of(plain.grid, outlook.house.place))
  require level > outlook.house.floor
  claim if Forecast.of(plain) returns forecast
      and forecast.outlooks.has(outlook)
      and river_reaches(plain.grid, forecast.flood.surface, forecast.flood.river, next, level) {
    outlook.is_floor_wet(level)
  }

  if Forecast.of(plain) returns forecast and forecast.outlooks.has(outlook) {
    spec (grid, surface, river) = (plain.grid, forecast.flood.surface, forecast.flood.river)
    spec cell = number_of(grid, outlook.house.place)
    prove plain.houses.has(outlook.house)
    prove 0 <= cell < surface.size and surface[cell] <= outlook.house.floor
    prove every route: Route {
      if leads_to(grid, route, river, next)
          and every step in route.cells { surface[step] < level } {
        river_reaches(grid, surface, river, cell, level)
      }
    } by {
      prove leads_to(grid, Route { cells: route.cells + [cell] }, river, cell)
    }
  }
}

// A house in a refuge's own cell is never told that it's cut off while that refuge's floor is dry.
pub proof fn a_dry_refuge_shelters_its_own_cell(
  plain: Plain,
  refuge: Refuge,
  outlook: Outlook,
  level: Int,
) {
  require plain.is_well_placed(), plain.refuges.has(refuge), outlook.house.place == refuge.place
  claim if Forecast.of(plain) returns forecast
      and forecast.outlooks.has(outlook)
      and refuge.floor is some(floor)
      and (level <= floor or level < outlook.water_beneath) {
    outlook.has_path(level)
  }

  if Forecast.of(plain) returns forecast and forecast.outlooks.has(outlook) {
    spec cell = number_of(plain.grid, refuge.place)
    prove is_true_at(outlook, plain, forecast.flood, forecast.refuges, level)
    prove leads_to(plain.grid, Route { cells: [cell] }, forecast.refuges, cell)
  }
}

// Raising, lowering, adding or removing a deck never moves a refuge.
pub proof fn decks_move_no_refuge(plain: Plain, footpaths: List<Footpath>, cell: Int) {
  require footpaths.size == plain.footpaths.size
  require every at, footpath in footpaths { footpath.line == plain.footpaths[at].line }
  claim if Forecast.of(plain) returns before
      and Forecast.of(Plain { ..plain, footpaths }) returns after {
    before.refuges.has(cell) == after.refuges.has(cell)
  }

  if Forecast.of(plain) returns before and Forecast.of(Plain { ..plain, footpaths }) returns after {
    refuges.only_courses_count(before.flood, after.flood, plain.footpaths, footpaths, cell)
  }
}
