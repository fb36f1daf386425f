// What happens at each mark on the gauge.
import ./cuts { Cut }
import ./flood { Flood, river_reaches }
import ./grid { number_of }
import ./houses { Forecast, Outlook, is_dry }
import ./refuges
import ./surges { Surge }
import ./walking { is_below }

// A house is given by its position in the survey, and cells are in reading order.
pub type Event =
  | sudden_flood(Surge)
  | refuge_lost(cells: List<Int>)
  | water_beneath(house: Int)
  | path_lost(house: Int, Cut)
  | floor_wet(house: Int)

pub data Totals { wet_cells: Int, cut_off_houses: Int, wet_floors: Int }

pub spec fn wet_count(flood: Flood, level: Int) -> Int {
  range_list(0, flood.surface.size)
    .count(cell => river_reaches(flood.grid, flood.surface, flood.river, cell, level))
}

pub spec fn are_true(totals: Totals, forecast: Forecast, level: Int) -> Bool {
  outlooks = forecast.outlooks
  totals.wet_cells == wet_count(forecast.flood, level)
    and totals.cut_off_houses == outlooks.count(outlook => not is_below(level, outlook.path_lost))
    and totals.wet_floors == outlooks.count(outlook => level >= outlook.floor_wet)
}

pub data Mark { level: Int, totals: Totals, events: List<Event> }

data Entry { level: Int, event: Event }

// The three levels that the list of houses gives for each one.
pub type Column = water | path | floor

pub spec fn listed(outlook: Outlook, column: Column) -> Int? {
  match column {
    :water => outlook.water_beneath
    :path => outlook.path_lost
    :floor => outlook.floor_wet
  }
}

pub spec fn tells_of(event: Event, house: Int, column: Column) -> Bool {
  match event {
    :water_beneath(own) => own == house and column == :water
    :path_lost(own, _) => own == house and column == :path
    :floor_wet(own) => own == house and column == :floor
    :sudden_flood(_) | :refuge_lost(_) => false
  }
}

// Whether a path that the event says is lost has a cut that's true of that house at this level.
pub spec fn has_true_cut(event: Event, forecast: Forecast, level: Int) -> Bool {
  if event is :path_lost(house, cut) {
    0 <= house < forecast.outlooks.size
      and cuts.is_true_cut(
        forecast,
        number_of(forecast.flood.grid, forecast.outlooks[house].house.place),
        cut,
        level,
      )
  }
}

// Whether each cell that the event says is a lost refuge is one, and goes under at this very level.
pub spec fn has_true_losses(event: Event, forecast: Forecast, level: Int) -> Bool {
  if event is :refuge_lost(cells) {
    every cell in cells {
      forecast.refuges.has(cell)
        and is_dry(forecast, cell, level - 1)
        and not is_dry(forecast, cell, level)
    }
  }
}

// A mark for each level that has an event, lowest first.
pub fn find(forecast: Forecast) -> List<Mark> {
  claim every at in 1..result.size { result[at - 1].level < result[at].level }
  claim every mark in result {
    mark.events.size > 0 and are_true(mark.totals, forecast, mark.level)
  }

  claim every mark in result {
    every event in mark.events { has_true_cut(event, forecast, mark.level) }
  }

  claim every mark in result {
    every event in mark.events { has_true_losses(event, forecast, mark.level) }
  }

  // Each level that's listed for a house has a mark. That tells of it once, and no other does.
  claim every outlook in forecast.outlooks {
    every column: Column {
      if listed(outlook, column) is some(level) {
        any mark in result { mark.level == level }
      }
    }
  }

  claim every house, outlook in forecast.outlooks {
    every column: Column {
      every mark in result {
        mark.events.count(event => tells_of(event, house, column))
          == if listed(outlook, column) == mark.level { 1 } else { 0 }
      }
    }
  }

  entries = all_entries(forecast)
  prove every house, outlook in forecast.outlooks {
    every column: Column {
      if listed(outlook, column) is some(level) {
        times_told(entries, level, house, column) == 1
          and any entry in entries { entry.level == level }
      }
    }
  }

  tally = Tally.of(forecast)
  by_level(entries)
    .map(group => Mark { level: group.level, totals: tally.at(group.level), events: group.events })
}

data Group { level: Int, events: List<Event> }

spec fn times_told(entries: [Entry], level: Int, house: Int, column: Column) -> Int {
  entries.count(entry => entry.level == level and tells_of(entry.event, house, column))
}

// Lowest first. The events of a level keep their order.
fn by_level(entries: [Entry]) -> List<Group> {
  claim every at in 1..result.size { result[at - 1].level < result[at].level }
  claim every group in result { group.events.size > 0 }
  claim every group in result {
    every event in group.events {
      any entry in entries { entry.level == group.level and identical(entry.event, event) }
    }
  }

  claim every entry in entries {
    any group in result { group.level == entry.level }
  }

  claim every group in result {
    every house: Int {
      every column: Column {
        group.events.count(event => tells_of(event, house, column))
          == times_told(entries, group.level, house, column)
      }
    }
  }

  entries
    .group_by(entry => entry.level)
    .map((level, group) => Group { level, events: group.map(entry => copy entry.event) })
    .sorted_by(group => group.level)
}

spec fn tell_each_once(entries: [Entry], outlooks: [Outlook]) -> Bool {
  every house, outlook in outlooks {
    every column: Column {
      every level: Int {
        times_told(entries, level, house, column)
          == if listed(outlook, column) == level { 1 } else { 0 }
      }
    }
  }
}

// These are in the order that a mark gives them.
fn all_entries(forecast: Forecast) -> List<Entry> {
  claim tell_each_once(result, forecast.outlooks)
  claim every entry in result { has_true_cut(entry.event, forecast, entry.level) }
  claim every entry in result { has_true_losses(entry.event, forecast, entry.level) }

  surge_entries(forecast)
    + refuge_entries(forecast)
    + house_entries(forecast.outlooks, cuts.find(forecast))
}

fn surge_entries(forecast: Forecast) -> List<Entry> {
  claim every entry in result { entry.event is :sudden_flood(_) }

  surges.find(forecast.flood)
    .map(surge => Entry { level: surge.level, event: :sudden_flood(surge) })
}

fn refuge_entries(forecast: Forecast) -> List<Entry> {
  claim every entry in result { entry.event is :refuge_lost(_) }
  claim every entry in result { has_true_losses(entry.event, forecast, entry.level) }

  refuges.fates(forecast)
    .group_by(fate => fate.lost_from)
    .map((level, lost) => Entry { level, event: :refuge_lost(lost.map(fate => fate.cell)) })
}

spec fn have_own_cuts(entries: [Entry], places: [Cut]) -> Bool {
  every entry in entries {
    if entry.event is :path_lost(house, cut) {
      0 <= house < places.size and identical(cut, places[house])
    }
  }
}

fn house_entries(outlooks: [Outlook], places: [Cut]) -> List<Entry> {
  claim tell_each_once(result, outlooks)
  claim have_own_cuts(result, places)

  var water = List<Entry>(), paths = List<Entry>(), floors = List<Entry>()
  for house, outlook in outlooks {
    invariant every other, known in outlooks {
      every column: Column {
        every level: Int {
          times_told(water, level, other, column)
              + times_told(paths, level, other, column)
              + times_told(floors, level, other, column)
            == if other < house and listed(known, column) == level { 1 } else { 0 }
        }
      }
    }

    water.push(Entry { level: outlook.water_beneath, event: :water_beneath(house) })
    if outlook.path_lost is some(level) {
      paths.push(Entry { level, event: :path_lost(house, places[house]) })
    }

    floors.push(Entry { level: outlook.floor_wet, event: :floor_wet(house) })
  }

  water + paths + floors
}

// The levels at which each total rises by one. They're sorted, so that no mark has to count the
// map.
type Tally { cells: List<Int>, paths: List<Int>, floors: List<Int> }
  claim @cells.is_sorted() and @paths.is_sorted() and @floors.is_sorted()

spec fn up_to(levels: [Int], level: Int) -> Int { levels.count(other => other <= level) }

fn Tally.of(forecast: Forecast) -> Tally {
  Tally {
    cells: cell_levels(forecast.flood),
    paths: path_levels(forecast.outlooks),
    floors: floor_levels(forecast.outlooks),
  }
}

fn cell_levels(flood: Flood) -> List<Int> {
  claim result.is_sorted() and every level: Int { up_to(result, level) == wet_count(flood, level) }

  rising(List.filled_by(flood.surface.size, cell => flood.wet_from(cell)))
}

// A house with no path is cut off at every level.
fn path_levels(outlooks: [Outlook]) -> List<Int> {
  claim result.is_sorted() and every level: Int {
    if level >= Int.min_value() {
      up_to(result, level) == outlooks.count(outlook => not is_below(level, outlook.path_lost))
    }
  }

  rising(outlooks.map(outlook => outlook.path_lost else Int.min_value()))
}

fn floor_levels(outlooks: [Outlook]) -> List<Int> {
  claim result.is_sorted() and every level: Int {
    up_to(result, level) == outlooks.count(outlook => level >= outlook.floor_wet)
  }

  rising(outlooks.map(outlook => outlook.floor_wet))
}

fn rising(take levels: List<Int>) -> List<Int> {
  claim result.is_sorted() and every level: Int { up_to(result, level) == up_to(old levels, level) }

  levels.sort_by_int(level => level)
  levels
}

fn Tally.at(self, level: Int) -> Totals {
  claim result.wet_cells == up_to(@cells, level)
  claim result.cut_off_houses == up_to(@paths, level) and result.wet_floors == up_to(@floors, level)

  Totals {
    wet_cells: count_up_to(@cells, level),
    cut_off_houses: count_up_to(@paths, level),
    wet_floors: count_up_to(@floors, level),
  }
}

fn count_up_to(levels: [Int], level: Int) -> Int {
  proved require levels.is_sorted()
  claim result == up_to(levels, level)

  levels.partition_point(other => other <= level)
}
