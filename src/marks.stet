// What happens at each mark on the gauge.
import ./cuts { Cut }
import ./houses { Forecast, Outlook }
import ./surges { Surge }
import ./walking

// A house is given by its position in the survey, and cells are in reading order.
pub type Event =
  | sudden_flood(Surge)
  | refuge_lost(cells: List<Int>)
  | water_beneath(house: Int)
  | path_lost(house: Int, Cut)
  | floor_wet(house: Int)

pub data Totals { wet_cells: Int, cut_off_houses: Int, wet_floors: Int }

pub data Mark { level: Int, totals: Totals, events: List<Event> }

data Entry { level: Int, event: Event }

// A mark for each level that has an event, lowest first.
pub fn find(forecast: Forecast) -> List<Mark> {
  entries = surge_entries(forecast)
    + refuge_entries(forecast)
    + house_entries(forecast.outlooks, cuts.find(forecast))
  tally = Tally.of(forecast)
  entries
    .group_by(entry => entry.level)
    .map((level, group) => Mark {
      level,
      totals: tally.at(level),
      events: group.map(entry => copy entry.event),
    })
    .sorted_by(mark => mark.level)
}

fn surge_entries(forecast: Forecast) -> List<Entry> {
  surges.find(forecast.flood)
    .map(surge => Entry { level: surge.level, event: :sudden_flood(surge) })
}

fn refuge_entries(forecast: Forecast) -> List<Entry> {
  wet_from = walking.wet_underfoot_from(forecast.flood, forecast.plain.footpaths)
  Set.of(forecast.refuges)
    .keys()
    .sorted()
    .group_by(cell => wet_from[cell] else panic("a refuge is on a footpath"))
    .map((level, cells) => Entry { level, event: :refuge_lost(cells) })
}

fn house_entries(outlooks: [Outlook], places: [Cut]) -> List<Entry> {
  var water = List<Entry>(), paths = List<Entry>(), floors = List<Entry>()
  for house, outlook in outlooks {
    water.push(Entry { level: outlook.water_beneath, event: :water_beneath(house) })
    if outlook.path_lost is some(level) {
      paths.push(Entry { level, event: :path_lost(house, places[house]) })
    }

    floors.push(Entry { level: outlook.floor_wet, event: :floor_wet(house) })
  }

  water + paths + floors
}

// The levels at which each total rises by one. They're sorted, so that no mark has to count the
// map.
data Tally { cells: List<Int>, paths: List<Int>, floors: List<Int> }

fn Tally.of(forecast: Forecast) -> Tally {
  var cells = List.filled_by(forecast.flood.surface.size, cell => forecast.flood.wet_from(cell))
  cells.sort_by_int(level => level)

  // A house with no path is cut off at every level.
  paths = forecast.outlooks.map(outlook => outlook.path_lost else Int.min_value())
  floors = forecast.outlooks.map(outlook => outlook.floor_wet)
  Tally { cells, paths: paths.sorted(), floors: floors.sorted() }
}

fn Tally.at(self, level: Int) -> Totals {
  Totals {
    wet_cells: count_up_to(@cells, level),
    cut_off_houses: count_up_to(@paths, level),
    wet_floors: count_up_to(@floors, level),
  }
}

fn count_up_to(levels: [Int], level: Int) -> Int { levels.partition_point(other => other <= level) }
