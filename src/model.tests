// A small village, and a slow model of what the river does to it. The model follows the rules word
// for word, one level at a time, and shares no code with the program.

const side = 5
const cell_count = side * side

// These make ties, marks that are a centimeter apart, and floods of just 50 and 51 cm.
const heights: List<Int> = [-1, 0, 49, 50, 99]
type Step = Int where 0 <= it <= 4

// Most cells are paved, so that there are loops, dead ends and islands.
type Way = unpaved | path | boardwalk(Step) | path_on_bank(Step)
data Plot { ground: Step, way: Way, stilts: Step? }

data Named { spot: u8, stilts: Step? }

pub data Village { plots: [Plot; 25], springs: [u8; 2], named_refuges: List<Named> }
  where named_refuges.size <= 3

fn cell_of(spot: u8) -> Int { Int(spot) % cell_count }

fn place(cell: Int) -> Text { "{cell % side + 1},{cell / side + 1}" }

fn cells_where(is_wanted: fn(Int) -> Bool) -> List<Int> {
  List.filled_by(cell_count, cell => cell).filter(is_wanted)
}

fn share_edge(a: Int, b: Int) -> Bool {
  (a % side - b % side).abs() + (a / side - b / side).abs() == 1
}

// The cells of `open` that are joined by their edges to one of `starts`, in reading order.
fn region(starts: [Int], open: [Int]) -> List<Int> {
  var found = open.filter(cell => starts.has(cell)), at = 0
  while at < found.size {
    for cell in open {
      if share_edge(found[at], cell) { _ = found.push_unique(cell) }
    }

    at += 1
  }

  found.sorted()
}

fn Plot.surface(self) -> Int {
  heights[if @way is :path_on_bank(crest) { max(crest, @ground) } else { @ground }]
}

fn Plot.raised_by(self, stilts: Step) -> Int { @surface() + 1 + heights[stilts] }

fn Plot.floor(self) -> Int { @raised_by(@stilts else panic("there's no house")) }

// The cells that have houses, in the survey's order, which isn't reading order.
pub fn Village.homes(self) -> List<Int> {
  cells_where(cell => @plots[cell].stilts is not none).sorted_by(cell => cell * 7 % cell_count)
}

pub fn Village.survey(self) -> Text {
  var lines = @plots.chunks(side).map(row => row.map(plot => "{heights[plot.ground]}").join(" "))
  for spring in @springs { lines.push("river {place(cell_of(spring))}") }
  for (cell, floor) in @refuge_lines() {
    lines.push("refuge {place(cell)}" + if floor is some(height) { " {height}" } else { "" })
  }

  for home in @homes() {
    lines.push("house {place(home)} {@plots[home].floor()} H{home}")
  }

  for cell, plot in @plots {
    match plot.way {
      :unpaved => {}
      :path => lines.push("path {place(cell)}")
      :boardwalk(deck) => lines.push("boardwalk {heights[deck]} {place(cell)}")
      :path_on_bank(crest) => lines.push("bank {heights[crest]} {place(cell)}\npath {place(cell)}")
    }
  }

  lines.join("\n")
}

fn Village.paved(self) -> List<Int> { cells_where(cell => @plots[cell].way != :unpaved) }

// The cell that each `refuge` line gives, and its floor if it has one.
fn Village.refuge_lines(self) -> List<(Int, Int?)> {
  @named_refuges.filter(named => @paved().has(cell_of(named.spot))).map(named => {
    cell = cell_of(named.spot)
    (cell, named.stilts.map(stilts => @plots[cell].raised_by(stilts)))
  })
}

fn Village.named(self) -> List<Int> { @refuge_lines().map(line => line.0) }

fn Village.wet(self, level: Int) -> List<Int> {
  region(@springs.map(cell_of), cells_where(cell => @plots[cell].surface() < level))
}

// The cells whose footpaths are out of the water, or that have a refuge's floor above it.
pub fn Village.walkable(self, level: Int) -> List<Int> {
  wet = @wet(level)
  on_stilts =
    @refuge_lines().filter(line => line.1 is some(floor) and level <= floor).map(line => line.0)
  @paved().filter(cell => {
    not wet.has(cell)
      or on_stilts.has(cell)
      or (@plots[cell].way is :boardwalk(deck) and level <= heights[deck])
  })
}

fn Village.refuges(self) -> List<Int> {
  if not @named().is_empty() { return cells_where(cell => @named().has(cell)) }
  floods = heights.map(height => @wet(height + 1))
  @paved().filter(cell => {
    network = region([cell], @paved())
    floods.all(wet => not wet.has(cell) or network.all(other => wet.has(other)))
  })
}

// The cells that have a dry way to a refuge that uses none of `avoided`.
pub fn Village.with_way(self, level: Int, avoided: [Int]) -> List<Int> {
  region(@refuges(), @walkable(level).filter(cell => not avoided.has(cell)))
}

// Where the path is cut, for a house that loses it at this level.
pub fn Village.cut(self, home: Int, level: Int) -> List<Int> {
  if not @walkable(level).has(home) { return [home] }
  near = region([home], @walkable(level))
  @with_way(level - 1, near).filter(cell => near.any(other => share_edge(cell, other)))
}

fn places(cells: [Int]) -> Text {
  names = cells.map(place)
  if names.size <= 3 { names.join(" ") } else { "{names[..3].join(" ")} and {names.size - 3} more" }
}

fn Village.sudden_floods(self, level: Int) -> List<Text> {
  earlier = @wet(level - 1)
  fresh = @wet(level).filter(cell => not earlier.has(cell))
  var lines = List<Text>()
  for first in fresh {
    stretch = region([first], fresh)
    depth = stretch.map(cell => level - @plots[cell].surface()).max() else panic("it has a cell")
    if stretch[0] != first or depth <= 50 { continue }
    inlets = stretch.filter(cell => {
      @springs.map(cell_of).has(cell) or earlier.any(other => share_edge(cell, other))
    })

    lines.push(
      "Sudden flood: {stretch.size} cells, up to {depth} cm deep, entering at {places(inlets)}"
    )
  }

  lines
}

fn Village.wet_floors(self, level: Int) -> List<Int> {
  wet = @wet(level)
  @homes().filter(home => wet.has(home) and level > @plots[home].floor())
}

// Those of `cells` that join or leave a set as the river rises to this level.
fn changing(cells: [Int], level: Int, set_at: fn(Int) -> List<Int>) -> List<Int> {
  (before, after) = (set_at(level - 1), set_at(level))
  cells.filter(cell => before.has(cell) != after.has(cell))
}

fn Village.events(self, level: Int) -> List<Text> {
  var lines = @sudden_floods(level)
  lost = changing(@refuges(), level, at => @walkable(at))
  if not lost.is_empty() { lines.push("Refuge lost: {places(lost)}") }
  for home in changing(@homes(), level, at => @wet(at)) { lines.push("Water beneath: H{home}") }
  for home in changing(@homes(), level, at => @with_way(at, [])) {
    lines.push("Path lost: H{home}, cut at {places(@cut(home, level))}")
  }

  for home in changing(@homes(), level, at => @wet_floors(at)) { lines.push("Floor wet: H{home}") }

  lines
}

// Nothing changes until the river tops some ground, crest, deck or floor.
pub fn Village.tops(self) -> List<Int> {
  floors = @homes().map(home => @plots[home].floor()) + @refuge_lines().filter_map(line => line.1)
  Set.of(heights + floors).keys().sorted()
}

// The cells where a map has a symbol for the refuges that are lost, or those that hold.
pub fn Village.refuge_symbols(self, level: Int, are_lost: Bool) -> List<Int> {
  walkable = @walkable(level)
  alike = @refuges().filter(cell => walkable.has(cell) != are_lost)
  alike.filter(cell => region([cell], alike)[0] == cell)
}

// The lines that `gauge` prints.
pub fn Village.gauge(self) -> List<Text> {
  var lines: List<Text> = ["# What happens at each mark on the gauge."]
  for home in @homes() {
    if not @with_way(heights[0], []).has(home) { lines.push("No path: H{home}") }
  }

  for top in @tops() {
    level = top + 1
    events = @events(level)
    if events.is_empty() { continue }
    with_way = @with_way(level, [])
    cut_off = @homes().count(home => not with_way.has(home))
    lines.push(
      "{level} cm: wet cells {@wet(level).size}, houses with no dry path {cut_off}, "
        + "wet floors {@wet_floors(level).size}"
    )
    lines.append(events.map(event => "  {event}"))
  }

  lines
}
