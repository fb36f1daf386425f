// Compares the list of houses with a model that raises the river a centimeter at a time.
import ./helpers { forecast_of }
import ./report

type Low = Int where 0 <= it <= 6
type Way = unpaved | path | refuge(stilts: Low?) | boardwalk(Low)

// Each cell of a small village has a house. Its bank and its way are lines of one point.
data Plot { ground: Low, crest: Low?, way: Way, stilts: Low }

fn Plot.surface(self) -> Int { max(@ground, @crest else 0) }

fn Plot.floor(self) -> Int { @surface() + @stilts }

const side = 4
const highest_level = 13

fn place(cell: Int) -> Text { "{cell % side + 1},{cell / side + 1}" }

fn survey_of(plots: [Plot], river: Int) -> Text {
  var text = "river {place(river)}\n"
  for row in plots.chunks(side) { text.add(row.map(plot => "{plot.ground}").join(" ") + "\n") }
  for cell, plot in plots {
    text.add("house {place(cell)} {plot.floor()} H{cell}\n")
    if plot.crest is some(crest) { text.add("bank {crest} {place(cell)}\n") }
    match plot.way {
      :unpaved => {}
      :path => text.add("path {place(cell)}\n")
      :refuge(stilts) => {
        floor = if stilts is some(length) { " {plot.surface() + length}" } else { "" }
        text.add("path {place(cell)}\nrefuge {place(cell)}{floor}\n")
      }
      :boardwalk(deck) => text.add("boardwalk {deck} {place(cell)}\n")
    }
  }

  text
}

// The open cells that are joined to `start` by their edges.
fn region(start: Int, is_open: fn(Int) -> Bool) -> List<Int> {
  var found: List<Int> = if is_open(start) { [start] } else { [] }
  var at = 0
  while at < found.size {
    here = found[at]
    for cell in 0..side * side {
      distance = (cell % side - here % side).abs() + (cell / side - here / side).abs()
      if distance == 1 and is_open(cell) { _ = found.push_unique(cell) }
    }

    at += 1
  }

  found
}

fn first_level(has_happened: fn(Int) -> Bool) -> Int {
  for level in 0..=highest_level {
    if has_happened(level) { return level }
  }

  panic("the highest level covers everything")
}

fn is_walkable(plot: Plot, is_wet: Bool, level: Int) -> Bool {
  match plot.way {
    :unpaved => false
    :path | :refuge(none) => not is_wet
    :refuge(some(stilts)) => not is_wet or level <= plot.surface() + stilts
    :boardwalk(deck) => not is_wet or level <= deck
  }
}

fn modeled_row(plots: [Plot], wet: [List<Int>], house: Int) -> Text {
  floor = plots[house].floor()
  beneath = first_level(level => wet[level].has(house))
  floor_wet = first_level(level => wet[level].has(house) and level > floor)

  network = region(house, cell => plots[cell].way != :unpaved)
  reached = List.filled_by(plots.size, cell => first_level(level => wet[level].has(cell)))

  has_named_refuge = plots.any(plot => plot.way is :refuge(_))
  refuges = network.filter(cell => {
    if has_named_refuge {
      plots[cell].way is :refuge(_)
    } else {
      network.all(other => reached[other] <= reached[cell])
    }
  })

  lost = first_level(level => {
    not region(house, cell => is_walkable(plots[cell], wet[level].has(cell), level))
      .any(cell => refuges.has(cell))
  })

  path = if refuges.is_empty() { "no path" } else { "{lost}" }
  "{house + 1} H{house} {floor} {beneath} {path} {floor_wet}"
}

test "the list matches a slowly rising river" (drawn: [Plot; 16], spot: u8, names_refuges: Bool) {
  plots = drawn.map(plot => {
    if plot.way is :refuge(_) and not names_refuges { Plot { ..plot, way: :path } } else { plot }
  })

  river = Int(spot) % plots.size
  wet = List.filled_by(highest_level + 1, level => {
    region(river, cell => plots[cell].ground < level and (plots[cell].crest else 0) < level)
  })

  list = report.house_list(forecast_of(survey_of(plots, river)).outlooks)
  expect list.lines()[2..].map(line => line.words().list().join(" "))
    == List.filled_by(plots.size, house => modeled_row(plots, wet, house))
}
