// Reads the teacher's survey, whose format README.md describes.
import unicode
import ./grid { Grid, Point }
import ./plain { Bank, Footpath, Height, House, Line, Plain, Refuge }

// `line` counts from 1, and is none if the mistake is that something is missing.
pub data Mistake { line: Int?, message: Text }

// A line that starts with a word is a feature, unless that word starts with `refuge`. A wrong word
// is only noticed when its line is read.
type Kind = blank | comment | row | empty_row | feature | refuge

// A line of the survey as it was written, with its number.
data Entry { number: Int, text: Str }

// The lines of each kind, in the order that they were written.
data Entries {
  comments: List<Entry> = [],
  rows: List<Entry> = [],
  features: List<Entry> = [],
  refuges: List<Entry> = [],
}

// The order of these steps decides which of several mistakes is reported.
pub fn parse(text: Str) -> Plain {
  claim if succeeds {
    result.is_drawn() and result.is_well_placed() and result.rivers.size > 0
  }

  claim if succeeds { result.floors_clear_banks() }

  entries = entries_of(text)
  for comment in entries.comments { comment.check_comment() }

  // The ground comes first, wherever it's written, since the features are checked against it.
  var plain = parse_ground(entries.rows)
  var house_names = Set<Text>(), floors = List<Floor>()

  // Refuges come last, since they're checked against the footpaths.
  for entry in entries.features + entries.refuges {
    invariant has_every_floor(floors, plain)

    entry.add_to(edit plain, edit house_names, edit floors)
  }

  if plain.rivers.is_empty() {
    fail Mistake { line: none, message: "there's no river: add a line such as `river 1,5 20,7`" }
  }

  check_crests(plain, floors)
  plain
}

fn entries_of(text: Str) -> Entries {
  lines =
    text.trim_prefix("\u{feff}").lines().flat_map(line => unicode.split_where(line, ends_line))

  // An empty row only counts between rows of heights, so it waits for the next one.
  var entries = Entries {}, empty_rows = List<Entry>()
  for index, line in lines {
    entry = Entry { number: index + 1, text: line }
    match kind_of(line) {
      :blank => {}
      :comment => entries.comments.push(entry)
      :empty_row => empty_rows.push(entry)
      :row => {
        if not entries.rows.is_empty() { entries.rows.extend(empty_rows) }
        empty_rows.clear()
        entries.rows.push(entry)
      }
      :feature => entries.features.push(entry)
      :refuge => entries.refuges.push(entry)
    }
  }

  entries
}

// The characters besides LF that Unicode calls a line break.
fn ends_line(c: Char) -> Bool {
  c is '\r' | '\u{b}' | '\u{c}' | '\u{85}' | '\u{2028}' | '\u{2029}'
}

fn kind_of(line: Str) -> Kind {
  // A spreadsheet saves a row with no heights as nothing but tabs.
  if not line.is_empty() and line.bytes.all(byte => byte == '\t') { return :empty_row }

  words = line.trim_start()
  first = words.get(0) else return :blank
  if first == '#' { return :comment }
  if not first.is_letter() { return :row }
  if words.starts_with("refuge") { :refuge } else { :feature }
}

fn parse_ground(rows: [Entry]) -> Plain {
  claim if succeeds { result.is_drawn() and result.is_well_placed() }

  first = rows.first() else fail Mistake { line: none, message: "there are no ground heights" }
  width = first.heights().size
  var ground = List<Height>()
  for row in rows {
    heights = row.heights()
    if heights.size != width {
      fail row.mistake(
        "this row has {heights.size.with_noun("height", "heights")}, but the first has {width}"
      )
    }

    ground.append(heights)
  }

  Plain { grid: Grid { width, height: rows.size }, ground, rivers: [] }
}

// A row is split at each comma, so that an empty cell or a decimal comma is noticed. With no
// commas, it's likewise split at each tab, unless spaces separate some of its heights. Tabs at
// its end are ignored, but one at its start follows an empty cell.
fn cells_of(row: Str) -> List<Str> {
  if row.has(',') { return row.split(',').map(cell => cell.trim()) }
  cells = row.trim_end().split('\t').map(cell => cell.trim())
  if cells.any(cell => cell.has(' ')) { row.words().list() } else { cells }
}

fn Entry.heights(self) -> List<Height> { cells_of(@text).map(cell => @height(cell)) }

// A comment needs its space, so that a row that starts with a spreadsheet's error, such as #N/A,
// can't pass for one.
fn Entry.check_comment(self) {
  comment = @text.trim_start()
  if comment != "#" and not comment.starts_with("# ") {
    fail @mistake(
      "`{cells_of(comment)[0]}` isn't a height or a comment: start a comment with # and a space"
    )
  }
}

fn Entry.add_to(self, edit plain: Plain, edit house_names: Set<Text>, edit floors: List<Floor>) {
  claim if succeeds and (old plain).is_drawn() { plain.is_drawn() }
  claim if succeeds and (old plain).is_well_placed() { plain.is_well_placed() }
  claim if succeeds and has_every_floor(old floors, old plain) { has_every_floor(floors, plain) }

  words = @text.words().list()
  grid = plain.grid
  match words {
    ["title", _, ..] => plain.title = words[1..].join(" ")
    ["river", ..] => plain.rivers.push(@line(grid, words[1..]))
    ["bank", crest, ..] =>
      plain.banks.push(Bank { crest: @height(crest), line: @line(grid, words[2..]) })
    ["path", ..] => plain.footpaths.push(Footpath { deck: none, line: @line(grid, words[1..]) })
    ["boardwalk", deck, ..] =>
      plain.footpaths.push(Footpath { deck: @height(deck), line: @line(grid, words[2..]) })
    ["refuge", place] | ["refuge", place, _] => {
      refuge = Refuge {
        place: @point(grid, place),
        floor: words.get(2).map(floor => @height(floor)),
      }

      if not plain.footpaths.any(footpath => footpath.line.cells.has(grid.cell_at(refuge.place))) {
        fail @mistake("no path or boardwalk goes through {place}, so nobody could get there")
      }

      if refuge.floor is some(floor) { floors.push(@floor(plain, :refuge, refuge.place, floor)) }
      plain.refuges.push(refuge)
    }
    ["house", place, floor, _, ..] => {
      house = House {
        name: words[3..].join(" "),
        place: @point(grid, place),
        floor: @height(floor),
      }

      floors.push(@floor(plain, :house, house.place, house.floor))
      if not house_names.add(unicode.name_key(house.name)) {
        fail @mistake("there's already a house called {house.name}")
      }

      plain.houses.push(house)
    }
    else => fail @mistake(help_for(words[0]))
  }
}

fn help_for(keyword: Str) -> Text {
  match keyword {
    "title" => "write the title as `title NAME`"
    "bank" => "write an embankment as `bank CREST COLUMN,ROW ...`"
    "boardwalk" => "write a boardwalk as `boardwalk DECK COLUMN,ROW ...`"
    "refuge" => "write a refuge as `refuge COLUMN,ROW`, or on stilts as `refuge COLUMN,ROW FLOOR`"
    "house" => "write a house as `house COLUMN,ROW FLOOR NAME`"
    else =>
      "`{keyword}` isn't a height, or one of title, river, bank, path, boardwalk, refuge and house"
  }
}

type Building = house | refuge

// A floor that's clear of the ground, and the number of the line that gave it.
data Floor { line: Int, building: Building, place: Point, height: Height }

spec fn has_every_floor(floors: [Floor], plain: Plain) -> Bool {
  (every house in plain.houses {
    any floor in floors { floor.place == house.place and floor.height == house.floor }
  })
    and every refuge in plain.refuges {
      if refuge.floor is some(height) {
        any floor in floors { floor.place == refuge.place and floor.height == height }
      }
    }
}

// A floor under the ground was probably given as the length of its stilts.
fn Entry.floor(self, plain: Plain, building: Building, place: Point, height: Height) -> Floor {
  ground = plain.ground[plain.grid.cell_at(place)]
  if height < ground {
    fail @mistake(
      "the floor at {height} is under the ground at {ground}: measure both from the gauge's zero"
    )
  }

  Floor { line: @number, building, place, height }
}

// A floor in an embankment's cell could be on either side of it, so it has to stand on top. This
// waits until every embankment is read.
fn check_crests(plain: Plain, floors: [Floor]) {
  claim if succeeds and plain.is_drawn() and has_every_floor(floors, plain) {
    plain.floors_clear_banks()
  }

  // The floors are known to clear the ground, so only a crest can be higher.
  surface = plain.surface()
  for floor in floors {
    top = surface[plain.grid.cell_at(floor.place)]
    if floor.height < top {
      fail Mistake {
        line: floor.line,
        message: "the floor at {floor.height} is under the embankment's crest at {top}: "
          + "move the {floor.building.name} off the embankment, "
          + "or measure its floor from the gauge's zero",
      }
    }
  }
}

fn Entry.height(self, word: Str) -> Height {
  if word.is_empty() { fail @mistake("a height is missing") }
  number = word.to_int() else fail @mistake("`{word}` isn't a height in whole centimeters")
  Height.of(number) else fail @mistake("`{word}` is more than 10,000 km from the gauge's zero")
}

fn Entry.point(self, grid: Grid, word: Str) -> Point {
  (column, row) = parse_pair(word) else fail @mistake("`{word}` isn't a place: write COLUMN,ROW")
  if not (1 <= column <= grid.width and 1 <= row <= grid.height) {
    fail @mistake("{word} is off the map, which goes from 1,1 to {grid.width},{grid.height}")
  }

  Point { x: column - 1, y: row - 1 }
}

fn parse_pair(word: Str) -> (Int, Int)? {
  (first, second) = word.cut(',')
  (try first.to_int(), try (try second).to_int())
}

fn Entry.line(self, grid: Grid, words: [Str]) -> Line {
  claim if succeeds { result.is_drawn_on(grid) }

  if words.is_empty() {
    fail @mistake("this needs at least one place, written COLUMN,ROW")
  }

  Line.through(grid, words.map(word => @point(grid, word)))
}

fn Entry.mistake(self, take message: Text) -> Mistake { Mistake { line: @number, message } }
