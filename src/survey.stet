// Reads the teacher's survey, whose format README.md describes.
import unicode
import ./grid { Grid, Point }
import ./plain { Bank, Footpath, Height, House, Line, Plain, Refuge }

// `line` counts from 1, and is none if the mistake is that something is missing.
pub data Mistake { line: Int?, message: Text }

// A line of the survey, and its number.
data Entry { line: Int, text: Str }

pub fn parse(text: Str) -> Plain {
  claim if succeeds {
    result.is_drawn() and result.is_well_placed() and result.rivers.size > 0
  }

  claim if succeeds { result.floors_clear_banks() }

  var rows = List<Entry>(), features = List<Entry>()
  lines =
    text.trim_prefix("\u{feff}").lines().flat_map(line => unicode.split_where(line, ends_line))
  for index, line in lines {
    entry = Entry { line: index + 1, text: line.trim() }
    if is_empty_row(line) and not rows.is_empty() { rows.push(entry) }
    first = entry.text.get(0) else continue
    if first == '#' {
      // What follows the # matters, so the end of the line isn't trimmed.
      Entry { ..entry, text: line.trim_start() }.check_comment()
    } else if first.is_letter() {
      features.push(entry)
    } else {
      // A tab at the start of a row follows an empty cell, so it isn't trimmed.
      rows.push(Entry { ..entry, text: line.trim_end() })
    }
  }

  // An empty row only counts between rows of heights. Above or below them, it's a blank line.
  while rows.last() is some(row) and row.text.is_empty() { _ = rows.pop() }

  // The ground comes first, wherever it's written, since the features are checked against it.
  var plain = parse_ground(rows)
  var house_names = Set<Text>()

  // Refuges come last, since they're checked against the footpaths.
  features.sort_by(entry => entry.text.starts_with("refuge"))
  for entry in features { entry.add_to(edit plain, edit house_names) }

  if plain.rivers.is_empty() {
    fail Mistake { line: none, message: "there's no river: add a line such as `river 1,5 20,7`" }
  }

  check_crests(plain, features)
  plain
}

// The characters besides LF that Unicode calls a line break.
fn ends_line(c: Char) -> Bool {
  c is '\r' | '\u{b}' | '\u{c}' | '\u{85}' | '\u{2028}' | '\u{2029}'
}

// A spreadsheet saves a row with no heights as nothing but tabs.
fn is_empty_row(line: Str) -> Bool { not line.is_empty() and line.bytes.all(byte => byte == '\t') }

fn parse_ground(rows: [Entry]) -> Plain {
  claim if succeeds { result.is_drawn() and result.is_well_placed() }

  first = rows.first() else fail Mistake { line: none, message: "there are no ground heights" }
  width = first.heights().size
  var ground = List<Height>()
  for row in rows {
    heights = row.heights()
    if heights.size != width {
      fail row.mistake(
        "this row has {heights.size.with_noun("height", "heights")}, but the first has {width}"
      )
    }

    ground.append(heights)
  }

  Plain { grid: Grid { width, height: rows.size }, ground, rivers: [] }
}

// A row is split at each comma, so that an empty cell or a decimal comma is noticed. With no
// commas, it's likewise split at each tab, unless spaces separate some of its heights.
fn Entry.cells(self) -> List<Str> {
  if @text.has(',') { return @text.split(',').map(cell => cell.trim()) }
  cells = @text.split('\t').map(cell => cell.trim())
  if cells.any(cell => cell.has(' ')) { @text.words().list() } else { cells }
}

fn Entry.heights(self) -> List<Height> { @cells().map(cell => @height(cell)) }

// A comment needs its space, so that a row that starts with a spreadsheet's error, such as #N/A,
// can't pass for one.
fn Entry.check_comment(self) {
  if @text != "#" and not @text.starts_with("# ") {
    fail @mistake("`{@cells()[0]}` isn't a height or a comment: start a comment with # and a space")
  }
}

fn Entry.add_to(self, edit plain: Plain, edit house_names: Set<Text>) {
  claim if succeeds and (old plain).is_drawn() { plain.is_drawn() }
  claim if succeeds and (old plain).is_well_placed() { plain.is_well_placed() }

  words = @text.words().list()
  grid = plain.grid
  match words {
    ["title", _, ..] => plain.title = words[1..].join(" ")
    ["river", ..] => plain.rivers.push(@course(grid, words[1..]))
    ["bank", crest, ..] =>
      plain.banks.push(Bank { crest: @height(crest), line: @course(grid, words[2..]) })
    ["path", ..] => plain.footpaths.push(Footpath { deck: none, line: @course(grid, words[1..]) })
    ["boardwalk", deck, ..] =>
      plain.footpaths.push(Footpath { deck: @height(deck), line: @course(grid, words[2..]) })
    ["refuge", place] | ["refuge", place, _] => {
      refuge = Refuge {
        place: @point(grid, place),
        floor: words.get(2).map(floor => @height(floor)),
      }

      if not plain.footpaths.any(footpath => footpath.line.cells.has(grid.cell_at(refuge.place))) {
        fail @mistake("no path or boardwalk goes through {place}, so nobody could get there")
      }

      if refuge.floor is some(floor) { @check_floor(plain, refuge.place, floor) }
      plain.refuges.push(refuge)
    }
    ["house", place, floor, _, ..] => {
      house = House {
        name: words[3..].join(" "),
        place: @point(grid, place),
        floor: @height(floor),
      }

      @check_floor(plain, house.place, house.floor)
      if not house_names.add(unicode.name_key(house.name)) {
        fail @mistake("there's already a house called {house.name}")
      }

      plain.houses.push(house)
    }
    else => fail @mistake(help_for(words[0]))
  }
}

fn help_for(keyword: Str) -> Text {
  match keyword {
    "title" => "write the title as `title NAME`"
    "bank" => "write an embankment as `bank CREST COLUMN,ROW ...`"
    "boardwalk" => "write a boardwalk as `boardwalk DECK COLUMN,ROW ...`"
    "refuge" => "write a refuge as `refuge COLUMN,ROW`, or on stilts as `refuge COLUMN,ROW FLOOR`"
    "house" => "write a house as `house COLUMN,ROW FLOOR NAME`"
    else =>
      "`{keyword}` isn't a height, or one of title, river, bank, path, boardwalk, refuge and house"
  }
}

// A floor under the ground was probably given as the length of its stilts.
fn Entry.check_floor(self, plain: Plain, place: Point, floor: Height) {
  ground = plain.ground[plain.grid.cell_at(place)]
  if floor < ground {
    fail @mistake(
      "the floor at {floor} is under the ground at {ground}: measure both from the gauge's zero"
    )
  }
}

// A floor in an embankment's cell could be on either side of it, so it has to stand on top. This
// waits until every embankment is read. `features` has the lines in the order that they were read.
fn check_crests(plain: Plain, features: [Entry]) {
  claim if succeeds and plain.is_drawn() { plain.floors_clear_banks() }

  // The floors are known to clear the ground, so only a crest can be higher.
  surface = plain.surface()
  house_entries = features.filter(entry => entry.text.starts_with("house"))
  for at, house in plain.houses {
    house_entries[at].check_crest("house", house.floor, surface[plain.grid.cell_at(house.place)])
  }

  refuge_entries = features.filter(entry => entry.text.starts_with("refuge"))
  for at, refuge in plain.refuges {
    floor = refuge.floor else continue
    refuge_entries[at].check_crest("refuge", floor, surface[plain.grid.cell_at(refuge.place)])
  }
}

fn Entry.check_crest(self, building: Str, floor: Height, top: Height) {
  if floor < top {
    fail @mistake(
      "the floor at {floor} is under the embankment's crest at {top}: "
        + "move the {building} off the embankment, or measure its floor from the gauge's zero"
    )
  }
}

fn Entry.height(self, word: Str) -> Height {
  if word.is_empty() { fail @mistake("a height is missing") }
  number = word.to_int() else fail @mistake("`{word}` isn't a height in whole centimeters")
  Height.of(number) else fail @mistake("`{word}` is more than 10,000 km from the gauge's zero")
}

fn Entry.point(self, grid: Grid, word: Str) -> Point {
  (column, row) = parse_pair(word) else fail @mistake("`{word}` isn't a place: write COLUMN,ROW")
  if not (1 <= column <= grid.width and 1 <= row <= grid.height) {
    fail @mistake("{word} is off the map, which goes from 1,1 to {grid.width},{grid.height}")
  }

  Point { x: column - 1, y: row - 1 }
}

fn parse_pair(word: Str) -> (Int, Int)? {
  (first, second) = word.cut(',')
  (try first.to_int(), try (try second).to_int())
}

fn Entry.course(self, grid: Grid, words: [Str]) -> Line {
  claim if succeeds { result.is_drawn_on(grid) }

  if words.is_empty() {
    fail @mistake("this needs at least one place, written COLUMN,ROW")
  }

  Line.through(grid, words.map(word => @point(grid, word)))
}

fn Entry.mistake(self, take message: Text) -> Mistake { Mistake { line: @line, message } }
