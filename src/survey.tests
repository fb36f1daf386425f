import random
import ./helpers

const small = "1 2 3\n4 5 6\nriver 1,1 1,2\n"

fn complaint(text: Str) -> Text {
  _ = parse(text) catch mistake { return "{mistake.line else 0}: {mistake.message}" }
  "accepted"
}

test "reads the ground, rivers and embankments, in any order" {
  plain = parse("bank 50 2,1 2,2\n# A comment.\n1 2 3\n\n  4\t-5  6\nriver 1,1\nriver 3,2")
  expect plain.grid == Grid { width: 3, height: 2 }
  expect plain.ground == [1, 2, 3, 4, -5, 6]
  expect plain.river_cells() == [0, 5]
  expect plain.surface() == [1, 50, 3, 4, 50, 6]
}

test "reads the title" {
  expect parse(small + "title Heron Bend").title == "Heron Bend"
}

test "reads rows as a spreadsheet saves them" {
  expect parse("\u{feff}1,2,3\r\n4, 5, 6\r\nriver 1,1 1,2\r\n") == parse(small)
}

test "heights are whole centimeters" {
  expect complaint("1 2.5") == "1: `2.5` isn't a height in whole centimeters"
  expect complaint("1,5 2,5") == "1: `5 2` isn't a height in whole centimeters"
  expect complaint("1,,3") == "1: a height is missing"
  expect complaint("1000000001") == "1: `1000000001` is more than 10,000 km from the gauge's zero"
  expect complaint(small + "bank 3m 1,1") == "4: `3m` isn't a height in whole centimeters"
}

test "a survey needs a full grid of heights, and a river" {
  expect complaint("") == "0: there are no ground heights"
  expect complaint("1 2\n\n3") == "3: this row has 1 height, but the first has 2"
  expect complaint("1 2") == "0: there's no river: add a line such as `river 1,5 20,7`"
}

test "a place has to be on the map" {
  place = each("0,1", "1,0", "4,1", "1,3", "-9223372036854775808,1")
  expect complaint(small + "river {place}")
    == "4: {place} is off the map, which goes from 1,1 to 3,2"
}

test "a line that's wrong says how to write it" {
  expect complaint(small + "river 1 1") == "4: `1` isn't a place: write COLUMN,ROW"
  expect complaint(small + "river") == "4: this needs at least one place, written COLUMN,ROW"
  expect complaint(small + "bank") == "4: write an embankment as `bank CREST COLUMN,ROW ...`"
  expect complaint(small + "dike 5 1,1").starts_with("4: `dike` isn't a height, or one of")
}

test "reads footpaths, refuges and houses" {
  plain = parse(small + "path 1,1 3,1\nboardwalk 80 3,2\nrefuge 3,1\nhouse 2,1 2 Old  Mill #3")
  expect plain.footpaths.map(path => (path.deck, Set.of(path.line.cells)))
    == [(none, Set.of([0, 1, 2])), (80, Set.of([5]))]
  expect plain.refuges == [Refuge { place: Point { x: 2, y: 0 } }]
  expect plain.houses == [House { name: "Old Mill #3", place: Point { x: 1, y: 0 }, floor: 2 }]
}

test "a refuge has to be on a footpath, which may be written after it" {
  expect complaint(small + "refuge 2,1\npath 1,1 3,1") == "accepted"
  expect complaint(small + "refuge 2,2\npath 1,1 3,1")
    == "4: no path or boardwalk goes through 2,2, so nobody could get there"
}

test "a refuge may have a floor, with nothing after it, and still needs a footpath" {
  expect parse(small + "refuge 2,1 400\npath 2,1").refuges
    == [Refuge { place: Point { x: 1, y: 0 }, floor: 400 }]
  expect complaint(small + "refuge 2,1 400 {each("School", "cm", "500")}\npath 2,1")
    == "4: write a refuge as `refuge COLUMN,ROW`, or on stilts as `refuge COLUMN,ROW FLOOR`"
  expect complaint(small + "refuge 2,1 1000000001\npath 2,1")
    == "4: `1000000001` is more than 10,000 km from the gauge's zero"
  expect complaint(small + "refuge 2,1 400")
    == "4: no path or boardwalk goes through 2,1, so nobody could get there"
}

test "a house needs a name of its own, and a floor that isn't under the ground" {
  expect complaint(small + "house 1,1 9") == "4: write a house as `house COLUMN,ROW FLOOR NAME`"
  expect complaint(small + "house 1,1 9 Ada\nhouse 2,1 9 ADA")
    == "5: there's already a house called ADA"
  expect complaint(small + "house 3,2 5 Ada")
    == "4: the floor at 5 is under the ground at 6: measure both from the gauge's zero"
}

test "a floor can't be under a diagonal embankment's extra cell, and the highest crest counts" {
  banks = "river 1,3\nbank 200 2,1\nbank 300 1,1 3,3\n"
  expect complaint(banks + "house 2,1 299 Potter\n50 50 50\n50 50 50\n0 50 50")
    .starts_with("4: the floor at 299 is under the embankment's crest at 300: ")
}

test "a refuge's floor can't be under the ground, even if another line gives a higher one" {
  expect complaint(small + "path 3,2\nrefuge 3,2 6") == "accepted"
  expect complaint(small + "path 3,2\nrefuge 3,2 5\n{each("", "refuge 3,2 400", "bank 9 3,2")}")
    == "5: the floor at 5 is under the ground at 6: measure both from the gauge's zero"
}

test "a refuge's floor can't be under an embankment, which may be written after it" {
  refuges = small + "path 1,1 3,1\nrefuge 1,1\nhouse 3,1 9 Ada\nrefuge 2,1 299\n"
  expect complaint(refuges + "bank 299 2,1") == "accepted"
  expect complaint(refuges + "bank 300 1,1 2,2")
    == "7: the floor at 299 is under the embankment's crest at 300: "
      + "move the refuge off the embankment, or measure its floor from the gauge's zero"
}

test "of two mistakes, the same one is reported whichever is written first" {
  // Each of these is reported before all that follow it.
  mistakes = ["#note", "7 8", "dike 5 1,1", "refuges 1,1", "house 1,1 8 Ada", "refuge 1,1 8"]
  good = small + "bank 9 1,1\npath 1,1\n"
  for at, first in mistakes {
    for second in mistakes[at + 1..] {
      expect complaint("{good}{first}\n{second}").starts_with("6: ")
      expect complaint("{good}{second}\n{first}").starts_with("7: ")
    }
  }

  expect complaint("1 2\nrefuge 1,1").starts_with("2: no path")
  expect complaint("1 2\nbank 9 1,1\nhouse 1,1 8 Ada").starts_with("0: there's no river")
}

test "a space splits a number in a row without commas, and -9999 is just a height" {
  expect parse("river 1,1\n950\t1 050\t-9999").ground == [950, 1, 50, -9999]
}

// Changes one byte, or cuts the survey off there.
test "a damaged survey is read or refused, and never panics" (position: u16, new_byte: u8?) {
  var bytes = concat([
    small,
    "bank 9 2,1 3,2\npath 1,1 3,1\nboardwalk 8 3,2\nrefuge 3,1\nrefuge 3,2 9\nhouse 2,1 7 A",
  ])
  at = Int(position) % bytes.size
  if new_byte is some(byte) { bytes[at] = byte } else { bytes.truncate(at) }
  _ = complaint(bytes.utf8_lossy())
}

// Some spreadsheets end a row with just a carriage return.
test "a carriage return ends a line, so it can't hide a house or join two rows" {
  plain = parse("1\t2\r3\t4\nriver 1,1\n# Houses\rhouse 1,1 5 Ada\rhouse 2,1 6 Bo")
  expect plain.grid == Grid { width: 2, height: 2 }
  expect plain.houses.map(house => house.name) == ["Ada", "Bo"]
  expect complaint("1 2\r3 4\r\n5") == "3: this row has 1 height, but the first has 2"
}

// A word processor writes one of these for a new line that isn't a new paragraph.
test "a soft line break can't hide a house or an embankment" {
  plain = parse(small + "house 1,1 5 Ada\u{2028}house 2,1 6 Bo\n# Banks\u{b}bank 300 3,1 3,2")
  expect plain.houses.map(house => house.name) == ["Ada", "Bo"]
  expect plain.banks.size == 1
}

// All that Unicode calls a mandatory break, in section 5.1 of its line breaking algorithm.
const line_ends: List<Text> = [
  "\n",
  "\r\n",
  "\r",
  "\u{b}",
  "\u{c}",
  "\u{85}",
  "\u{2028}",
  "\u{2029}",
]

test "a mistake is on the line where an editor shows it" {
  (first, second) = (each(line_ends), each(line_ends))
  expect complaint("1 2{first}# Next{second}3") == "3: this row has 1 height, but the first has 2"
}

test "a spreadsheet's error in the first column doesn't make its row a comment" {
  expect complaint("river 1,1\n0,0,0\n#N/A,300,300\n0,0,0")
    == "3: `#N/A` isn't a height or a comment: start a comment with # and a space"
}

test "an empty cell between tabs doesn't move the heights after it" {
  expect complaint("river 1,1\n0\t\t300\t5\n0\t90\t\t5") == "2: a height is missing"
}

// What spreadsheets save for a cell that has no number, in several languages.
const non_heights: List<Text> = [
  "", " ", "-", "?", "NaN", "#N/A", "#REF!", "#DIV/0!", "#NAME?", "#NV", "#¡VALOR!", "#Н/Д",
]

test "a sheet with cells that have no height is refused, wherever they are" {
  (separator, gap) = (each(",", "\t"), each(non_heights))
  for gaps in 1..1 << 9 {
    cells = List.filled_by(9, cell => if (gaps >> cell) % 2 == 1 { gap } else { "{cell}" })
    rows = cells.chunks(3).map(row => row.join(separator))

    // Tabs with no height after them can't be told from a blank line, or from a narrower sheet,
    // unless they're all that's on a line between two rows.
    looks_smaller =
      rows.any(row => row.is_blank()) or rows.all(row => row.trim_chars(" ").ends_with("\t"))
    has_empty_row = rows[1] == "\t\t" and not rows[0].is_blank() and not rows[2].is_blank()
    if looks_smaller and not has_empty_row { continue }

    expect complaint("river 1,1\n{rows.join("\n")}") != "accepted"
  }
}

test "a row with a spreadsheet's error is refused, whatever is beside it and wherever it is" {
  others = ["", " ", "50", "n/a", "#REF!"]
  error = each("#N/A", "###", "#DIV/0!", "#Н/Д", "#n/a")
  (separator, at) = (each(",", "\t", " "), each(0..3))
  for first in others {
    for second in others {
      for column in 0..3 {
        var cells = [first, second].map(cell => "{cell}")
        cells.insert(column, error)
        var lines: List<Text> = ["1 2 3", "4 5 6", "river 1,1"]
        lines.insert(at, cells.join(separator))
        expect complaint(lines.join("\n")).starts_with("{at + 1}: ")
      }
    }
  }
}

test "a line that starts with # is a comment just if a space or nothing comes next" {
  indent = each("", " ", "\t", " \t ")
  words = each("", "note", "HOUSES", "N/A,B,C", "7 8 9", "-7,8,9", "## ### ###", "house 1,1 5 Ada")
  for at in 0..=3 {
    for next in ["", " ", " \t", "\t", "\t ", "#", ",", "\u{a0}"] {
      var lines = small.lines().map(line => "{line}")
      lines.insert(at, "{indent}#{next}{words}")
      text = lines.join("\n")
      if next.starts_with(" ") or (next.is_empty() and words.is_empty()) {
        expect parse(text) == parse(small)
      } else {
        expect complaint(text).starts_with("{at + 1}: ")
        expect complaint(text).ends_with("start a comment with # and a space")
      }
    }
  }
}

type Width = Int where 2 <= it <= 4
type Stray = empty | spaces | spaces_and_tabs | comment | feature
type SheetLine = measured(Height) | unmeasured | stray(Stray)
type Sheet = List<SheetLine> where it.size <= 8

table stray_text(stray: Stray) -> Str {
  :empty           => ""
  :spaces          => "  "
  :spaces_and_tabs => "\t \t"
  :comment         => "# A note"
  :feature         => "title A plain"
}

test "every row of a sheet with tabs keeps its place, or the sheet is refused" (
  sheet: Sheet,
  width: Width,
  line_end: u8,
) {
  lines = sheet.map(line => match line {
    :measured(height) => List.filled(width, "{height}").join("\t")
    :unmeasured => "\t".repeat(width - 1)
    :stray(stray) => "{stray_text(stray)}"
  })

  text = (lines + ["river 1,1"]).join(line_ends[Int(line_end) % line_ends.size])
  first = sheet.find_where(line => line is :measured(_)) else {
    expect complaint(text) == "0: there are no ground heights"
    return
  }

  last = sheet.find_last_where(line => line is :measured(_)) else first
  var ground = List<Height>()
  for at in first..=last {
    match sheet[at] {
      :measured(height) => ground.grow_by(width, height)
      :unmeasured => {
        expect complaint(text) == "{at + 1}: a height is missing"
        return
      }
      :stray(_) => {}
    }
  }

  expect parse(text).grid.width == width and parse(text).ground == ground
}

test "a comment needs its space, even to hide a row or number the columns" {
  words = each("HOUSES", "NB check this", "7 8 9", "-7,8,9", "\t2\t3", "## ### ###")
  expect parse(small + "# {words}") == parse(small)
  expect complaint(small + "#{words}").starts_with("4: `#")
}

test "rows with spaces can be lined up with tabs, and any row can end with one" {
  expect parse("\t1 2\t\t3\n4\t5\t6\t\n\t\t\nriver 1,1 1,2") == parse(small)
}

type Column = Int where 0 <= it <= 2
type Row = Int where 0 <= it <= 1
type Bends = List<(Column, Row)> where 1 <= it.size <= 4

type Feature =
  | river(Bends)
  | bank(Height, Bends)
  | path(Bends)
  | boardwalk(Height, Bends)
  | house(Column, Row, Height)
  | refuge(Column, Row, Height)

type Features = List<Feature> where it.size <= 12

fn points(bends: Bends) -> List<Point> { bends.map(((x, y)) => helpers.at(x, y)) }

fn written(bends: Bends) -> Text { helpers.written(points(bends)) }

fn drawn(grid: Grid, bends: Bends) -> Line { Line.through(grid, points(bends)) }

// The lowest that a floor can be in the cell.
fn top_of(grid: Grid, ground: [Height], features: [Feature], cell: Int) -> Height {
  var top = ground[cell]
  for feature in features {
    if feature is :bank(crest, bends) and drawn(grid, bends).cells.has(cell) {
      top = max(top, crest)
    }
  }

  top
}

test "all that's written is read, exactly and in order" (
  ground: [Height; 6],
  features: Features,
  seed: u8,
) {
  grid = Grid { width: 3, height: 2 }
  var expected = Plain { grid, ground: copy ground[..], rivers: [drawn(grid, [(2, 1)])] }
  var lines: List<Text> = ["river 3,2"]
  for index, feature in features {
    match feature {
      :river(bends) => {
        lines.push("river {written(bends)}")
        expected.rivers.push(drawn(grid, bends))
      }
      :bank(crest, bends) => {
        lines.push("bank {crest} {written(bends)}")
        expected.banks.push(Bank { crest, line: drawn(grid, bends) })
      }
      :path(bends) => {
        lines.append(["refuge {written([bends[0]])}", "path {written(bends)}"])
        expected.footpaths.push(Footpath { deck: none, line: drawn(grid, bends) })
        expected.refuges.push(Refuge { place: Point { x: bends[0].0, y: bends[0].1 } })
      }
      :boardwalk(deck, bends) => {
        lines.push("boardwalk {deck} {written(bends)}")
        expected.footpaths.push(Footpath { deck, line: drawn(grid, bends) })
      }
      :house(x, y, height) => {
        floor = max(height, top_of(grid, ground, features, 3 * y + x))
        lines.push("house {written([(x, y)])} {floor} No. {index}")
        expected.houses.push(House { name: "No. {index}", place: Point { x, y }, floor })
      }
      :refuge(x, y, height) => {
        floor = max(height, top_of(grid, ground, features, 3 * y + x))
        lines.append(["refuge {written([(x, y)])} {floor}", "path {written([(x, y)])}"])
        expected.footpaths.push(Footpath { deck: none, line: drawn(grid, [(x, y)]) })
        expected.refuges.push(Refuge { place: Point { x, y }, floor })
      }
    }
  }

  // The rows of ground go anywhere among the other lines.
  var rng = random.new(seed), at = 0
  for row in ground.chunks(3) {
    at += rng.below(lines.size - at + 1)
    lines.insert(at, row.map(height => "{height}").join([" ", "\t", ",", ", "][rng.below(4)]))
    at += 1
  }

  // Each line ends in its own way, and may be followed by a blank line and a comment.
  var text = ""
  for line in lines {
    end = line_ends[rng.below(line_ends.size)]
    text.add(line + end)
    if rng.below(4) == 0 { text.add("{end}# house 1,1 5 Gone{end}") }
  }

  expect parse(text) == expected
}

type Low = Int where -2 <= it <= 2
type Banks = List<(Low, Bends)> where it.size <= 3
type Homes = List<(Column, Row, Low)> where it.size <= 3

test "the first floor that's under a crest is refused, and only such a floor is" (
  banks: Banks,
  homes: Homes,
  seed: u8,
) {
  grid = Grid { width: 3, height: 2 }
  var lines: List<(Text, Text?)> = [("river 1,1", none), ("-2 -2 -2", none), ("-2 -2 -2", none)]
  for (crest, bends) in banks { lines.push(("bank {crest} {written(bends)}", none)) }
  for index, (x, y, floor) in homes {
    crests = banks.filter(bank => drawn(grid, bank.1).cells.has(3 * y + x)).map(bank => bank.0)
    fault: Text? = if crests.max() is some(crest) and floor < crest {
      "the floor at {floor} is under the embankment's crest at {crest}: "
    } else {
      none
    }

    lines.push(("house {written([(x, y)])} {floor} No. {index}", fault))
  }

  var rng = random.new(seed)
  rng.shuffle(edit lines)
  found = complaint(lines.map(line => copy line.0).join("\n"))
  for index, (_, fault) in lines {
    if fault is some(words) {
      expect found.starts_with("{index + 1}: {words}")
      return
    }
  }

  expect found == "accepted"
}

test "a height that isn't whole is refused wherever it's written" {
  height = each("7.0", "7.5", "1e2", "7cm", "0x10", "1_000")
  line = each(
    "{height} 1 2",
    "bank {height} 1,1",
    "boardwalk {height} 1,1",
    "house 1,1 {height} A",
    "refuge 1,1 {height}\npath 1,1",
  )
  expect complaint(small + line) == "4: `{height}` isn't a height in whole centimeters"
}

test "each kind of line says how it's written" {
  keyword = each("title", "bank", "boardwalk", "refuge", "house")
  expect complaint(small + keyword).contains(" as `{keyword} ")
}
