const small = "1 2 3\n4 5 6\nriver 1,1 1,2\n"

fn complaint(text: Str) -> Text {
  _ = parse(text) catch mistake { return "{mistake.line else 0}: {mistake.message}" }
  "accepted"
}

test "reads the ground, rivers and embankments, in any order" {
  plain = parse("bank 50 2,1 2,2\n# A comment.\n1 2 3\n\n  4\t-5  6\nriver 1,1\nriver 3,2")
  expect plain.grid == Grid { width: 3, height: 2 }
  expect plain.ground == [1, 2, 3, 4, -5, 6]
  expect plain.river_cells() == [0, 5]
  expect plain.surface() == [1, 50, 3, 4, 50, 6]
}

test "reads rows as a spreadsheet saves them" {
  expect parse("\u{feff}1,2,3\r\n4, 5, 6\r\nriver 1,1 1,2\r\n") == parse(small)
}

test "heights are whole centimeters" {
  expect complaint("1 2.5") == "1: `2.5` isn't a height in whole centimeters"
  expect complaint("1,5 2,5") == "1: `5 2` isn't a height in whole centimeters"
  expect complaint("1,,3") == "1: a height is missing"
  expect complaint("1000000001") == "1: `1000000001` is more than 10,000 km from the gauge's zero"
  expect complaint(small + "bank 3m 1,1") == "4: `3m` isn't a height in whole centimeters"
}

test "a survey needs a full grid of heights, and a river" {
  expect complaint("") == "0: there are no ground heights"
  expect complaint("1 2\n\n3") == "3: this row has 1 height, but the first has 2"
  expect complaint("1 2") == "0: there's no river: add a line such as `river 1,5 20,7`"
}

test "a place has to be on the map" {
  place = each("0,1", "1,0", "4,1", "1,3", "-9223372036854775808,1")
  expect complaint(small + "river {place}")
    == "4: {place} is off the map, which goes from 1,1 to 3,2"
}

test "a line that's wrong says how to write it" {
  expect complaint(small + "river 1 1") == "4: `1` isn't a place: write COLUMN,ROW"
  expect complaint(small + "river") == "4: this needs at least one place, written COLUMN,ROW"
  expect complaint(small + "bank") == "4: write an embankment as `bank CREST COLUMN,ROW ...`"
  expect complaint(small + "dike 5 1,1").starts_with("4: `dike` isn't a height, or one of")
}
