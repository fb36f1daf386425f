import ./survey

fn draw(text: Str, level: Height) -> Text { depth_map(Forecast.of(survey.parse(text)), level) }

test "water is colored by its depth, and a hollow that it can't reach is marked as dry" {
  svg = draw("river 1,1\n0 0 90 300 20\n0 99 100 300 20", 100)
  expect svg.contains("fill='#68aee0' d='M0 0h2v1h-2zM0 1h1v1h-1z'")
  expect svg.contains("fill='#cfeaf7' d='M2 0h1v1h-1zM1 1h1v1h-1z'")
  expect svg.contains("fill='#f6d47c' d='M4 0h1v1h-1zM4 1h1v1h-1z'")
  expect svg.contains("Water covers 5 of 10 cells.")
}

test "the key says where each band starts" {
  for band in Band.all {
    expect band.label.starts_with("{band.from} to") or band.label == "over {band.from - 1} cm"
  }
}

test "a flat map of one cell can be drawn, wet or dry" {
  expect draw("river 1,1\n5", 5).contains("Water covers 0 of 1 cell.")
  expect draw("river 1,1\n5", 6).contains("Water covers 1 of 1 cell.")
}

test "a title can't break the picture" {
  expect draw("title <b>&\u{1}\nriver 1,1\n0", 0).contains("<title>&lt;b&gt;&amp;\u{fffd} with")
}

test "a boardwalk or an embankment turns to dots once the river is above it" {
  text = "river 1,1\n{each("boardwalk", "bank")} 80 2,1 3,1\n0 0 0"
  expect draw(text, 80).contains("points='420.0,140.0 420.0,140.0 700.0,140.0'")
  expect not draw(text, 80).contains("url(#wet)")
  expect draw(text, 81).contains("url(#wet)")
}

test "each house is listed once, with what has happened to it" {
  text = "river 1,1\npath 2,1 3,1\nhouse 2,1 150 Ada\nhouse 1,1 200 B&B\n0 50 300"
  for (level, ada) in [
    (50, "path dry"),
    (51, "path lost"),
    (150, "path lost"),
    (151, "path lost, floor wet"),
  ] {
    svg = draw(text, level)
    expect svg.count("Ada") == 1 and svg.contains(">Ada: {ada}<")
    expect svg.contains(">B&amp;B: no path<")
  }

  expect draw(text, 50).contains("Houses with no dry path: 1 of 2. Wet floors: 0.")
  expect draw(text, 151).contains("Houses with no dry path: 2 of 2. Wet floors: 1.")
}

test "a wet floor is marked even if a boardwalk still leads to the house" {
  svg = draw("river 1,1\nboardwalk 90 1,1 2,1\nhouse 1,1 40 Ada\n0 99", 41)
  expect svg.contains(">Ada: path dry, floor wet<")
  expect svg.count(Plight.floor_wet.color) == 3  // On the map, in the key and in the list.
}

test "a long name is shortened to fit its column" {
  expect shortened("é".repeat(28)) == "é".repeat(28)
  expect shortened("é".repeat(29)) == "é".repeat(27) + "…"
}

test "a long refuge has one mark on the map, and one in the key" {
  expect draw("river 1,1\nboardwalk 90 1,1 4,1\n0 0 0 0", 10).count(refuge_symbol().text()) == 2
}
