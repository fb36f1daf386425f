import ./survey

fn draw(text: Str, level: Height) -> Text {
  plain = survey.parse(text)
  depth_map(plain, Flood.of(plain), level)
}

test "water is colored by its depth, and a hollow that it can't reach is marked as dry" {
  svg = draw("river 1,1\n0 0 90 300 20\n0 99 100 300 20", 100)
  expect svg.contains("fill='#68aee0' d='M0 0h2v1h-2zM0 1h1v1h-1z'")
  expect svg.contains("fill='#cfeaf7' d='M2 0h1v1h-1zM1 1h1v1h-1z'")
  expect svg.contains("fill='#f6d47c' d='M4 0h1v1h-1zM4 1h1v1h-1z'")
  expect svg.contains("Water covers 5 of 10 cells.")
}

test "the key says where each band starts" {
  for band in Band.all {
    expect band.label.starts_with("{band.from} to") or band.label == "over {band.from - 1} cm"
  }
}

test "a flat map of one cell can be drawn, wet or dry" {
  expect draw("river 1,1\n5", 5).contains("Water covers 0 of 1 cell.")
  expect draw("river 1,1\n5", 6).contains("Water covers 1 of 1 cell.")
}

test "a title can't break the picture" {
  expect draw("title <b>&\u{1}\nriver 1,1\n0", 0).contains("<title>&lt;b&gt;&amp;\u{fffd} with")
}

test "a boardwalk or an embankment turns to dots once the river is above it" {
  text = "river 1,1\n{each("boardwalk", "bank")} 80 2,1 3,1\n0 0 0"
  expect draw(text, 80).contains("points='420.0,140.0 420.0,140.0 700.0,140.0'")
  expect not draw(text, 80).contains("url(#wet)")
  expect draw(text, 81).contains("url(#wet)")
}
