import ./maps { draw_map, is_on_map, lines_on_map }
import ./svg { Picture }

test "the key says where each band starts" {
  for band in Band.all {
    expect band.label.starts_with("{band.from} to") or band.label == "over {band.from - 1} cm"
  }
}

test "a flat map of one cell can be drawn, wet or dry" {
  expect draw_map("river 1,1\n5", 5).contains("Water covers 0 of 1 cell.")
  expect draw_map("river 1,1\n5", 6).contains("Water covers 1 of 1 cell.")
}

test "a title can't break the picture" {
  expect draw_map("title <b>&\u{1}\nriver 1,1\n0", 0).contains("<title>&lt;b&gt;&amp;\u{fffd} with")
}

test "each house is listed once, with what has happened to it" {
  text = "river 1,1\npath 2,1 3,1\nhouse 2,1 150 Ada\nhouse 1,1 200 B&B\n0 50 300"
  for (level, ada) in [
    (50, "path dry"),
    (51, "path lost"),
    (150, "path lost"),
    (151, "path lost, floor wet"),
  ] {
    svg = draw_map(text, level)
    expect svg.count("Ada") == 1 and svg.contains(">Ada: {ada}<")
    expect svg.contains(">B&amp;B: no path<")
  }

  expect draw_map(text, 50).contains("Houses with no dry path: 1 of 2. Wet floors: 0.")
  expect draw_map(text, 151).contains("Houses with no dry path: 2 of 2. Wet floors: 1.")
}

test "a wet floor is shown even if a boardwalk still leads to the house" {
  svg = draw_map("river 1,1\nboardwalk 90 1,1 2,1\nhouse 1,1 40 Ada\n0 99", 41)
  expect svg.contains(">Ada: path dry, floor wet<")
  expect svg.count(Plight.floor_wet.color) == 3  // On the map, in the key and in the list.
}

test "a long name is shortened to fit its column" {
  expect shortened("é".repeat(28)) == "é".repeat(28)
  expect shortened("é".repeat(29)) == "é".repeat(27) + "…"
}

test "the key has the pink line only when a house or a refuge was moved" {
  for (neighbor, moved) in [
    ("", 0),
    ("house 2,1 9 Bo", 0),
    ("house 1,1 9 Bo", 1),
    ("path 1,1", 1),
  ] {
    svg = draw_map("river 1,1\nhouse 1,1 9 Ada\n{neighbor}\n0 0", 5)
    expect svg.count("From a crowded symbol to its place") == moved
    expect Picture.read(svg).all("line").size == 2 * moved
  }
}

test "the key gives each of its colors one meaning" {
  expect Set.of(Plight.all.map(plight => "{plight.color}")).size == Plight.all.size
  expect Set.of(Pen.all.map(pen => "{pen.color}")).size == Pen.all.size
}

test "every line is drawn, over the ground and under the houses, with paths on top of banks" {
  lines = "path 1,1 2,1\nbank 50 1,1 2,1\nboardwalk 70 1,2 2,2\nbank 60 2,2\npath 1,1 1,2"
  picture = Picture.read(draw_map("river 1,1\n{lines}\nhouse 1,1 90 Ada\n0 0\n0 0", 0))
  expect lines_on_map(picture).map(line => line.get("stroke"))
    == [Pen.bank, :bank, :path, :path, :boardwalk].map(pen => "{pen.color}")

  // The ground is layer 0, lines are 1 and houses are 2.
  layers = picture.shapes.filter(is_on_map).filter_map(shape => {
    if shape.is_cells() {
      some(0)
    } else if shape.tag.name == "polyline" {
      some(1)
    } else if shape.words == "1" {
      some(2)
    } else {
      none
    }
  })

  expect layers.is_sorted() and Set.of(layers).size == 3
}
