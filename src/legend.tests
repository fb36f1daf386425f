import ./helpers { at }
import ./maps { draw_map }
import ./svg { Picture }

test "the key says where each band starts" {
  for band in Band.all {
    expect band.label.starts_with("{band.from} to") or band.label == "over {band.from - 1} cm"
  }
}

test "the key shows dry land from the color of the lowest to that of the highest" {
  picture = Picture.read(draw_map("river 1,1\n0 900", 0))
  stripes = picture.symbol_for("Dry land, from low to high").sorted_by(stripe => stripe.number("x"))
  expect picture.colors_at(picture.middle(at(0, 0))) == [stripes[0].get("fill")]
  expect picture.colors_at(picture.middle(at(1, 0))) == [stripes[stripes.size - 1].get("fill")]
}

test "the key has the pink line only when a house or a refuge was moved" {
  for (neighbor, moved) in [
    ("", 0),
    ("house 2,1 9 Bo", 0),
    ("house 1,1 9 Bo", 1),
    ("path 1,1", 1),
  ] {
    svg = draw_map("river 1,1\nhouse 1,1 9 Ada\n{neighbor}\n0 0", 5)
    expect svg.count("From a crowded symbol to its place") == moved
    expect Picture.read(svg).all("line").size == 2 * moved
  }
}

test "the key gives each of its colors one meaning" {
  expect Set.of(Plight.all.map(plight => "{plight.color}")).size == Plight.all.size
  expect Set.of(Pen.all.map(pen => "{pen.color}")).size == Pen.all.size
}

test "each house is listed once, with what has happened to it" {
  text = "river 1,1\npath 2,1 3,1\nhouse 2,1 150 Ada\nhouse 1,1 200 B&B\n0 50 300"
  for (level, ada) in [
    (50, "path dry"),
    (51, "path lost"),
    (150, "path lost"),
    (151, "path lost, floor wet"),
  ] {
    svg = draw_map(text, level)
    expect svg.count("Ada") == 1 and svg.contains(">Ada: {ada}<")
    expect svg.contains(">B&amp;B: no path<")
  }

  expect draw_map(text, 50).contains("Houses with no dry path: 1 of 2. Wet floors: 0.")
  expect draw_map(text, 151).contains("Houses with no dry path: 2 of 2. Wet floors: 1.")
}

test "a wet floor is shown even if a boardwalk still leads to the house" {
  svg = draw_map("river 1,1\nboardwalk 90 1,1 2,1\nhouse 1,1 40 Ada\n0 99", 41)
  expect svg.contains(">Ada: path dry, floor wet<")
  expect svg.count(Plight.floor_wet.color) == 3  // On the map, in the key and in the list.
}

test "a long name is shortened to fit its column" {
  expect shortened("é".repeat(28)) == "é".repeat(28)
  expect shortened("é".repeat(29)) == "é".repeat(27) + "…"
}
