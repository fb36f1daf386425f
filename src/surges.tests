import ./helpers { flood_of }

fn surges_of(text: Str) -> List<Surge> { find(flood_of(text)) }

test "a flood is sudden only if it's more than 50 cm deep" {
  expect surges_of("river 1,1\n0 100 51") == []
  expect surges_of("river 1,1\n0 100 50")
    == [Surge { level: 101, cell_count: 2, depth: 51, inlets: [1] }]
}

test "an embankment is part of the stretch, and its depth is over the crest" {
  expect surges_of("river 1,1\nbank 300 2,1\n0 -90 40 40")
    == [Surge { level: 301, cell_count: 3, depth: 261, inlets: [1] }]
}

test "water enters on the river's course, though nothing beside it was wet" {
  expect surges_of("river 2,1\n-20 100")
    == [Surge { level: 101, cell_count: 2, depth: 121, inlets: [1] }]
}

test "stretches that touch at a corner are apart, and go by their first cells, not their deepest" {
  text = """
    river 1,1
      0 100 100 100
    100 900 900 100
     10  10 900 100
    900 900  20 100
    """
  expect surges_of(text) == [
    Surge { level: 101, cell_count: 7, depth: 81, inlets: [1] },
    Surge { level: 101, cell_count: 3, depth: 91, inlets: [4] },
  ]
}
