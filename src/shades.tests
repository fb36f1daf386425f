import ./helpers { flood_of }

fn shades_of(text: Str, level: Height) -> List<Shade> { shades(flood_of(text), level) }

test "the band changes at the depths that the key gives" {
  depths = [1, 15, 16, 50, 51, 100, 101, 200, 201, 350, 351]
  bands: List<Band> = [
    :ankle,
    :ankle,
    :knee,
    :knee,
    :waist,
    :waist,
    :head,
    :head,
    :overhead,
    :overhead,
    :deepest,
  ]
  expect shades_of("river 1,1\n" + depths.map(depth => "{-depth}").join(" "), 0)
    == bands.map(band => Shade.water(band))
}

test "ground is only called lower than the river if it's at least a centimeter lower" {
  expect shades_of("river 1,1\n0 150 99 100", 100)
    == [:water(:waist), :land(15), :sheltered, :land(10)]
}

test "dry land runs from the first color to the last" {
  expect shades_of("river 1,1\n-1000000000 0 1000000000", -1_000_000_000)
    == [:land(0), :land(7), :land(15)]
}

test "no two shades have the same color" {
  colors = Band.all.map(band => "{band.color}") + land_colors + ["{sheltered_color}"]
  expect Set.of(colors).size == colors.size
}
