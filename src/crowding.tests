const corner = Spot { x: 8400, y: 5600 }

test "a crowd fills the spots near it, and leaves the rest of the map clear" {
  (middle, loner) = (Spot { x: 4000, y: 3000 }, Spot { x: 4400, y: 3000 })
  spots = spread(List.filled(200, middle) + [loner], corner)
  expect spots[0] == middle and spots[200] == loner
  expect spots[..20].all(spot => spot is not none) and spots[199] is none
  for spot in spots.filter_map(spot => spot) {
    expect (spot.x - middle.x).pow(2) + (spot.y - middle.y).pow(2) <= 1200 * 1200
  }
}
