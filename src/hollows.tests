// Draws embankments in a survey of flat ground, and looks at when the water gets past them.
import math { pi }
import ./helpers { at, flat_ground, flood_of, written }

const side = 14

// A corner is never on the map's edge, so the river can get all the way around a ring.
type Coordinate = Int where 1 <= it <= side - 2
type Corners = List<(Coordinate, Coordinate)> where 3 <= it.size <= 9

fn bank(crest: Int, points: [Point]) -> Text { "bank {crest} {written(points)}\n" }

fn flood_with(features: Str) -> Flood { flood_of(features + flat_ground(side, side)) }

// Whether someone on the cell turns right around as they follow the ring with their eyes. That's
// on purpose a different way of finding the inside from the one that the proof uses.
fn surrounds(ring: [Point], place: Point) -> Bool {
  var turned = 0.0
  for i in 1..ring.size {
    a = at(ring[i - 1].x - place.x, ring[i - 1].y - place.y)
    b = at(ring[i].x - place.x, ring[i].y - place.y)
    turned += F64(a.x * b.y - a.y * b.x).atan2(F64(a.x * b.x + a.y * b.y))
  }

  turned.abs() > pi
}

fn expect_ring_to_hold(ring: [Point]) {
  flood = flood_with("river 1,1\n" + bank(300, ring))
  for y in 0..side {
    for x in 0..side {
      wet_from = flood.wet_from(y * side + x)
      if surrounds(ring, at(x, y)) { expect wet_from == 301 }
      if x == side - 1 or y == side - 1 { expect wet_from == 1 }
    }
  }
}

test "a ring of any shape holds until it's topped, even if it crosses itself" (corners: Corners) {
  points = corners.map(((x, y)) => at(x, y))
  expect_ring_to_hold(points + [points[0]])
}

test "a four-sided ring holds at each tilt, drawn either way around" {
  for a in 1..side - 2 {
    for b in 1..side - 2 {
      ring = [at(a, 1), at(12, b), at(13 - a, 12), at(1, 13 - b), at(a, 1)]
      expect surrounds(ring, at(6, 6)) or surrounds(ring, at(7, 6))
      expect_ring_to_hold(ring)
      expect_ring_to_hold(ring.reversed())
    }
  }
}

test "a ring of several embankments is as good as the lowest, and no good with one left out" {
  north = bank(300, [at(1, 6), at(6, 1), at(12, 6)])
  south = bank(200, [at(1, 6), at(7, 12), at(12, 6)])
  expect flood_with("river 1,1\n" + north + south).wet_from(6 * side + 6) == 201
  expect flood_with("river 1,1\n" + north).wet_from(6 * side + 6) == 1
}

test "a ring around the river keeps it in" {
  flood = flood_with("river 7,5\n" + bank(300, [at(1, 6), at(6, 1), at(12, 7), at(1, 6)]))
  expect flood.wet_from(3 * side + 6) == 1
  expect flood.wet_from(0) == 301
}
