// Moves a map's symbols aside where they would hide each other.
import ./tenths { Spot, Tenths }

// The room that a symbol takes.
const symbol_width = tenths.of_pixels(22)
const symbol_height = tenths.of_pixels(28)

// A symbol that's moved keeps this much more room, so that the line to its place can be seen.
const margin = tenths.of_pixels(8)

// It isn't moved any further than this, or a large village's symbols would cover all the water.
const max_move = tenths.of_pixels(120)

// How far apart the spots that it may move to are.
const spacing = tenths.of_pixels(15)

fn are_apart(a: Spot, b: Spot, gap: Tenths) -> Bool {
  (a.x - b.x).abs() >= symbol_width + gap or (a.y - b.y).abs() >= symbol_height + gap
}

fn distance_squared(a: Spot, b: Spot) -> Int { (a.x - b.x).pow(2) + (a.y - b.y).pow(2) }

// Where to draw each symbol, in a map whose bottom right is `corner`. That's its own place, unless
// an earlier symbol is in the way. Then it's the nearest free spot, or none if there's none nearby.
pub fn spread(places: [Spot], corner: Spot) -> List<Spot?> {
  claim result.size == places.size

  // No two symbols that were given a spot overlap. The largest is 21 pixels wide and 27 high,
  // which is 210 by 270 tenths.
  claim every at, spot in result {
    every before in 0..at {
      if spot is some(own) and result[before] is some(other) {
        (own.x - other.x).abs() > 210 or (own.y - other.y).abs() > 270
      }
    }
  }

  var free = open_spots(places, corner), taken = List<Spot>(), spots = List<Spot?>()
  for at, place in places {
    invariant spots.size == at
    invariant every spot in spots {
      if spot is some(own) { taken.has(own) }
    }

    invariant every spot in free {
      every other in taken { are_apart(spot, other, 0) }
    }

    invariant every later, spot in spots {
      every before in 0..later {
        if spot is some(own) and spots[before] is some(other) { are_apart(own, other, 0) }
      }
    }

    is_clear = taken.all(other => are_apart(place, other, 0))
    found = if is_clear { some(place) } else { nearest(free, place) }
    if found is some(spot) {
      free.retain(other => are_apart(other, spot, margin))
      taken.push(spot)
    }

    spots.push(found)
  }

  spots
}

// The spots where a symbol would cover nobody's place.
fn open_spots(places: [Spot], corner: Spot) -> List<Spot> {
  var spots = List<Spot>()
  for y in spacing..corner.y by spacing {
    for x in spacing..corner.x by spacing {
      spot = Spot { x, y }
      if places.all(place => are_apart(spot, place, margin)) { spots.push(spot) }
    }
  }

  spots
}

fn nearest(free: [Spot], place: Spot) -> Spot? {
  claim if result is some(spot) { free.has(spot) }

  spot = try free.min_by(spot => distance_squared(spot, place))
  if distance_squared(spot, place) <= max_move * max_move { spot } else { none }
}
