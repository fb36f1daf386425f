// The promise about hollows, in terms of the lines that the teacher draws. Nothing here is run.
import ./flood { Flood, river_reaches }
import ./grid {
  Grid, Point, Route, covers, either_end, leads_to, number_of, passes_through, share_edge,
  stairs_follow_line,
}
import ./plain { Bank, Height, Plain }

part proofs/hollows

pub spec fn is_closed(outline: [Point]) -> Bool {
  outline.size > 0 and outline[0] == outline[outline.size - 1]
}

// Whether a straight line crosses the middle of the cell's row, to the left of the cell. A line
// counts at its upper end and not its lower, so an outline that bends there is counted rightly.
pub spec fn crosses_left_of(from: Point, to: Point, place: Point) -> Bool {
  (top, bottom) = if from.y <= to.y { (from, to) } else { (to, from) }
  top.y <= place.y < bottom.y
    and (bottom.x - top.x) * (place.y - top.y) < (place.x - top.x) * (bottom.y - top.y)
}

// Coming from the far left, each crossing of a closed outline leads into it or out of it.
pub spec fn is_inside(outline: [Point], place: Point) -> Bool {
  last = outline.size - 1
  last > 0
    and is_inside(outline[..last], place)
      != crosses_left_of(outline[last - 1], outline[last], place)
}

// Whether the outline is between the cell and the whole course of every river.
pub spec fn is_walled_off(plain: Plain, outline: [Point], place: Point) -> Bool {
  every river in plain.rivers {
    every source: Point {
      if covers(river.points, source) {
        covers(outline, source) or is_inside(outline, source) != is_inside(outline, place)
      }
    }
  }
}

// A ring of any shape keeps the river on its own side, until the river is above the crest.
pub proof fn a_ring_holds(plain: Plain, ring: Bank, place: Point, level: Height) {
  require plain.is_drawn(), plain.banks.has(ring), is_closed(ring.line.points)
  require plain.grid.has(place), is_walled_off(plain, ring.line.points, place)
  require level <= ring.crest
  claim if Flood.of(plain) returns flood { flood.depth(plain.grid.cell_at(place), level) == 0 }

  an_unbroken_wall_holds(plain, ring.line.points, place, level)
}

// Whether the ground, or an embankment that's drawn over it, is at least as high as the river.
pub spec fn is_high(plain: Plain, place: Point, level: Int) -> Bool {
  (plain.ground.get(number_of(plain.grid, place)) is some(ground) and ground >= level)
    or any bank in plain.banks { bank.crest >= level and covers(bank.line.points, place) }
}

// The outline may follow several embankments and high ground. It may also leave the map, so this
// covers an embankment that runs from one edge of the map to another.
pub proof fn an_unbroken_wall_holds(plain: Plain, outline: [Point], place: Point, level: Height) {
  require plain.is_drawn(), is_closed(outline)
  require plain.grid.has(place), is_walled_off(plain, outline, place)
  require every wall: Point {
    if plain.grid.has(wall) and covers(outline, wall) { is_high(plain, wall, level) }
  }

  claim if Flood.of(plain) returns flood { flood.depth(plain.grid.cell_at(place), level) == 0 }

  if Flood.of(plain) returns flood {
    wall_is_built(plain, flood.surface, outline, level)
    sources_are_outside(plain, flood.river, outline, place)
    no_route_crosses(plain.grid, flood.surface, flood.river, outline, place, level)
  }
}

// A check on the meaning of `is_inside`, which the claims above would say little without.
pub proof fn a_diamond_has_an_inside(place: Point) {
  spec diamond = [
    Point { x: 5, y: 0 },
    Point { x: 0, y: 5 },
    Point { x: -5, y: 0 },
    Point { x: 0, y: -5 },
    Point { x: 5, y: 0 },
  ]

  require place.x.abs() + place.y.abs() != 5

  claim is_inside(diamond, place) == (place.x.abs() + place.y.abs() < 5)
}
