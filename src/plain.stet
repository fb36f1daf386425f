// What the teacher knows about the river plain.
import ./grid { Grid, Point, covers, is_drawing, number_of }

pub const lowest_height = -1_000_000_000

// Whole centimeters above the gauge's zero. The range is only there to rule out overflow.
pub type Height = Int where lowest_height <= it <= 1_000_000_000

// The points that a line was drawn through, and the cells that it covers.
pub data Line { points: List<Point>, cells: List<Int> }

pub spec fn Line.is_drawn_on(self, grid: Grid) -> Bool {
  opaque
  @points.size > 0 and is_drawing(grid, @points, @cells)
}

pub fn Line.through(grid: Grid, points: [Point]) -> Line {
  require not points.is_empty()
  claim result.points == points and result.is_drawn_on(grid)

  Line { points: copy points, cells: grid.cells_along(points) }
}

pub data Bank { crest: Height, line: Line }

// A footpath with a deck is a boardwalk or a bridge. Water passes under it.
pub data Footpath { deck: Height?, line: Line }

pub data House { name: Text, place: Point, floor: Height }

// A refuge with a floor stands on stilts. Water passes under it.
pub data Refuge { place: Point, floor: Height? = none }

pub data Plain {
  title: Text = "River plain",
  grid: Grid,
  ground: List<Height>,
  rivers: List<Line>,
  banks: List<Bank> = [],
  footpaths: List<Footpath> = [],
  refuges: List<Refuge> = [],
  houses: List<House> = [],
}

// Whether there's a height for each cell, and each line has the cells that its points call for.
pub spec fn Plain.is_drawn(self) -> Bool {
  @ground.size == @grid.width * @grid.height
    and (every river in @rivers { river.is_drawn_on(@grid) })
    and (every bank in @banks { bank.line.is_drawn_on(@grid) })
    and every footpath in @footpaths { footpath.line.is_drawn_on(@grid) }
}

// Whether each floor is on the map above its ground, and each refuge is on a footpath.
pub spec fn Plain.is_well_placed(self) -> Bool {
  (every house in @houses {
    @grid.has(house.place)
      and @ground.get(number_of(@grid, house.place)) is some(ground)
      and ground <= house.floor
  })
    and every refuge in @refuges {
      @grid.has(refuge.place)
        and (any footpath in @footpaths { footpath.line.cells.has(number_of(@grid, refuge.place)) })
        and if refuge.floor is some(floor) {
          @ground.get(number_of(@grid, refuge.place)) is some(ground) and ground <= floor
        }
    }
}

// Whether each floor is at least as high as every embankment that's drawn over its cell.
pub spec fn Plain.floors_clear_banks(self) -> Bool {
  (every house in @houses {
    every bank in @banks {
      if covers(bank.line.points, house.place) { bank.crest <= house.floor }
    }
  })
    and every refuge in @refuges {
      every bank in @banks {
        if refuge.floor is some(floor) and covers(bank.line.points, refuge.place) {
          bank.crest <= floor
        }
      }
    }
}

// The height of each cell, with the embankments built on it.
pub fn Plain.surface(self) -> List<Height> {
  claim result.size == @ground.size
  claim every cell, height in result {
    height >= @ground[cell] and every bank in @banks {
      if bank.line.cells.has(cell) { height >= bank.crest }
    }
  }

  claim every cell, height in result {
    height == @ground[cell]
      or any bank in @banks { bank.line.cells.has(cell) and height == bank.crest }
  }

  var surface = copy @ground
  for bank in @banks {
    for cell in bank.line.cells { surface[cell] = max(surface[cell], bank.crest) }
  }

  surface
}

pub fn Plain.river_cells(self) -> List<Int> {
  claim every cell: Int {
    result.has(cell) == any river in @rivers { river.cells.has(cell) }
  }

  @rivers.flat_map(river => copy river.cells)
}
