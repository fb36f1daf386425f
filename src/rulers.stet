// Numbers a map's columns along its bottom edge, and its rows along its right.
import markup
import ./grid { Grid }
import ./lettering { room_for }
import ./tenths { Spot, Tenths }

// These are in pixels. The numbers stand far enough out to clear a house on the map's edge.
const font_size = 11
const tick_length = 5
const row_offset = 12
const column_baseline = 18
const min_gap = 12

// The columns or rows to number, out of `count`. They go in the finest step of 1, 2 or 5 times a
// power of ten that leaves a gap between numbers that take `room` pixels each.
fn numbered(count: Int, cell_size: F64, room: Int) -> List<Int> {
  var power = 1
  while power <= count {
    for step in [power, 2 * power, 5 * power] {
      if step <= count and F64(step) * cell_size >= F64(room + min_gap) {
        return List.filled_by(count / step, at => (at + 1) * step)
      }
    }

    power *= 10
  }

  [1]
}

// `moved` has the spots that crowded houses and refuges were moved to. One of those may be off the
// plain, and then the numbers stand beyond it, on longer ticks.
pub data Rulers { grid: Grid, cell_size: F64, moved: List<Spot> }

fn Rulers.right(self) -> F64 { F64(@grid.width) * @cell_size }

fn Rulers.bottom(self) -> F64 { F64(@grid.height) * @cell_size }

fn Rulers.middle_of(self, number: Int) -> F64 { (F64(number) - 0.5) * @cell_size }

fn Rulers.rows(self) -> List<Int> { numbered(@grid.height, @cell_size, font_size) }

// How many pixels past an edge the furthest symbol stands.
fn Rulers.overhang(self, edge: F64, coordinate: fn(Spot) -> Tenths) -> Int {
  furthest = @moved.map(coordinate).max() else return 0
  max(whole(tenths.to_pixels(furthest) - edge), 0)
}

fn whole(pixels: F64) -> Int {
  pixels.round().to_int() else panic("a map has a finite size")
}

// How far the rows' numbers reach from the map's left edge.
pub fn Rulers.reach(self) -> Int {
  last = @rows().last() else panic("at least one row is numbered")
  whole(@right()) + @overhang(@right(), spot => spot.x) + row_offset + room_for("{last}", font_size)
}

// The map's top left corner is at 0,0.
pub fn Rulers.draw(self) -> Html {
  var numbers = List<Html>()
  down = @overhang(@bottom(), spot => spot.y)
  for column in numbered(@grid.width, @cell_size, room_for("{@grid.width}", font_size)) {
    number: Html = "<text y='{down + column_baseline}' text-anchor='middle'>{column}</text>"
    numbers.push(with_tick(@middle_of(column), @bottom(), "v{down + tick_length}", number))
  }

  across = @overhang(@right(), spot => spot.x)
  for row in @rows() {
    number: Html = "<text x='{across + row_offset}' y='4'>{row}</text>"
    numbers.push(with_tick(@right(), @middle_of(row), "h{across + tick_length}", number))
  }

  "<g font-size='{font_size}'>{numbers}</g>"
}

fn with_tick(x: F64, y: F64, tick: Str, number: Html) -> Html {
  "<g transform='translate({x.to_fixed(1)} {y.to_fixed(1)})'><path d='M0 0{tick}' stroke='#7d8890'/>{number}</g>\n"
}
