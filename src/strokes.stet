// Draws a map's embankments and footpaths.
import markup
import ./course { Course }
import ./flood { Flood }
import ./grid { Grid }
import ./layout { cell_size, spot_at }
import ./palette
import ./plain { Bank, Footpath, Height, Line }
import ./walking { footpaths_wet_from }

// How each kind of line is drawn. The width and dashes are in pixels.
pub table Pen | color: Str    | width: F64 | dashes: Str {
  bank        | "#9c7a50"     | 8.0        | "none"
  path        | "#3b2c1e"     | 2.0        | "none"
  boardwalk   | "#7d3c98"     | 5.0        | "none"
  dot         | palette.white | 2.2        | "0.1 7"
  dot_rim     | "#27496b"     | 4.0        | "0.1 7"
}

pub fn draw_banks(flood: Flood, banks: [Bank], level: Height) -> List<Html> {
  parts = banks.flat_map(bank => {
    strokes_of(flood.grid, bank.line, :bank, cell => level < flood.wet_from(cell))
  })

  stack(parts)
}

pub fn draw_footpaths(flood: Flood, footpaths: [Footpath], level: Height) -> List<Html> {
  // The highest footpath in a cell counts for all of them, as it does for walkers.
  wet_from = footpaths_wet_from(flood, footpaths)
  parts = footpaths.flat_map(footpath => {
    pen = if footpath.deck is none { Pen.path } else { Pen.boardwalk }
    strokes_of(
      flood.grid,
      footpath.line,
      pen,
      cell => level < (wet_from[cell] else panic("it has a footpath")),
    )
  })

  stack(parts)
}

// A part of a line, which has no pen if it's under water.
data Stroke { pen: Pen?, points: Text }

// A line turns to dots where it's under water. That goes by the cells that it runs through, and not
// by those that the pen spills onto.
fn strokes_of(grid: Grid, line: Line, pen: Pen, is_dry: fn(Int) -> Bool) -> List<Stroke> {
  course = Course.of(grid, line)
  course.runs(is_dry).map(run => {
    // A pen's round tip stops a pixel short of the next run.
    width = if run.is_dry { pen.width } else { Pen.dot_rim.width }
    corners = course.corners(run, clearance: (width / 2.0 + 1.0) / cell_size(grid))
    Stroke {
      pen: if run.is_dry { pen } else { none },
      points: corners.map(corner => spot_at(grid, corner).coordinates()).join(" "),
    }
  })
}

// Dots go under all that's dry, and a path goes under a boardwalk, whatever the survey's order.
fn stack(parts: [Stroke]) -> List<Html> {
  parts
    .sorted_by(part => (part.pen is not none, part.pen == :boardwalk))
    .map(part => if part.pen is some(pen) { pen.draw(part.points) } else { dots(part.points) })
}

// White dots with a dark rim show on every depth of water.
pub fn dots(points: Str) -> Html { "{Pen.dot_rim.draw(points)}{Pen.dot.draw(points)}" }

pub fn Pen.draw(self, points: Str) -> Html {
  "<polyline points='{points}' fill='none' stroke='{@color}' stroke-width='{@width}' stroke-dasharray='{@dashes}' stroke-linecap='round' stroke-linejoin='round'/>\n"
}
