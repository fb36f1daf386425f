// Splits a line into the runs that are out of the water, and those that are under it. Positions and
// distances are measured in cells, from the middle of the top left one.
import ./grid { Grid, trace }
import ./plain { Line }

pub data Position { x: F64, y: F64 }

// A cell that a line passes through, and how far along the line it enters and leaves.
data Crossing { cell: Int, from: F64, to: F64 }

// `distances` says how far along the line each bend is.
pub type Course { bends: List<Position>, distances: List<F64>, crossings: List<Crossing> }

// A part of a line, between two distances along it. It's cut at any end where another run begins.
pub data Run { is_dry: Bool, from: F64, to: F64, is_first: Bool, is_last: Bool }

pub fn Course.of(grid: Grid, line: Line) -> Course {
  points = line.points
  var distances: List<F64> = [0.0], crossings = List<Crossing>(), entered = 0.0
  for at in 1..points.size {
    (start, end) = (points[at - 1], points[at])
    (columns, rows) = ((end.x - start.x).abs(), (end.y - start.y).abs())
    length = (F64(columns).powi(2) + F64(rows).powi(2)).sqrt()
    var places = trace(start, end)
    if places[0] != start { places.reverse() }
    for next in 1..places.size {
      place = places[next - 1]
      share = if places[next].x != place.x {
        (F64((place.x - start.x).abs()) + 0.5) / F64(columns)
      } else {
        (F64((place.y - start.y).abs()) + 0.5) / F64(rows)
      }

      left = distances[at - 1] + share * length
      crossings.push(Crossing { cell: grid.cell_at(place), from: entered, to: left })
      entered = left
    }

    distances.push(distances[at - 1] + length)
  }

  last = points.size - 1
  crossings.push(Crossing { cell: grid.cell_at(points[last]), from: entered, to: distances[last] })
  Course {
    bends: points.map(point => Position { x: F64(point.x), y: F64(point.y) }),
    distances,
    crossings,
  }
}

pub fn Course.runs(self, is_dry: fn(Int) -> Bool) -> List<Run> {
  var runs = List<Run>(), done = 0
  for part in @crossings.chunks_by(crossing => is_dry(crossing.cell)) {
    runs.push(Run {
      is_dry: is_dry(part[0].cell),
      from: part[0].from,
      to: part[part.size - 1].to,
      is_first: done == 0,
      is_last: done + part.size == @crossings.size,
    })

    done += part.size
  }

  runs
}

// The corners to draw a run through. It stops `clearance` short of a cut, but keeps its middle.
pub fn Course.corners(self, run: Run, clearance: F64) -> List<Position> {
  trim = min(clearance, (run.to - run.from) / 2.0)
  from = if run.is_first { run.from } else { run.from + trim }
  to = if run.is_last { run.to } else { run.to - trim }
  var corners: List<Position> = [@position_at(from)]
  for at in @bends_before(from)..@bends_before(to) {
    if @distances[at] > from { corners.push(@bends[at]) }
  }

  corners.push(@position_at(to))
  corners
}

fn Course.bends_before(self, distance: F64) -> Int {
  @distances.partition_point(other => other < distance)
}

fn Course.position_at(self, distance: F64) -> Position {
  at = @bends_before(distance)
  if at == 0 { return @bends[0] }
  (start, end) = (@bends[at - 1], @bends[at])
  share = (distance - @distances[at - 1]) / (@distances[at] - @distances[at - 1])
  Position { x: start.x + share * (end.x - start.x), y: start.y + share * (end.y - start.y) }
}
