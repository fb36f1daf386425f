// Short ways for tests to write places and plains, and to run the program on a survey.
import ./flood { Flood }
import ./grid { Grid, Point }
import ./houses { Forecast }
import ./plain { Height, Line, Plain }
import ./survey

// This counts from 0, as the code does. A survey's places count from 1.
pub fn at(x: Int, y: Int) -> Point { Point { x, y } }

// The points as a survey gives them.
pub fn written(points: [Point]) -> Text {
  points.map(point => "{point.x + 1},{point.y + 1}").join(" ")
}

pub fn plain_of(width: Size, ground: [Height], river: Point = Point { x: 0, y: 0 }) -> Plain {
  grid = Grid { width, height: ground.size / width }
  Plain { grid, ground: copy ground, rivers: [Line.through(grid, [river])] }
}

// A survey's rows, for ground that's all at the gauge's zero.
pub fn flat_ground(width: Size, rows: Size) -> Text { ("0 ".repeat(width) + "\n").repeat(rows) }

pub fn flood_of(text: Str) -> Flood { Flood.of(survey.parse(text)) }

pub fn forecast_of(text: Str) -> Forecast { Forecast.of(survey.parse(text)) }
