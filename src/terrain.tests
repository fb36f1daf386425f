// A small plain that's generated for the tests of maps.
import ./grid { Point }
import ./helpers { forecast_of, written }
import ./houses { Forecast }
import ./plain { Height }

pub type Step = Int where 0 <= it <= 8
pub type Side = Int where 1 <= it <= 5

// Heights go up by 50 cm, and the river is level with one of them or just above it, to make ties.
pub data Terrain {
  width: Side,
  rows: Side,
  ground: [Step; 25],
  river: u8,
  stage: Step,
  is_above: Bool,
}

pub fn Terrain.level(self) -> Height {
  50 * @stage + if @is_above { 1 } else { 0 }
}

pub fn Terrain.cell(self, spot: u8) -> Int { Int(spot) % (@width * @rows) }

pub fn Terrain.point(self, spot: u8) -> Point {
  Point { x: @cell(spot) % @width, y: @cell(spot) / @width }
}

pub fn Terrain.place(self, spot: u8) -> Text { written([@point(spot)]) }

pub fn Terrain.forecast(self, features: Str) -> Forecast {
  rows =
    @ground[..@width * @rows].chunks(@width).map(row => row.map(step => "{50 * step}").join(" "))
  forecast_of("river {@place(@river)}\n{features}\n{rows.join("\n")}")
}
