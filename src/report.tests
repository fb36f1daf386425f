import ./plain { Height }
import ./survey

type Side = Int where 1 <= it <= 4

test "levels gives each cell's level exactly, in the ground's own layout" (
  ground: [Height; 16],
  width: Side,
  rows: Side,
) {
  heights = ground[..width * rows].chunks(width).map(row => row.map(height => "{height}").join(" "))
  flood = Flood.of(survey.parse("river {width},1\n{heights.join("\n")}"))
  wet_from = List.filled_by(width * rows, cell => flood.wet_from(cell))
  lines = levels(flood).lines().map(line => line.words().list().join(" "))
  expect lines.size == rows + 2
  expect lines[1] == "# The whole map is under water from {wet_from.max() else 0} cm."
  expect lines[2..] == wet_from.chunks(width).map(row => row.map(level => "{level}").join(" "))
}
