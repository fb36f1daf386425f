import ./helpers { forecast_of }
import ./picture
import ./svg { Picture }

test "the gauge reaches the highest floor, and grows for a river that's beyond it" {
  forecast = forecast_of("river 1,1\nhouse 1,1 420 Ada\n0")
  expect scale_for(forecast, each(0, 100, 449)) == Scale { low: 0, high: 450, step: 50 }
  expect scale_for(forecast, 700) == Scale { low: 0, high: 800, step: 100 }
  expect scale_for(forecast, -20) == Scale { low: -50, high: 450, step: 50 }
  expect draw(forecast, 300, 450).text().contains(`y="150" width="24" height="300"`)
}

test "the water is always on the gauge" (level: Height, floor: Height) {
  forecast = forecast_of("river 1,1\nhouse 1,1 {floor} Ada\n{floor}")
  expect 0 <= scale_for(forecast, level).y(level, 500) <= 500
}

test "the map's gauge reads the river's level" (level: Height, floor: Height) {
  forecast = forecast_of("river 1,1\nhouse 1,1 {floor} Ada\n{floor}")
  map = Picture.read(picture.depth_map(forecast, level))
  parts = map.symbol_for("cm")
  [staff, water, _] = parts.filter(part => part.tag.name == "rect") else panic("there's no staff")
  numbers = parts.filter(part => part.tag.name == "text")
  (low, high) = (numbers[0].value(), numbers[numbers.size - 1].value())
  expect 2 <= numbers.size <= scale.max_steps + 1 and low <= F64(level) < high

  // Positions are in whole pixels, so each may be up to one from where it belongs.
  for number in numbers {
    y = staff.number("height") * (high - number.value()) / (high - low)
    expect (number.number("y") - 4.0 - y).abs() < 1.0
    expect parts.any(tick => tick.get("d") == "M-29 {number.number("y") - 4.0}h17")
  }

  expect (water.number("y") - staff.number("height") * (high - F64(level)) / (high - low)).abs()
    < 1.0
  expect water.number("y") + water.number("height") == staff.number("height")
  expect parts.any(pointer => pointer.get("d").starts_with("M2 {water.number("y")}l"))
}
