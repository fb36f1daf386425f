import ./survey

test "the gauge reaches the highest floor, and grows for a river that's beyond it" {
  forecast = Forecast.of(survey.parse("river 1,1\nhouse 1,1 420 Ada\n0"))
  expect scale_for(forecast, each(0, 100, 449)) == Scale { low: 0, high: 450, step: 50 }
  expect scale_for(forecast, 700) == Scale { low: 0, high: 800, step: 100 }
  expect scale_for(forecast, -20) == Scale { low: -50, high: 450, step: 50 }
  expect draw(forecast, 300, 450).text().contains(`y="150" width="24" height="300"`)
}

test "the water is always on the gauge" (level: Height, floor: Height) {
  forecast = Forecast.of(survey.parse("river 1,1\nhouse 1,1 {floor} Ada\n{floor}"))
  expect 0 <= scale_for(forecast, level).y(level, 500) <= 500
}
