import ./helpers { forecast_of }
import ./model { Village }

fn cuts_of(text: Str) -> List<List<Int>> { find(forecast_of(text)).map(cut => copy cut.value) }

test "a footpath that's wet under the house is cut there alone, and a house with none has no cut" {
  expect cuts_of("river 1,1\npath 2,1 4,1\nhouse 2,1 90 Ada\nhouse 1,1 90 Bo\n0 50 50 300")
    == [[1], []]
}

test "along a lane with equal dips, each house is cut at the dip on its refuge's side" {
  houses = "house 2,1 300 Ada\nhouse 4,1 300 Bo\nhouse 5,1 300 Cy"
  expect cuts_of("river 1,1 7,1\npath 1,1 7,1\n{houses}\n50 200 50 200 200 50 300")
    == [[2], [5], [5]]
}

test "a flooded loop is blamed only if it led around the island a centimeter lower" {
  for (ford, cut) in [(49, 1), (50, 2)] {
    text = """
      river 1,1 3,1 3,3 1,3 1,1
      path 1,1 3,1 3,3 1,3 1,1
      house 1,1 300 Ada
      200   50   300
       50    0   200
      200 {ford} 200
      """
    expect cuts_of(text)[0] == [1, 3][..cut]
  }
}

test "a cell with the island on several sides is named once" {
  text = "river 2,2\npath 1,2 1,1 3,1 3,2\npath 2,2 2,3\nhouse 1,1 300 Ada"
  expect cuts_of("{text}\n200 200 200\n200 50 200\n0 300 0") == [[4]]
}

test "each path is cut where the slow model says" (village: Village) {
  forecast = forecast_of(village.survey())
  for at, cut in find(forecast) {
    lost = forecast.outlooks[at].path_lost else continue
    expect cut.value == village.cut(village.homes()[at], lost)
  }
}

test "each cut goes under at that very mark, and no way avoided them all" (village: Village) {
  forecast = forecast_of(village.survey())
  for at, cut in find(forecast) {
    lost = forecast.outlooks[at].path_lost else continue
    (before, after) = (village.walkable(lost - 1), village.walkable(lost))
    expect cut.all(cell => before.has(cell) and not after.has(cell))
    expect not village.with_way(lost - 1, cut).has(village.homes()[at])
  }
}
