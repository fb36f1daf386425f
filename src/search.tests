test "a route costs as much as its worst cell" {
  expect least_costs(Grid { width: 5, height: 1 }, [2, 1, 7, 3, 9], [0]) == [2, 2, 7, 7, 9]
}

test "a long cheap route beats a short dear one" {
  costs: List<Int?> = [0, 9, 1, 2, 9, 2, 2, 3, 2]
  expect least_costs(Grid { width: 3, height: 3 }, costs, [0]) == [0, 9, 3, 2, 9, 3, 2, 3, 3]
}

test "each cell is reached from the start that suits it" {
  expect least_costs(Grid { width: 1, height: 5 }, [5, 1, 8, 1, 2], [0, 4, 0]) == [5, 5, 8, 2, 2]
}

test "a cell without a cost blocks the way, even at a start or a corner" {
  grid = Grid { width: 2, height: 2 }
  expect least_costs(grid, [1, none, none, 1], [0]) == [1, none, none, none]
  expect least_costs(grid, [none, 1, 1, 1], [0]) == [none, none, none, none]
  expect least_costs(grid, [1, 1, 1, 1], []) == [none, none, none, none]
}
