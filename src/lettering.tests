test "words keep their size if they fit, and otherwise shrink no more than they have to" {
  expect size_to_fit(each("", "Heron watcher: path lost, floor wet"), 13.0, 350) == 13.0
  expect size_to_fit("W".repeat(35), 13.0, 350) == 10.0
  expect size_to_fit("ệ".repeat(50), 13.0, 350) == size_to_fit("e".repeat(50), 13.0, 350)
}
