test "the best is the lowest threshold, and a game without one still counts as played" {
  var records = Records {}
  records.add(none)
  expect records == Records { games: 1, best: none }
  records.add(6.0)
  records.add(4.0)
  records.add(9.0)
  records.add(none)
  expect records == Records { games: 5, best: 4.0 }
}
