test "the best is the lowest threshold, and a game without one still counts as played" {
  var records = Records {}
  records.add(none, is_practice: false)
  expect records == Records { games: 1, best: none }
  records.add(6.0, is_practice: false)
  records.add(4.0, is_practice: false)
  records.add(9.0, is_practice: false)
  records.add(none, is_practice: false)
  expect records == Records { games: 5, best: 4.0 }
}

test "the last 200 ledges are remembered, and playing one again makes it the latest" {
  var records = Records {}
  for ledge in 1..=200 { expect not records.note_ledge(ledge) }

  expect records.note_ledge(1) and records.note_ledge(1)
  expect not records.note_ledge(201)
  expect records.ledges == List.filled_by(198, i => i + 3) + [1, 201]
}
