import ./helpers/samples { tumble }

test "a take's evidence is the sum of its hops'" {
  expect tumble().hops.map(hop => hop.evidence) == [4, 2, -2]
  expect tumble().evidence() == 4
  expect tumble().closing() == Bed { columns: [[1, 2, 3], [5, 4], [6]] }
}

test "a reversed take undoes the hops, last first" {
  expect tumble().reversed().hops == [
    Hop { move: Move { from: 1, to: 2 }, time: 0.125, evidence: 2 },
    Hop { move: Move { from: 2, to: 1 }, time: 0.5, evidence: -2 },
    Hop { move: Move { from: 1, to: 0 }, time: 0.75, evidence: -4 },
  ]
  expect tumble().reversed().opening() == tumble().closing()
  expect tumble().reversed().reversed() == tumble()
}

test "a grain that hops away and back leaves no evidence" {
  var jostle = Take(Bed { columns: [[1, 2], [3]] }, Water { lip: 0 })
  jostle.add(Move { from: 1, to: 0 }, 0.2)
  jostle.add(Move { from: 0, to: 1 }, 0.3)
  expect jostle.evidence() == 0
}
