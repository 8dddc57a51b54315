// Gap 0 is on the brink, and gap 1 is in the plunge pool.
const at_lip = Water { lip: 0 }

// These gaps are all far behind the lip, so there's no current.
const behind_lip = Water { lip: 9 }

const steps = Bed { columns: [[1, 2, 3, 4], [5], [6]] }

test "a fall is as likely as the gap allows, and each step of a climb halves the chance" {
  expect at_lip.rarity(steps, Move { from: 0, to: 1 }) == 1

  // From height 0 to height 3, against the current.
  expect at_lip.rarity(steps, Move { from: 2, to: 1 }) == 4

  // From height 1 to height 2, which the current makes up for.
  expect at_lip.rarity(steps, Move { from: 1, to: 2 }) == 0
}

test "a hop's evidence is the steps that it falls, and one more if it goes with the current" {
  expect behind_lip.evidence(steps, Move { from: 0, to: 1 }) == 3
  expect at_lip.evidence(steps, Move { from: 0, to: 1 }) == 4
  expect at_lip.evidence(steps, Move { from: 1, to: 2 }) == 0
  expect at_lip.evidence(steps, Move { from: 1, to: 0 }) == -8
}

test "the current runs for twenty gaps from the lip" {
  water = Water { lip: 5 }
  expect [4, 5, 24, 25].map(gap => water.has_current(gap)) == [false, true, true, false]
}
