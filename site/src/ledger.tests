import ./take { tumble }

// The hops are halfway at 1.075, 1.75 and 2.7625 seconds.
test "the total builds up as each hop is made" {
  ledger = Ledger(Clip { filmed: tumble(), direction: :forward })
  expect [0.0, 1.0, 1.1, 1.8, 2.7, 2.8].map(second => ledger.total_at(second)) == [0, 0, 4, 6, 6, 4]
  expect (ledger.fall, ledger.drift) == (3, 1)
  expect ledger.span() == (0, 6)
}

test "a backward clip's ledger is in the order that the player saw" {
  ledger = Ledger(Clip { filmed: tumble(), direction: :backward })
  expect [0.7, 0.8, 1.8, 3.5].map(second => ledger.total_at(second)) == [0, 2, 0, -4]
  expect (ledger.fall, ledger.drift) == (-3, -1)
  expect ledger.span() == (-4, 2)
}
