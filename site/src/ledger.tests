import ./bed { Bed, Move }
import ./take { Take }
import ./helpers/samples { played, tumble }

// The hops are halfway at 1.075, 1.75 and 2.7625 seconds.
test "the total builds up as each hop is made" {
  ledger = Ledger(Clip { filmed: tumble(), direction: :forward })
  expect [0.0, 1.0, 1.1, 1.8, 2.7, 2.8].map(second => ledger.total_at(second)) == [0, 0, 4, 6, 6, 4]
  expect (ledger.fall, ledger.drift) == (3, 1)
  expect ledger.span() == (0, 6)
}

test "a backward clip's ledger is in the order that the player saw" {
  ledger = Ledger(Clip { filmed: tumble(), direction: :backward })
  expect [0.7, 0.8, 1.8, 3.5].map(second => ledger.total_at(second)) == [0, 2, 0, -4]
  expect (ledger.fall, ledger.drift) == (-3, -1)
  expect ledger.span() == (-4, 2)
}

// The heights of all the grains, added up in steps.
fn height_of(still: Bed) -> Int {
  var steps = 0
  for column, grains in still.columns {
    for below in 0..grains.size { steps += 2 * below + column % 2 }
  }

  steps
}

test "a ledger's fall is the height that the grains lose from the first frame to the last" {
  for round in played(each(0..3), 6).rounds {
    shown = round.clip.shown()
    expect Ledger(round.clip).fall == height_of(shown.opening()) - height_of(shown.closing())
  }
}

// The current begins at gap 1. The grain falls three steps across gap 0, and one across gap 1.
test "only the hops in the current add to the drift" {
  var filmed = Take(Bed { columns: [[1, 2, 3, 4], [5], [6]] }, Water { lip: 1 })
  filmed.add(Move { from: 0, to: 1 }, 0.25)
  filmed.add(Move { from: 1, to: 2 }, 0.5)
  ledger = Ledger(Clip { filmed, direction: :forward })
  expect (ledger.fall, ledger.drift) == (4, 1)
}
