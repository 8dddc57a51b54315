import ./clip { Clip }
import ./film { Film }
import ./ledger { Ledger }
import ./take { tumble }

// The hops are worth 4, 2 and -2 bits, and are halfway at 1.075, 1.75 and 2.7625 seconds.
test "a hop's figure is its own evidence, and not the total so far" {
  clip = Clip { filmed: tumble(), direction: :forward }
  (hops, second, text, color) =
    each((1, 1.1, "+4", "#ffc46b"), (2, 1.8, "+2", "#ffc46b"), (3, 2.8, "−2", "#b9a5ff"))
  shown = figures(Ledger(clip).entries[..hops], second, Film(clip).camera)
  expect shown.map(figure => "{figure.text} {figure.color}") == ["{text} {color}"]
}
