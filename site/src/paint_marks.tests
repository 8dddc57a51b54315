import ./clip { Clip }
import ./film { Film }
import ./ledger { Ledger }
import ./helpers/samples { tumble }

// Whether a trail, its arrowhead or a figure might cover this pixel. This isn't in helpers/, since
// `figures` is private.
pub fn is_marked(pixel: Point, entries: [Entry], second: F64, camera: Camera) -> Bool {
  begun = entries.filter(entry => entry.flight.progress(second) > 0.0)
  for entry in begun {
    for step in 0..=100 {
      at = camera.pixel(entry.flight.point(entry.flight.progress(second) * F64(step) / 100.0))
      if (at.x - pixel.x).hypot(at.y - pixel.y) < if step == 100 { 30.0 } else { 12.0 } {
        return true
      }
    }
  }

  figures(begun, second, camera)
    .any(it => (it.at.x - pixel.x).abs() < 56.0 and (it.at.y - pixel.y).abs() < 32.0)
}

// The hops are worth 4, 2 and -2 bits, and are halfway at 1.075, 1.75 and 2.7625 seconds.
test "a hop's figure is its own evidence, and not the total so far" {
  clip = Clip { filmed: tumble(), direction: :forward }
  (hops, second, text, color) =
    each((1, 1.1, "+4", "#ffc46b"), (2, 1.8, "+2", "#ffc46b"), (3, 2.8, "−2", "#b9a5ff"))
  shown = figures(Ledger(clip).entries[..hops], second, Film(clip).camera)
  expect shown.map(figure => "{figure.text} {figure.color}") == ["{text} {color}"]
}
