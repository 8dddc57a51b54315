// Paints each hop's trail and its evidence over a frame. The pen is set to draw in pixels.
import browser
import ./camera { Camera }
import ./ledger { Entry }
import ./motion { Point }
import ./wording

// A hop's figure shows for this many seconds after its grain is halfway.
const figure_seconds = 0.55
const trail_steps = 16

data Figure { text: Text, color: Text, at: Point }

pub fn paint_marks(pen: CanvasRenderingContext2D, entries: [Entry], second: F64, camera: Camera) {
  pen.save()
  pen.reset_transform()
  begun = entries.filter(entry => entry.flight.progress(second) > 0.0)
  paint_trails(pen, begun, second, camera)
  for figure in figures(begun, second, camera) { paint_figure(pen, figure) }

  pen.restore()
}

// Where two figures would overlap, the newer one is shown.
fn figures(entries: [Entry], second: F64, camera: Camera) -> List<Figure> {
  var shown = List<Figure>()
  for entry in reverse entries {
    at = figure_place(entry, camera)
    is_crowded = shown.any(it => (it.at.x - at.x).abs() < 90.0 and (it.at.y - at.y).abs() < 56.0)
    if is_crowded or second >= entry.flight.middle + figure_seconds { continue }
    shown.push(Figure { text: wording.signed(entry.evidence), color: color_of(entry.evidence), at })
  }

  shown
}

fn color_of(evidence: Int) -> Str {
  if evidence > 0 { "#ffc46b" } else if evidence < 0 { "#b9a5ff" } else { "#cbd5e1" }
}

// A dark edge keeps an amber trail clear of amber grains. All the edges go down first, so that none
// cuts into another trail.
fn paint_trails(pen: CanvasRenderingContext2D, entries: [Entry], second: F64, camera: Camera) {
  pen.line_cap = :round
  pen.line_join = :round
  pen.stroke_style = "rgb(11 16 27 / 0.7)"
  pen.line_width = 11
  for entry in entries { stroke_trail(pen, entry, second, camera) }

  pen.line_width = 5
  for entry in entries {
    pen.stroke_style = color_of(entry.evidence)
    stroke_trail(pen, entry, second, camera)
  }
}

fn stroke_trail(pen: CanvasRenderingContext2D, entry: Entry, second: F64, camera: Camera) {
  progress = entry.flight.progress(second)
  pen.begin_path()
  for step in 0..=trail_steps {
    at = camera.pixel(entry.flight.point(progress * F64(step) / F64(trail_steps)))
    pen.line_to(at.x, at.y)
  }

  trace_arrowhead(pen, entry, progress, camera)
  pen.stroke()
}

fn trace_arrowhead(pen: CanvasRenderingContext2D, entry: Entry, progress: F64, camera: Camera) {
  tip = camera.pixel(entry.flight.point(progress))
  behind = camera.pixel(entry.flight.point(progress * 0.95))
  back = (behind.y - tip.y).atan2(behind.x - tip.x)
  for angle in [back - 0.5, back + 0.5] {
    pen.move_to(tip.x, tip.y)
    pen.line_to(tip.x + 20.0 * angle.cos(), tip.y + 20.0 * angle.sin())
  }
}

fn figure_place(entry: Entry, camera: Camera) -> Point {
  middle = camera.pixel(entry.flight.point(0.5))
  Point { x: middle.x, y: max(middle.y - 0.5 * camera.scale() - 30.0, 34.0) }
}

fn paint_figure(pen: CanvasRenderingContext2D, figure: Figure) {
  at = figure.at
  width = 30.0 + 24.0 * F64(figure.text.char_count())
  pen.fill_style = "rgb(11 16 27 / 0.85)"
  pen.begin_path()
  pen.round_rect(at.x - width / 2.0, at.y - 28.0, width, 56, 28)
  pen.fill()
  pen.font = "600 40px system-ui, sans-serif"
  pen.text_align = :center
  pen.text_baseline = :middle
  pen.fill_style = figure.color
  pen.fill_text(figure.text, at.x, at.y + 2.0)
}
