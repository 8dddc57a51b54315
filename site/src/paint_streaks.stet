// Paints the streak of a grain that's in the air. The pen is set to draw in grains.
import browser
import ./film { Streak, streak_reach }
import ./motion { Point }

// A streak is built up from faint strokes, each reaching farther from the grain than the last.
const strokes = 18
const stroke_opacity = 0.09

// With more grains than this in the air, their streaks are fainter, so that they don't smear.
const uncrowded = 4

// `crowd` is how many streaks the frame has. The path's two ends have to be painted alike, since
// it's listed in the order that it was filmed.
pub fn paint_streak(pen: CanvasRenderingContext2D, streak: Streak, color: Str, crowd: Int) {
  // A short streak has to be broad to show around its grain, and a long one tapers.
  tip_width = max(1.45 - 0.28 * streak.length(), 0.4)
  pen.save()
  pen.line_cap = :round
  pen.line_join = :round
  pen.stroke_style = color
  pen.global_alpha = stroke_opacity * min(F64(uncrowded) / F64(crowd), 1.0).sqrt()
  for stroke in 1..=strokes {
    share = F64(stroke) / F64(strokes)
    pen.line_width = 1.0 + (tip_width - 1.0) * share
    pen.begin_path()
    for point in middle_of(streak, share) { pen.line_to(point.x, point.y) }

    pen.stroke()
  }

  pen.restore()
}

// The part of a streak's path that reaches this share of the way to each of its ends.
fn middle_of(streak: Streak, share: F64) -> List<Point> {
  List.filled_by(streak.path.size, step => {
    place = F64(streak_reach) + share * F64(step - streak_reach)
    before = place.floor().to_int_clamped(0, streak.path.size - 2)
    (from, to, part) = (streak.path[before], streak.path[before + 1], place - F64(before))
    Point { x: from.x + (to.x - from.x) * part, y: from.y + (to.y - from.y) * part }
  })
}
