// The part of the scene that fills the canvas.
import ./falls
import ./motion { Point, column_width }

// The canvas's size in pixels. The style sheet scales it to fit the page.
pub const pixels_wide = 1600.0
pub const pixels_high = 1000.0

// `left` and `bottom` are the corner of the view, and all three are in grains.
pub data Camera { left: F64, bottom: F64, width: F64 }

pub const wide_shot = Camera { left: 0.0, bottom: -2.0, width: F64(falls.width) * column_width }

pub fn Camera.height(self) -> F64 { @width * pixels_high / pixels_wide }

// Pixels to a grain.
pub fn Camera.scale(self) -> F64 { pixels_wide / @width }

pub fn Camera.pixel(self, point: Point) -> Point {
  Point { x: (point.x - @left) * @scale(), y: pixels_high - (point.y - @bottom) * @scale() }
}

// Whether the point is at least `margin` inside the view. A negative margin reaches outside it.
pub fn Camera.shows(self, point: Point, margin: F64) -> Bool {
  @left + margin <= point.x <= @left + @width - margin
    and @bottom + margin <= point.y <= @bottom + @height() - margin
}

// Whether a square that reaches this far from the point has any part in the view.
pub spec fn Camera.overlaps(self, point: Point, reach: F64) -> Bool {
  @left - reach <= point.x <= @left + @width + reach
    and @bottom - reach <= point.y <= @bottom + @height() + reach
}

// Rounding can't hide a grain from a camera that's anywhere near the scene.
pub spec fn Camera.is_near_scene(self) -> Bool {
  -1000.0 <= @left <= 1000.0 and -1000.0 <= @bottom <= 1000.0 and 0.0 <= @width <= 1000.0
}

// A close-up is never tighter than this many grains across.
const tightest = 13.0
const breathing_room = 1.6

// The closest view that has a whole grain at each of these points in it. It strays outside the
// scene only as far as they do.
pub fn close_up(points: [Point]) -> Camera {
  (xs, ys) = (points.map(point => point.x), points.map(point => point.y))
  (some(left), some(right), some(bottom), some(top)) =
    (xs.min(), xs.max(), ys.min(), ys.max()) else return wide_shot

  across = right - left + 2.0 * breathing_room
  upright = (top - bottom + 2.0 * breathing_room) * pixels_wide / pixels_high
  width = max(across, upright).clamp(tightest, wide_shot.width)
  height = width * pixels_high / pixels_wide
  (leftmost, rightmost) = (min(0.0, left - 0.6), max(wide_shot.width, right + 0.6))
  Camera {
    left: ((left + right - width) / 2.0).clamp(leftmost, rightmost - width),
    bottom: max((bottom + top - height) / 2.0, min(wide_shot.bottom, bottom - 0.6)),
    width,
  }
}

// The view partway through a zoom from the wide shot to this one, as `progress` goes from 0 to 1.
pub fn Camera.approached(self, progress: F64) -> Camera {
  remaining = (1.0 - progress).powi(3) * (1.0 + 3.0 * progress)
  Camera {
    left: @left + (wide_shot.left - @left) * remaining,
    bottom: @bottom + (wide_shot.bottom - @bottom) * remaining,
    width: @width + (wide_shot.width - @width) * remaining,
  }
}
