// The part of the scene that fills the canvas.
import ./falls
import ./motion { Point, column_width }

// The canvas's size in pixels. The style sheet scales it to fit the page.
pub const pixels_wide = 1600.0
pub const pixels_high = 1000.0

// `left` and `bottom` are the corner of the view, and all three are in grains.
pub data Camera { left: F64, bottom: F64, width: F64 }

pub const wide_shot = Camera { left: 0.0, bottom: -2.0, width: F64(falls.width) * column_width }

pub fn Camera.height(self) -> F64 { @width * pixels_high / pixels_wide }

// Pixels to a grain.
pub fn Camera.scale(self) -> F64 { pixels_wide / @width }

pub fn Camera.pixel(self, point: Point) -> Point {
  Point { x: (point.x - @left) * @scale(), y: pixels_high - (point.y - @bottom) * @scale() }
}

// Whether the point is at least `margin` inside the view. A negative margin reaches outside it.
pub fn Camera.shows(self, point: Point, margin: F64) -> Bool {
  @left + margin <= point.x <= @left + @width - margin
    and @bottom + margin <= point.y <= @bottom + @height() - margin
}
