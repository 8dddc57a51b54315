// Where things are in the window.
import test_tabs { BoundingBox, BrowserTab, wait }

pub fn is_inside(inner: BoundingBox, outer: BoundingBox) -> Bool {
  inner.x >= outer.x
    and inner.y >= outer.y
    and inner.x + inner.width <= outer.x + outer.width
    and inner.y + inner.height <= outer.y + outer.height
}

pub fn window_box(width: Int, height: Int) -> BoundingBox {
  BoundingBox { x: 0.0, y: 0.0, width: F64(width), height: F64(height) }
}

// Whether the target lies between the top and the bottom of a window that's this high.
pub fn fits_height(tab: BrowserTab, target: Str, height: Int) -> Bool {
  box = tab.bounding_box(target)
  box.y >= 0.0 and box.y + box.height <= F64(height)
}

// Hovering brings the list into view, and it's then scrolled by this many pixels.
pub fn scroll_list(tab: BrowserTab, list: Str, pixels: F64) {
  tab.hover(list)
  tab.scroll_by(list, 0.0, pixels)
  wait(500ms)
}
