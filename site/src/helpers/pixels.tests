// Reads back what's painted on the canvas.
import test_tabs { BrowserTab, TestColor, css }
import ../bed { Grain }
import ../camera { Camera }
import ../motion { Point, Sprite, grain_radius }
import ../paint { face_color }
import ./measures { distance }

// The points are in the canvas's own pixels.
pub fn colors_at(tab: BrowserTab, pixels: [Point]) -> List<TestColor> {
  scale = tab.bounding_box(css("canvas")).width / camera.pixels_wide
  pixels.map(pixel => tab.color_at(css("canvas"), pixel.x * scale, pixel.y * scale))
}

fn is_face_of(grain: Grain, seen: TestColor) -> Bool {
  face = face_color(grain)
  [F64(seen.r) - face[0], F64(seen.g) - face[1], F64(seen.b) - face[2]].all(it => it.abs() <= 1.5)
}

// A point in view where this grain's face should show, clear of its glint and of the other grains.
fn place_to_look(sprite: Sprite, scene: [Sprite], lens: Camera) -> Point? {
  (pixel, middle) = (1.0 / lens.scale(), Point { x: sprite.at.x + 0.04, y: sprite.at.y + 0.06 })
  for (right, up) in [(0.0, -0.1), (-0.25, 0.0), (0.24, -0.12), (0.0, -0.27), (-0.17, 0.2)] {
    point = Point { x: middle.x + right, y: middle.y + up }
    if lens.shows(point, 2.0 * pixel)
        and scene.all(
          it => it.grain == sprite.grain or distance(it.at, point) > grain_radius + 2.0 * pixel
        ) {
      return point
    }
  }

  none
}

// Returns the grains that it could look at.
pub fn expect_painted(
  tab: BrowserTab,
  sprites: [Sprite],
  scene: [Sprite],
  lens: Camera,
) -> List<Sprite> {
  looks = sprites.filter_map(sprite => place_to_look(sprite, scene, lens).map(at => (sprite, at)))
  for i, seen in colors_at(tab, looks.map(look => lens.pixel(look.1))) {
    expect is_face_of(looks[i].0.grain, seen)
  }

  looks.map(look => look.0)
}
