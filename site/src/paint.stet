// Paints the scene, as a camera sees it.
import browser
import math { tau }
import ./bed { Grain }
import ./camera { Camera }
import ./falls
import ./film { Film, Streak }
import ./motion { Sprite, grain_radius }
import ./paint_land { paint_bedrock, paint_land, scatter }
import ./paint_streaks { paint_streak }
import ./paint_water { paint_current, paint_fall, paint_pool, paint_rush }

// The hue, saturation and lightness of each band of the rock, from the bottom up.
const bands = [
  (24, 30, 52), (36, 48, 68), (14, 58, 56), (40, 72, 76), (28, 76, 62), (10, 52, 60), (42, 66, 80),
  (33, 70, 66),
]

// `lip` is the column where the water is drawn, which may lie between two.
pub fn paint_live(pen: CanvasRenderingContext2D, sprites: [Sprite], lip: F64, second: F64) {
  claim paint_streak never called

  aim(pen, camera.wide_shot)
  paint_land(pen)
  paint_pool(pen)
  paint_fall(pen, lip)
  paint_rush(pen, lip, second)
  paint_bedrock(pen)
  paint_discs(pen, sprites)
  for sprite in sprites { paint_grain(pen, sprite) }
}

// This depends on nothing but its arguments, so a frame looks the same whichever way it's reached.
pub fn paint_frame(pen: CanvasRenderingContext2D, film: Film, frame: Int, camera: Camera) {
  // No streak is painted over a grain's face.
  claim before paint_streak(_, _, _, _) { paint_grain never called }

  aim(pen, camera)
  paint_land(pen)
  paint_pool(pen)
  paint_current(pen, film.water)
  paint_fall(pen, F64(film.water.lip))
  paint_bedrock(pen)
  paint_grains(pen, film.sprites_in_view(frame, camera), film.streaks(frame))
}

// From here on the pen draws in grains, with y upward.
fn aim(pen: CanvasRenderingContext2D, camera: Camera) {
  origin = camera.pixel(motion.Point { x: 0.0, y: 0.0 })
  pen.set_transform(camera.scale(), 0, 0, -camera.scale(), origin.x, origin.y)
}

// Streaks go over the dark discs of the grains in the air, so that each joins its grain. They go
// under every face, and under all of a grain that's at rest.
fn paint_grains(pen: CanvasRenderingContext2D, sprites: [Sprite], streaks: [Streak]) {
  flying = Set.of(streaks.map(streak => streak.grain))
  paint_discs(pen, sprites.filter(sprite => flying.has(sprite.grain)))
  for streak in streaks {
    paint_streak(pen, streak, color_of(streak.grain, 0.0), streaks.size)
  }

  paint_discs(pen, sprites.filter(sprite => not flying.has(sprite.grain)))
  for sprite in sprites { paint_grain(pen, sprite) }
}

// A dark disc behind each grain fills the chinks between them.
fn paint_discs(pen: CanvasRenderingContext2D, sprites: [Sprite]) {
  pen.fill_style = "#1b1518"
  for sprite in sprites {
    fill_oval(pen, sprite.at.x, sprite.at.y, grain_radius, grain_radius, 0.0)
  }
}

// Each grain keeps its own shade and tilt, so that the eye can follow it.
fn paint_grain(pen: CanvasRenderingContext2D, sprite: Sprite) {
  (x, y) = (sprite.at.x, sprite.at.y)
  tilt = scatter(sprite.grain) * tau
  pen.fill_style = color_of(sprite.grain, -11.0)
  fill_oval(pen, x, y, 0.52, 0.46, tilt)
  pen.fill_style = color_of(sprite.grain, 0.0)
  fill_oval(pen, x + 0.04, y + 0.06, 0.43, 0.38, tilt)
  pen.fill_style = "rgb(255 250 235 / 0.3)"
  fill_oval(pen, x + 0.15, y + 0.2, 0.15, 0.09, -0.6)
}

fn color_of(grain: Grain, lighter: F64) -> Text {
  (hue, saturation, lightness) = bands[falls.layer_of(grain) / 3]
  shade = F64(lightness) + lighter + 12.0 * (scatter(grain + 9000) - 0.5)
  "hsl({hue} {saturation}% {shade.round()}%)"
}

fn fill_oval(pen: CanvasRenderingContext2D, x: F64, y: F64, long: F64, short: F64, tilt: F64) {
  pen.begin_path()
  pen.ellipse(x, y, long, short, tilt, 0, tau)
  pen.fill()
}
