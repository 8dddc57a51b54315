// Paints the evening sky and the hills behind the waterfall. The pen is set to draw in grains.
import browser
import math { tau }

const scene_left = -10.0
const scene_right = 90.0
const scene_top = 50.0

data Ridge { height: F64, phase: F64, color: Str, has_pines: Bool }

// The farthest is first, since each is painted over the last.
const ridges = [
  Ridge { height: 29.0, phase: 0.4, color: "#7a5c7e", has_pines: false },
  Ridge { height: 25.0, phase: 2.9, color: "#4c476b", has_pines: false },
  Ridge { height: 20.5, phase: 5.1, color: "#283350", has_pines: true },
  Ridge { height: 15.5, phase: 1.3, color: "#17263a", has_pines: true },
]

pub fn paint_land(pen: CanvasRenderingContext2D) {
  paint_sky(pen)
  for ridge in ridges {
    paint_ridge(pen, ridge)
    if ridge.has_pines { paint_pines(pen, ridge) }
  }
}

pub fn paint_bedrock(pen: CanvasRenderingContext2D) {
  pen.fill_style = "#1b1518"
  pen.fill_rect(scene_left, -10.0, scene_right - scene_left, 10.6)
}

// A number from 0 to 1 that looks random, and is always the same for the same n.
pub fn scatter(n: Int) -> F64 { ((F64(n) * 12.9898).sin() * 43758.5453).floor_mod(1.0) }

fn paint_sky(pen: CanvasRenderingContext2D) {
  sky = pen.create_linear_gradient(0, 42, 0, 25)
  sky.add_color_stop(0, "#1d2748")
  sky.add_color_stop(0.5, "#84607f")
  sky.add_color_stop(1, "#f7b27d")
  pen.fill_style = sky
  pen.fill_rect(scene_left, 0, scene_right - scene_left, scene_top)

  glow = pen.create_radial_gradient(53, 30.5, 2, 53, 30.5, 16)
  glow.add_color_stop(0, "rgb(255 214 160 / 0.55)")
  glow.add_color_stop(1, "rgb(255 214 160 / 0)")
  pen.fill_style = glow
  pen.fill_rect(37, 14.5, 32, 32)

  pen.fill_style = "#ffeccb"
  pen.begin_path()
  pen.arc(53, 30.5, 2.4, 0, tau)
  pen.fill()
}

fn Ridge.y_at(self, x: F64) -> F64 {
  @height
    + 1.9 * (x * 0.09 + @phase).sin()
    + 0.9 * (x * 0.23 + 2.0 * @phase).sin()
    + 0.25 * (x * 0.7 + 3.0 * @phase).sin()
}

fn paint_ridge(pen: CanvasRenderingContext2D, ridge: Ridge) {
  pen.fill_style = ridge.color
  pen.begin_path()
  pen.move_to(scene_left, 0)
  for step in 0..=100 {
    x = scene_left + F64(step)
    pen.line_to(x, ridge.y_at(x))
  }

  pen.line_to(scene_right, 0)
  pen.fill()
}

fn paint_pines(pen: CanvasRenderingContext2D, ridge: Ridge) {
  pen.fill_style = ridge.color
  pen.begin_path()
  for tree in 0..64 {
    x = 10.0 + F64(tree) + scatter(tree)
    foot = ridge.y_at(x) - 0.4
    tall = 1.2 + 1.8 * scatter(tree + 100)
    pen.move_to(x - tall * 0.22, foot)
    pen.line_to(x, foot + tall)
    pen.line_to(x + tall * 0.22, foot)
  }

  pen.fill()
}
