// Paints the river, the fall and the pool. The pen is set to draw in grains.
import browser
import math { tau }
import ./falls
import ./motion
import ./paint_land { scatter }
import ./water { Water }

const pool_level = 13.0
const river_bed = F64(falls.ledge_height)
const river_depth = 2.4
const strands = 12

pub fn paint_pool(pen: CanvasRenderingContext2D) {
  depths = pen.create_linear_gradient(0, pool_level, 0, 0)
  depths.add_color_stop(0, "#1f6f80")
  depths.add_color_stop(0.35, "#12485c")
  depths.add_color_stop(1, "#0a2436")
  pen.fill_style = depths
  pen.fill_rect(-10, 0, 100, pool_level)
  pen.fill_style = "rgb(255 220 185 / 0.55)"
  pen.fill_rect(-10, pool_level - 0.06, 100, 0.12)
}

// Chevrons mark just the gaps where the current runs, since a hop there holds different evidence.
pub fn paint_current(pen: CanvasRenderingContext2D, water: Water) {
  pen.stroke_style = "rgb(170 235 245 / 0.2)"
  pen.line_width = 0.07
  pen.begin_path()
  for gap in 0..falls.everywhere.gaps {
    if not water.has_current(gap) { continue }
    x = motion.column_x(F64(gap) + 0.5)
    for row in 0..4 {
      y = pool_level - 0.9 - 3.0 * F64(row) - 1.5 * F64(gap % 2)
      pen.move_to(x - 0.13, y + 0.22)
      pen.line_to(x + 0.13, y)
      pen.line_to(x - 0.13, y - 0.22)
    }
  }

  pen.stroke()
}

// The water as a long exposure shows it, with nothing in it that moves. `lip` is a column.
pub fn paint_fall(pen: CanvasRenderingContext2D, lip: F64) {
  for strand in 0..strands {
    shine = 0.12 + 0.2 * scatter(strand + 7)
    pen.stroke_style = "rgb(150 222 238 / {shine})"
    pen.line_width = 0.62
    trace_strand(pen, lip, strand)
    pen.stroke()
  }

  x = plunge_x(lip, 0.5)
  mist = pen.create_radial_gradient(x, pool_level, 0.3, x, pool_level, 5.5)
  mist.add_color_stop(0, "rgb(215 245 250 / 0.42)")
  mist.add_color_stop(1, "rgb(215 245 250 / 0)")
  pen.fill_style = mist
  pen.fill_rect(x - 6.0, pool_level - 6.0, 12, 12)
}

// Rushing water and spray, which would give a clip away, so only the live waterfall has them.
pub fn paint_rush(pen: CanvasRenderingContext2D, lip: F64, second: F64) {
  pen.stroke_style = "rgb(240 252 255 / 0.6)"
  pen.line_width = 0.1
  for strand in 0..strands {
    pen.set_line_dash([1.0 + 2.5 * scatter(strand), 2.5 + 4.0 * scatter(strand + 40)])
    pen.line_dash_offset = -second * (8.0 + 4.0 * scatter(strand + 80))
    trace_strand(pen, lip, strand)
    pen.stroke()
  }

  pen.set_line_dash(List<F64>())
  for drop in 0..70 { paint_spray(pen, lip, drop, second) }
}

fn paint_spray(pen: CanvasRenderingContext2D, lip: F64, drop: Int, second: F64) {
  age = (second * (0.7 + 0.6 * scatter(drop)) + scatter(drop + 200)).floor_mod(1.0)
  x = plunge_x(lip, scatter(drop + 300)) + age * (scatter(drop + 400) - 0.35) * 7.0
  y = pool_level + age * (1.0 - age) * (2.0 + 10.0 * scatter(drop + 500))
  pen.fill_style = "rgb(240 252 255 / {0.8 * (1.0 - age)})"
  pen.begin_path()
  pen.arc(x, y, 0.06 + 0.12 * scatter(drop + 600), 0, tau)
  pen.fill()
}

// Where water meets the pool. `depth` is 0 for the river's bottom, and 1 for its surface.
fn plunge_x(lip: F64, depth: F64) -> F64 { motion.column_x(lip) + 2.6 + 3.6 * depth }

fn trace_strand(pen: CanvasRenderingContext2D, lip: F64, strand: Int) {
  depth = F64(strand) / F64(strands - 1)
  y = river_bed + river_depth * depth
  brink = motion.column_x(lip) - 2.0
  plunge = plunge_x(lip, depth)
  pen.begin_path()
  pen.move_to(-10, y)
  pen.line_to(brink, y)
  pen.quadratic_curve_to(brink + (plunge - brink) * 0.7, y, plunge, pool_level)
}
