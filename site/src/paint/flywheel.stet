// The oak flywheel, and the iron wheel head that the plate sits on.
import browser
import math { tau }
import random { Rng }
import ./sheet { fill_disc, fill_oval, stroke_arc }

pub const flywheel_radius = 1.3
pub const head_radius = 1.06

const planks = 8

pub fn paint_flywheel(pen: CanvasRenderingContext2D) {
  var rng = random.new(7)
  for plank in 0..planks {
    paint_plank(pen, edit rng)
    if plank % 2 == 0 { paint_footprint(pen) }
    pen.rotate(tau / F64(planks))
  }

  paint_splashes(pen, edit rng)
  paint_ironwork(pen)
}

fn paint_plank(pen: CanvasRenderingContext2D, edit rng: Rng) {
  sweep = tau / F64(planks)
  pen.line_cap = :butt
  pen.stroke_style = "#21140c"
  stroke_arc(pen, 1.15, 0.3, from: -sweep / 2.0, sweep: sweep)
  pen.stroke_style = "hsl(26 42% {25.0 + 7.0 * rng.float()}%)"
  stroke_arc(pen, 1.15, 0.3, from: -sweep / 2.0, sweep: sweep - 0.006)
  for _ in 0..70 {
    pen.stroke_style = if rng.chance(0.6) { "#24120730" } else { "#d9a0661c" }
    start = 0.6 * sweep * rng.float()
    (radius, width) = (1.05 + 0.24 * rng.float(), 0.001 + 0.005 * rng.float())
    stroke_arc(pen, radius, width, from: start - sweep / 2.0, sweep: (sweep - start) * rng.float())
  }
}

// Clay from a boot, which shows where to kick.
fn paint_footprint(pen: CanvasRenderingContext2D) {
  pen.fill_style = "#e8d2b438"
  fill_oval(pen, 1.175, -0.045, 0.047, 0.085)
  fill_oval(pen, 1.17, 0.092, 0.036, 0.04)
}

fn paint_splashes(pen: CanvasRenderingContext2D, edit rng: Rng) {
  for _ in 0..110 {
    pen.rotate(tau * rng.float())
    pen.fill_style = if rng.chance(0.6) { "#eee3cb66" } else { "#c9785680" }
    fill_disc(pen, 0.002 + 0.007 * rng.float().powi(3), x: 1.08 + 0.19 * rng.float())
  }
}

fn paint_ironwork(pen: CanvasRenderingContext2D) {
  pen.stroke_style = "#2b2725"
  stroke_arc(pen, flywheel_radius - 0.011, 0.022)

  // The flywheel is far below the head, down by the potter's feet.
  shadow = pen.create_radial_gradient(0, 0, head_radius, 0, 0, head_radius + 0.12)
  shadow.add_color_stop(0, "#000000b0")
  shadow.add_color_stop(1, "#00000000")
  pen.fill_style = shadow
  fill_disc(pen, flywheel_radius)
  pen.fill_style = "#5d5a57"
  fill_disc(pen, head_radius)
  pen.stroke_style = "#8b8782"
  stroke_arc(pen, head_radius - 0.003, 0.006)
}
