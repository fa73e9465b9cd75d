// The bare plate.
import browser
import math { tau }
import random
import ./sheet { fill_disc, stroke_arc }

// The plate has a flat well, then a wall that rises to a wide rim, and last a rounded lip.
pub const wall_start = 0.46
pub const wall_end = 0.64
pub const lip_start = 0.965

// Red clay that's been dipped in slip, with the faint rings that the potter's fingers left.
pub fn paint_ground(pen: CanvasRenderingContext2D, color: Str) {
  pen.fill_style = "#b9714a"
  fill_disc(pen, 1.0)
  pen.fill_style = color
  fill_disc(pen, 0.986)

  var rng = random.new(3)
  for _ in 0..150 {
    pen.stroke_style = if rng.chance(0.5) { "#ffffff06" } else { "#00000007" }
    (radius, width) = (0.97 * rng.float().sqrt(), 0.002 + 0.014 * rng.float())
    stroke_arc(pen, radius, width, from: tau * rng.float(), sweep: 1.0 + 3.0 * rng.float())
  }
}

pub fn paint_shadow(pen: CanvasRenderingContext2D) {
  shadow = pen.create_radial_gradient(0.015, 0.02, 0.97, 0.015, 0.02, 1.05)
  shadow.add_color_stop(0, "#000000c0")
  shadow.add_color_stop(1, "#00000000")
  pen.stroke_style = shadow
  stroke_arc(pen, 1.03, 0.1)
}

// Light from the top left, which shows the plate's shape and stays put as it turns.
pub fn paint_daylight(pen: CanvasRenderingContext2D) {
  pen.fill_style = side_light(pen, 0.45)
  fill_disc(pen, lip_start)

  steepness = pen.create_radial_gradient(0, 0, 0, 0, 0, 1)
  steepness.add_color_stop(wall_start, "#00000000")
  steepness.add_color_stop(wall_end - 0.04, "#00000058")
  steepness.add_color_stop(wall_end, "#00000018")
  pen.global_composite_operation = :destination_in
  pen.fill_style = steepness
  fill_disc(pen, 1.0)

  pen.global_composite_operation = :source_over
  pen.global_alpha = 0.4
  pen.stroke_style = side_light(pen, -0.7)
  stroke_arc(pen, (lip_start + 1.0) / 2.0, 1.0 - lip_start)
}

// Goes from shade at (-corner, -corner) to light at (corner, corner).
fn side_light(pen: CanvasRenderingContext2D, corner: F64) -> CanvasGradient {
  light = pen.create_linear_gradient(-corner, -corner, corner, corner)
  light.add_color_stop(0, "#000000")
  light.add_color_stop(0.5, "#00000000")
  light.add_color_stop(0.5, "#ffffff00")
  light.add_color_stop(1, "#ffffff99")
  light
}
