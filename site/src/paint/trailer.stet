// The slip trailer, which is a rubber bulb with a brass nozzle.
import browser
import ../rules/materials { Nozzle, Slip }
import ../rules/polar { Point }
import ./sheet { fill_disc, fill_oval }

// It leans toward the potter's right hand, by this many radians.
const lean = 0.75

pub fn paint_trailer(
  pen: CanvasRenderingContext2D,
  tip: Point,
  slip: Slip,
  nozzle: Nozzle,
  is_squeezed: Bool,
) {
  girth = if is_squeezed { 0.055 } else { 0.068 }
  pen.save()
  pen.translate(tip.x, tip.y)
  pen.rotate(lean)
  pen.fill_style = "#00000030"
  fill_oval(pen, 0.245, 0.025, 0.095, girth)

  pen.fill_style = "#c9a45c"
  pen.fill(Path2D("M 0 -0.005 L 0.14 -0.02 V 0.02 L 0 0.005 Z"))

  rubber = pen.create_radial_gradient(0.18, -0.01, 0.005, 0.21, 0, 0.1)
  rubber.add_color_stop(0, "#e8886a")
  rubber.add_color_stop(1, "#7d2c1b")
  pen.fill_style = rubber
  fill_oval(pen, 0.21, 0.0, 0.09, girth)

  pen.fill_style = slip.raw
  fill_disc(pen, nozzle.width * 0.55)
  pen.restore()
}
