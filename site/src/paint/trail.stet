// A line of slip.
import browser
import math { pi }
import ../rules/materials { Nozzle, Slip }
import ../rules/polar { Spot }

// The direction of the window, which is up and to the left.
pub const window_angle = -0.75 * pi

// A smooth curve along the spots, of which there has to be at least one.
pub fn path_along(spots: [Spot]) -> Path2D {
  path = Path2D()
  var previous = spots[0].point()

  // A browser draws nothing for a line of no length, and a tap should leave a dot.
  path.move_to(previous.x + 0.0005, previous.y)
  for spot in spots[1..] {
    next = spot.point()
    (x, y) = ((previous.x + next.x) / 2.0, (previous.y + next.y) / 2.0)
    path.quadratic_curve_to(previous.x, previous.y, x, y)
    previous = next
  }

  path.line_to(previous.x, previous.y)
  path
}

// The slip stands up from the plate, so it has a shadow, a shaded side and a gleam.
pub fn paint_trail(
  pen: CanvasRenderingContext2D,
  path: Path2D,
  slip: Slip,
  nozzle: Nozzle,
  light: F64 = window_angle,
) {
  for coat in Coat.all {
    shift = coat.toward_light * nozzle.width
    pen.save()
    pen.translate(shift * light.cos(), shift * light.sin())
    pen.stroke_style = coat.color else slip.raw
    pen.line_width = coat.width * nozzle.width
    pen.stroke(path)
    pen.restore()
  }
}

// These are painted in order. A coat with no color has the slip's, and lengths are in line widths.
table Coat | color: Literal? | width: F64 | toward_light: F64 {
  shadow   | "#00000040"     | 1.1        | -0.2
  body     | none            | 1.0        | 0.0
  shade    | "#00000026"     | 1.0        | 0.0
  lit_side | none            | 0.7        | 0.13
  gleam    | "#ffffff70"     | 0.17       | 0.22
}
