// Turns a fired piece into a glossy picture.
import browser
import random
import ../rules/materials { Glaze }
import ../rules/piece { Piece }
import ./clay
import ./gloss { Surface }
import ./sheet { Sheet, fill_disc }
import ./trail { path_along }

// A line's relief is built up from this many ever narrower coats.
const relief_coats = 4

pub fn surface_of(piece: Piece, pixels: Int) -> Surface {
  (colors, relief) = (Sheet(pixels, 1.0), Sheet(pixels, 1.0))
  clay.paint_ground(colors.pen, piece.plate.ground.fired)
  fill_disc(relief.pen, 1.0)
  for mark in piece.plate.marks {
    path = path_along(mark.line.spots())
    colors.pen.stroke_style = mark.slip.fired
    colors.pen.line_width = mark.nozzle.width
    colors.pen.stroke(path)
    raise(relief.pen, path, mark.nozzle.width)
  }

  paint_speckles(colors.pen, piece.number)
  paint_glaze(colors.pen, piece.glaze)
  Surface(pixels, colors.read_pixels(), relief.read_pixels())
}

pub fn show(sheet: Sheet, surface: Surface, light: F64) {
  image = ImageData(surface.lit(light), surface.size)
  sheet.pen.put_image_data(image, 0, 0)
}

// The coats add up, so slip stands higher where two lines cross.
fn raise(pen: CanvasRenderingContext2D, path: Path2D, width: F64) {
  pen.global_composite_operation = :lighter
  pen.stroke_style = "rgb({8.0 + 450.0 * width} 0 0)"
  for coat in 0..relief_coats {
    level = F64(coat) / (F64(relief_coats) - 0.7)
    pen.line_width = width * (1.0 - level * level).sqrt()
    pen.stroke(path)
  }
}

// Specks of iron in the clay, which come through in the kiln, differently on each piece.
fn paint_speckles(pen: CanvasRenderingContext2D, seed: Int) {
  var rng = random.new(seed)
  pen.global_composite_operation = :source_atop
  pen.fill_style = "#3a1e0e55"
  for _ in 0..500 {
    (x, y) = (2.0 * rng.float() - 1.0, 2.0 * rng.float() - 1.0)
    fill_disc(pen, 0.001 + 0.003 * rng.float().powi(4), x: x, y: y)
  }
}

fn paint_glaze(pen: CanvasRenderingContext2D, glaze: Glaze) {
  pen.global_composite_operation = :multiply
  pen.fill_style = "rgb({255.0 * glaze.red} {255.0 * glaze.green} {255.0 * glaze.blue})"
  fill_disc(pen, 0.995)
}
