// Square canvases to draw on. Their origin is in the middle, and their unit is the plate's radius.
import browser
import math { tau }

// `extent` is how far it is from the middle to an edge.
pub data Sheet { pen: CanvasRenderingContext2D, pixels: Int, extent: F64 }

// Makes a sheet that isn't on the page.
pub fn Sheet.new(pixels: Int, extent: F64) -> Sheet {
  Sheet.on(document.create_element("canvas"), pixels, extent)
}

pub fn Sheet.on(canvas: HTMLCanvasElement, pixels: Int, extent: F64) -> Sheet {
  canvas.width = pixels
  canvas.height = pixels
  pen = canvas.get_context("2d") else panic("a canvas has a 2D context")
  half = F64(pixels) / 2.0
  pen.translate(half, half)
  pen.scale(half / extent, half / extent)
  pen.line_cap = :round
  pen.line_join = :round
  Sheet { pen, pixels, extent }
}

pub fn Sheet.clear(self) {
  @pen.clear_rect(-@extent, -@extent, 2.0 * @extent, 2.0 * @extent)
}

// Red, green, blue and alpha for each pixel.
pub fn Sheet.read_pixels(self) -> List<u8> {
  @pen.get_image_data(0, 0, @pixels, @pixels).data.list()
}

// Draws another sheet on this one, turned clockwise by `rotation` radians.
pub fn Sheet.stamp(self, other: Sheet, rotation: F64 = 0.0, opacity: F64 = 1.0) {
  side = 2.0 * other.extent
  @pen.save()
  @pen.rotate(rotation)
  @pen.global_alpha = opacity
  @pen.draw_image(other.pen.canvas, -other.extent, -other.extent, side, side)
  @pen.restore()
}

pub fn fill_disc(pen: CanvasRenderingContext2D, radius: F64, x: F64 = 0.0, y: F64 = 0.0) {
  pen.begin_path()
  pen.arc(x, y, radius, 0, tau)
  pen.fill()
}

pub fn fill_oval(pen: CanvasRenderingContext2D, x: F64, y: F64, across: F64, down: F64) {
  pen.begin_path()
  pen.ellipse(x, y, across, down, 0, 0, tau)
  pen.fill()
}

pub fn stroke_arc(
  pen: CanvasRenderingContext2D,
  radius: F64,
  width: F64,
  from: F64 = 0.0,
  sweep: F64 = tau,
) {
  pen.line_width = width
  pen.begin_path()
  pen.arc(0, 0, radius, from, from + sweep)
  pen.stroke()
}
