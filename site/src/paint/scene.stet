// The wheel from above. What seldom changes is painted once, and stamped into each frame.
import browser
import ../rules/materials { Nozzle, Slip }
import ../rules/plate { Mark, Plate }
import ../rules/polar { Spot, radians }
import ../rules/wheel { Wheel }
import ./clay
import ./face { Face }
import ./flywheel { flywheel_radius, paint_flywheel }
import ./sheet { Sheet, fill_disc }
import ./trail { paint_trail, path_along }

// While a line settles, `face` has the marks under it, and `upper` has any that lie over it.
pub type Scene {
  pub readonly screen: Sheet,
  flywheel: Sheet,
  daylight: Sheet,
  face: Face,
  upper: Face? = none,
}

pub fn Scene.new(canvas: HTMLCanvasElement, pixels: Int) -> Scene {
  plate_pixels = (F64(pixels) / flywheel_radius).ceil().to_int_clamped()
  flywheel = Sheet(pixels, flywheel_radius)
  paint_flywheel(flywheel.pen)
  daylight = Sheet(plate_pixels, 1.0)
  clay.paint_daylight(daylight.pen)
  face = Face(plate_pixels)
  Scene { screen: Sheet.on(canvas, pixels, flywheel_radius), flywheel, daylight, face }
}

pub fn Scene.paint_wheel(edit self, wheel: Wheel, plate: Plate) {
  @upper = none
  @paint_up_to_face(wheel, plate.ground, plate.marks)
  @screen.stamp(@daylight)
}

// Paints `spots` in place of the mark at this position.
pub fn Scene.paint_settling(edit self, wheel: Wheel, plate: Plate, at: Int, spots: [Spot]) {
  @paint_up_to_face(wheel, plate.ground, plate.marks[..at])
  @paint_wet(wheel, spots, plate.marks[at].slip, plate.marks[at].nozzle)
  above = plate.marks[at + 1..]
  if @upper is none and not above.is_empty() { @upper = Face(@daylight.pixels) }
  if edit @upper is some(upper) {
    upper.update(none, above)
    upper.stamp_on(@screen, wheel)
  }

  @screen.stamp(@daylight)
}

fn Scene.paint_up_to_face(edit self, wheel: Wheel, ground: Slip, marks: [Mark]) {
  @face.update(ground, marks)
  @screen.clear()
  @screen.stamp(@flywheel, rotation: -radians(wheel.angle))
  clay.paint_shadow(@screen.pen)
  @face.stamp_on(@screen, wheel)
}

// Paints slip that's still on the move, and so isn't part of the face yet.
pub fn Scene.paint_wet(self, wheel: Wheel, spots: [Spot], slip: Slip, nozzle: Nozzle) {
  paint_trail(@screen.pen, path_in_room(wheel, spots), slip, nozzle)
}

// Dims the plate, and shows one mark over the rest with a halo. `strength` is from 0 to 1.
pub fn Scene.paint_spotlight(self, wheel: Wheel, mark: Mark, strength: F64) {
  pen = @screen.pen
  path = path_in_room(wheel, mark.line.spots())
  pen.save()
  pen.global_alpha = strength
  pen.fill_style = "#00000070"
  fill_disc(pen, 1.0)
  pen.stroke_style = "#ffffffb0"
  pen.line_width = mark.nozzle.width + 0.022
  pen.stroke(path)
  paint_trail(pen, path, mark.slip, mark.nozzle)
  pen.restore()
}

// A dotted line where a border would go.
pub fn Scene.paint_guide(self, wheel: Wheel, spots: [Spot]) {
  pen = @screen.pen
  path = path_in_room(wheel, spots)
  pen.save()
  pen.set_line_dash([0.001, 0.026])
  for (color, width) in [("#00000090", 0.018), ("#ffb469", 0.011)] {
    pen.stroke_style = color
    pen.line_width = width
    pen.stroke(path)
  }

  pen.restore()
}

fn path_in_room(wheel: Wheel, spots: [Spot]) -> Path2D {
  path_along(spots.map(spot => Spot { ..spot, angle: spot.angle - wheel.angle }))
}
