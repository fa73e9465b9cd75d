// The wheel from above. What seldom changes is painted once, and stamped into each frame.
import browser
import ../rules/plate { Plate }
import ../rules/polar { radians }
import ../rules/wheel { Wheel }
import ./clay
import ./flywheel { flywheel_radius, paint_flywheel }
import ./sheet { Sheet }

pub type Scene { screen: Sheet, flywheel: Sheet, daylight: Sheet, face: Sheet }

pub fn Scene.new(canvas: HTMLCanvasElement, pixels: Int) -> Scene {
  plate_pixels = (F64(pixels) / flywheel_radius).ceil().to_int_clamped()
  flywheel = Sheet(pixels, flywheel_radius)
  paint_flywheel(flywheel.pen)
  daylight = Sheet(plate_pixels, 1.0)
  clay.paint_daylight(daylight.pen)
  face = Sheet(plate_pixels, 1.0)
  clay.paint_ground(face.pen, Plate(:cobalt).ground.raw)
  Scene { screen: Sheet.on(canvas, pixels, flywheel_radius), flywheel, daylight, face }
}

pub fn Scene.paint_wheel(self, wheel: Wheel) {
  @screen.clear()
  @screen.stamp(@flywheel, rotation: -radians(wheel.angle))
  clay.paint_shadow(@screen.pen)
  @screen.stamp(@face, rotation: -radians(wheel.angle))
  @screen.stamp(@daylight)
}
