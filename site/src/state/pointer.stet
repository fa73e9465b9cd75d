// Turns a mouse, a pen or several fingers on the canvas into one hand and one foot.
import ../paint/flywheel { flywheel_radius, head_radius }
import ../rules/polar { Point }
import ./studio

// The pointer that last squeezed the bulb.
var holder: Int? = none

// A press on the flywheel is a kick, so a second finger can kick while the first one trails.
pub fn press(event: PointerEvent) {
  if event.button != 0 { return }
  if not is_over_plate(event) { return studio.kick() }
  if studio.is_trailing { return }
  @holder = event.id
  studio.aim(point_of(event).spot())
  studio.squeeze()
}

pub fn move(event: PointerEvent) {
  if is_bystander(event) { return }
  studio.aim(if studio.is_trailing or is_over_plate(event) { point_of(event).spot() } else { none })
}

pub fn lift(event: PointerEvent) {
  if @holder != event.id { return }
  @holder = none
  studio.release()
}

pub fn leave(event: PointerEvent) {
  lift(event)
  if not is_bystander(event) { studio.aim(none) }
}

fn is_bystander(event: PointerEvent) -> Bool { studio.is_trailing and @holder != event.id }

fn is_over_plate(event: PointerEvent) -> Bool { point_of(event).distance() <= head_radius }

fn point_of(event: PointerEvent) -> Point {
  Point {
    x: (2.0 * event.x / event.width - 1.0) * flywheel_radius,
    y: (2.0 * event.y / event.height - 1.0) * flywheel_radius,
  }
}
