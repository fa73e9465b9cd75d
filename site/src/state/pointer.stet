// Turns a mouse, a pen or several fingers on the canvas into one hand and one foot.
import ../paint/flywheel { flywheel_radius, head_radius }
import ../rules/polar { Point }
import ./studio

// A press on the flywheel is a kick, so a second finger can kick while the first one trails.
pub fn press(event: PointerEvent) {
  claim studio.kick.calls.size <= 1
  claim before studio.kick() { event.button == 0 and is_over_plate(_) returned false }

  if event.button != 0 { return }
  if not is_over_plate(event) { return studio.kick() }
  studio.squeeze(:pointer(event.id), point_of(event).spot())
}

pub fn move(event: PointerEvent) {
  is_aiming = studio.is_trailing or is_over_plate(event)
  studio.aim(:pointer(event.id), if is_aiming { point_of(event).spot() } else { none })
}

pub fn lift(event: PointerEvent) { studio.let_go(:pointer(event.id)) }
pub fn leave(event: PointerEvent) { studio.withdraw(:pointer(event.id)) }

fn is_over_plate(event: PointerEvent) -> Bool { point_of(event).distance() <= head_radius }

fn point_of(event: PointerEvent) -> Point {
  Point {
    x: (2.0 * event.x / event.width - 1.0) * flywheel_radius,
    y: (2.0 * event.y / event.height - 1.0) * flywheel_radius,
  }
}
