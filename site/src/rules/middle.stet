// The middle of the plate, where a hand is hard to follow, and how near the center a stroke came.
import ./polar { Point, Radius, plate_radius }
import ./stroke { Sample, Stroke }

pub const middle_radius = plate_radius / 10

// When the hand came nearest to the center, and how near.
pub data Pass { time: Int, radius: Radius }

// Whether the hand came within 0.1 of the center at any time.
pub fn enters_middle(stroke: Stroke) -> Bool {
  hand = stroke.in_room(0, stroke.samples.size - 1)
  for i, sample in hand {
    if nearest_between(hand[max(i - 1, 0)], sample).radius <= middle_radius { return true }
  }

  false
}

// The hand is quickest in the middle, and may cross all of it between two samples.
pub fn nearest_between(before: Sample, after: Sample) -> Pass {
  (from, to) = (before.spot().point(), after.spot().point())
  if from == to { return Pass { time: before.time, radius: before.radius } }

  (right, down) = (to.x - from.x, to.y - from.y)
  part = (-(from.x * right + from.y * down) / (right * right + down * down)).clamp(0.0, 1.0)
  Pass {
    time: time_between(before, after, part),
    radius: Point { x: from.x + part * right, y: from.y + part * down }.spot().radius,
  }
}

pub fn time_between(from: Sample, to: Sample, part: F64) -> Int {
  from.time + (part * F64(to.time - from.time)).round().to_int_clamped()
}
