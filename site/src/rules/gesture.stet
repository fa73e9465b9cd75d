// A make-believe hand, which decorates plates for the demonstration, the samples and the tests.
import math { tau }
import ./polar { Point }
import ./stroke { Stroke }
import ./wheel { StepMs, Wheel }

// The hand hovers at three o'clock. Its lengths are in plate radii.
pub data Gesture {
  duration_ms: Int,
  radius: F64,
  // How far out it has moved by the end.
  drift: F64 = 0.0,
  // How far it wiggles in and out, and how far from side to side. Both at once make loops.
  depth: F64 = 0.0,
  sway: F64 = 0.0,
  wave_ms: Int = 400,
  // At 0 it's a machine, and at 1 it wavers about as much as a person does.
  wobble: F64 = 0.0,
}

pub fn Gesture.nozzle(self, ms: Int) -> Point {
  waves = F64(ms) / F64(@wave_ms)
  phase = tau * waves + @wobble * 0.45 * (waves * 1.3).sin()
  size = 1.0 + @wobble * 0.25 * (waves * 2.1).sin()
  wander = @wobble * 0.025 * (waves * 0.4).cos()
  middle = @radius + wander + @drift * F64(ms) / F64(@duration_ms)
  Point { x: middle + size * @depth * phase.sin(), y: size * @sway * phase.cos() }
}

// The stroke that this gesture leaves on a coasting wheel.
pub fn Gesture.trail(self, start: Wheel, frame_ms: StepMs = 16) -> Stroke {
  var wheel = copy start
  var stroke = Stroke(@nozzle(0).spot(), wheel)
  for frame in 1..=@duration_ms / frame_ms {
    wheel.coast(frame_ms)
    stroke.extend(frame_ms, @nozzle(frame * frame_ms).spot(), wheel)
  }

  stroke
}

pub fn kicked_wheel(kicks: Int) -> Wheel {
  var wheel = Wheel()
  for _ in 0..kicks { wheel.kick() }
  wheel
}
