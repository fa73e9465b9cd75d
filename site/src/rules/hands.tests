// What the rules' tests trail strokes with, where a Gesture won't do.
import math { tau }
import ./advice { between_strokes }
import ./gesture { kicked_wheel }
import ./plate { Plate }
import ./polar { Point }
import ./stroke { Stroke }

// `hand` gives the nozzle's place at each phase, which grows by 2π with every beat.
pub fn trail(
  kicks: Int,
  beat_ms: Int,
  duration_ms: Int,
  hand: fn(F64) -> (F64, F64),
  frame_ms: Int = 16,
) -> Stroke {
  var wheel = kicked_wheel(kicks)
  var stroke = Stroke(point(hand(0.0)).spot(), wheel)
  while stroke.duration() < duration_ms {
    ms = min(frame_ms, duration_ms - stroke.duration())
    phase = tau * F64(stroke.duration() + ms) / F64(beat_ms)
    wheel.coast(ms)
    stroke.extend(ms, point(hand(phase)).spot(), wheel)
  }

  stroke
}

fn point(place: (F64, F64)) -> Point { Point { x: place.0, y: place.1 } }

// How far a wheel has turned, this long after it was kicked from rest.
pub fn turns_by_calculus(kicks: Int, ms: Int) -> F64 {
  seconds = F64(ms) / 1000.0
  (0.25 * F64(kicks) + 0.06) * 30.0 * (1.0 - (-seconds / 30.0).exp()) - 0.06 * seconds
}

// The offer that the page makes for this stroke, or else what it says.
pub fn verdict(stroke: Stroke) -> Text {
  var plate = Plate(:cobalt)
  plate.add(stroke, :cream, :fine)
  if plate.marks[0].line.offer() is some(offer) { return "Even to {offer.border.waves}" }
  said = between_strokes(plate.marks[0], false)
  "{said.title}: {said.detail}"
}

pub const told_to_kick =
  "Left as drawn: Those waves didn't travel round the plate. Give the wheel a kick."
