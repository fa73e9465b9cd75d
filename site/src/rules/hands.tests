// What the rules' tests share: hands that trail strokes, and what the page says of those.
import math { tau }
import ./advice { between_strokes }
import ./border { Border }
import ./gesture { Gesture, kicked_wheel }
import ./offer { offer_for }
import ./plate { Plate }
import ./polar { Point }
import ./stroke { Stroke }

pub type Kicks = Int where 1 <= it <= 4
pub type Tempo = Int where 200 <= it <= 1_000

pub const wavering = Gesture {
  duration_ms: 4_400,
  radius: 0.7,
  depth: 0.06,
  wave_ms: 400,
  wobble: 1.0,
}

pub fn border_of(hand: Gesture) -> Border { offer_for(hand.trail(kicked_wheel(1))).border }

// `hand` gives the nozzle's place at each phase, which grows by 2π with every beat.
pub fn trail(
  kicks: Int,
  beat_ms: Int,
  duration_ms: Int,
  hand: fn(F64) -> (F64, F64),
  frame_ms: Int = 16,
) -> Stroke {
  var wheel = kicked_wheel(kicks)
  var stroke = Stroke(point(hand(0.0)).spot(), wheel)
  while stroke.duration() < duration_ms {
    ms = min(frame_ms, duration_ms - stroke.duration())
    phase = tau * F64(stroke.duration() + ms) / F64(beat_ms)
    wheel.coast(ms)
    stroke.extend(ms, point(hand(phase)).spot(), wheel)
  }

  stroke
}

fn point(place: (F64, F64)) -> Point { Point { x: place.0, y: place.1 } }

// Nine waves that overshoot the center below it, except that the fourth comes back above it.
pub fn slipping(radius: F64) -> Stroke {
  trail(1, 500, 4_500, p => {
    (radius + 0.2 * p.sin(), if 15.0 < p < 20.0 { -0.03 * p.cos() } else { 0.03 })
  })
}

// How far a wheel has turned, this long after it was kicked from rest.
pub fn turns_by_calculus(kicks: Int, ms: Int) -> F64 {
  seconds = F64(ms) / 1000.0
  (0.25 * F64(kicks) + 0.06) * 30.0 * (1.0 - (-seconds / 30.0).exp()) - 0.06 * seconds
}

// The offer that the page makes for this stroke, or else what it says.
pub fn verdict(stroke: Stroke) -> Text {
  var plate = Plate(:cobalt)
  plate.add(stroke, :cream, :fine)
  if plate.marks[0].line.offer() is some(offer) { return "Even to {offer.border.waves}" }
  said = between_strokes(plate.marks[0], false)
  "{said.title}: {said.detail}"
}

pub const told_to_kick =
  "Left as drawn: Those waves didn't travel round the plate. Give the wheel a kick."

pub const told_to_wiggle = "Left as drawn: Those waves didn't travel round the plate. "
  + "Wiggle toward the rim and back, not from side to side."

pub const told_of_center = "Left as drawn: That was hard to follow near the center. "
  + "At a steady beat, stay clear of it, or swing equally far past it each way."

pub const told_of_circles = "Left as drawn: Those circles went round the center. "
  + "For a border of loops, circle to one side of it."

pub const told_of_sides = "Left as drawn: Those swings went from side to side. "
  + "For a border, wiggle toward the rim and back."

pub const told_of_slipping =
  "Left as drawn: One wave slipped round the center, which spoils the count. "
    + "Keep to one side of it."
