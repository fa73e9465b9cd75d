// Places on the wheel. They're whole numbers, so that a turn comes out exact and can be proved to.
import json { Json }
import math { tau }

// Angles are in millionths of a turn, clockwise from three o'clock. They may run past one turn.
pub const turn = 1_000_000

// Lengths are in ten-thousandths of the plate's radius.
pub const plate_radius = 10_000

// The nozzle stops a little short of the edge, so that its slip lands on the plate.
pub const reach = 9_600

pub type Radius = Int where 0 <= it <= reach

pub data Spot is Json { angle: Int, radius: Radius }

// A place to draw at, measured in plate radii to the right of the center and below it.
pub data Point { x: F64, y: F64 }

pub fn radians(angle: Int) -> F64 { F64(angle.floor_mod(turn)) * tau / F64(turn) }

pub fn Spot.point(self) -> Point {
  distance = F64(@radius) / F64(plate_radius)
  Point { x: distance * radians(@angle).cos(), y: distance * radians(@angle).sin() }
}

pub spec fn is_between(value: Int, one: Int, other: Int) -> Bool {
  min(one, other) <= value <= max(one, other)
}

// The spot that's `part` out of `whole` of the way to another.
pub fn Spot.toward(self, other: Spot, part: Int, whole: Int) -> Spot {
  claim if part == 0 { result == self }
  claim if part == whole { result == other }
  claim if 0 <= part <= whole {
    is_between(result.angle, @angle, other.angle)
      and is_between(result.radius, @radius, other.radius)
  }

  Spot {
    angle: @angle + (other.angle - @angle) * part / whole,
    radius: @radius + (other.radius - @radius) * part / whole,
  }
}

pub fn Point.distance(self) -> F64 { @x.hypot(@y) }

// The nearest spot that the nozzle can reach.
pub fn Point.spot(self) -> Spot {
  Spot {
    angle: (@y.atan2(@x) / tau * F64(turn)).round().to_int_clamped(-turn, turn),
    radius: (@distance() * F64(plate_radius)).round().to_int_clamped(0, reach),
  }
}

// Adds or takes away whole turns, to bring `angle` as close as it can come to `previous`.
pub fn unwind(angle: Int, previous: Int) -> Int {
  claim (result - angle) % turn == 0
  claim -turn <= 2 * (result - previous) <= turn

  // A step of just half a turn keeps its sign, so that the step back undoes it.
  step = angle.floor_mod(turn) - previous.floor_mod(turn)
  previous + if 2 * step.abs() <= turn { step } else { step - step.sign() * turn }
}

// A hand that steps somewhere and straight back hasn't gone round the center.
pub proof fn retraces(from: i32, to: i32) { claim unwind(from, unwind(to, from)) == from }
