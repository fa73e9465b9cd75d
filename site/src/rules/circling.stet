// Tells when the hand's own way round the center would spoil the count of its waves.
import math { tau }
import ./polar { turn }
import ./stroke { Stroke }
import ./waves { Wave, join_up }
import ./wheel { top_speed }

// How far round the center the hand went, from the start of one wave to the end of another.
spec fn hand_travel(stroke: Stroke, from: Wave, to: Wave) -> Int {
  stroke.hand_at(to.end.time).angle - stroke.hand_at(from.start.time).angle
}

// No two places of the hand are over half a turn apart.
spec fn keeps_to_one_side(stroke: Stroke) -> Bool {
  every i in 0..stroke.samples.size {
    every j in 0..stroke.samples.size { 2 * (stroke.hand_angle(i) - stroke.hand_angle(j)) <= turn }
  }
}

// Whether the hand went round with every one or two waves, which is under 2.5 before rounding. The
// waves are taken in pairs, in which going to and fro cancels out, and a lone wave counts as a
// pair.
pub fn circles_center(stroke: Stroke, waves: [Wave]) -> Bool {
  claim if stroke.knows_wheel() and join_up(waves) and waves.size >= 2 {
    result
      or 2 * waves.size * turn >= 5 * hand_travel(stroke, waves[0], waves[waves.size - 1]).abs()
  }

  // However fast the wheel, its turning is never taken for the hand's.
  claim if stroke.knows_wheel() and join_up(waves) and keeps_to_one_side(stroke) { not result }

  sweeps = hand_sweeps(stroke, waves)
  spec is_tracked = stroke.knows_wheel() and join_up(waves)
  var round = 0
  for pair in 0..(waves.size + 1) / 2 {
    spec done = min(2 * pair, waves.size)

    invariant round >= 0
    invariant if is_tracked and pair > 0 {
      hand_travel(stroke, waves[0], waves[done - 1]).abs() <= round
    }

    invariant if is_tracked and keeps_to_one_side(stroke) { 2 * round <= pair * turn }

    round += (sweeps[2 * pair] + (sweeps.get(2 * pair + 1) else 0)).abs()
  }

  2 * max(waves.size, 2) * turn < 5 * round
}

// Whether any one wave took the hand over halfway round. That would be counted as a turn of the
// plate, and a hand that made nine waves a turn would be offered four.
pub fn slips_round(stroke: Stroke, waves: [Wave]) -> Bool {
  claim if stroke.knows_wheel() {
    result == any wave in waves { 2 * hand_travel(stroke, wave, wave).abs() > turn }
  }

  claim if stroke.knows_wheel() and keeps_to_one_side(stroke) { not result }

  hand_sweeps(stroke, waves).any(sweep => 2 * sweep.abs() > turn)
}

// Whether the waves take the hand to and fro by turns, each of them farther than it is high. That
// hand makes two waves with every wiggle, and their average is like neither of them.
pub fn goes_side_to_side(stroke: Stroke, waves: [Wave]) -> Bool {
  // A hand that stays on one spoke, or goes steadily along, is never taken for that.
  claim if result and stroke.knows_wheel() {
    every i in 1..waves.size {
      hand_travel(stroke, waves[i - 1], waves[i - 1]).sign()
        != hand_travel(stroke, waves[i], waves[i]).sign()
    }
  }

  sweeps = hand_sweeps(stroke, waves)
  for i, wave in waves {
    invariant every k in 1..i { sweeps[k - 1].sign() != sweeps[k].sign() }

    if i > 0 and sweeps[i - 1].sign() == sweeps[i].sign() { return false }
    if arc_length(wave, sweeps[i]) <= F64(wave.height) { return false }
  }

  true
}

// How far it is through this angle, along the middle of a wave.
fn arc_length(wave: Wave, angle: Int) -> F64 {
  F64(wave.start.radius + wave.end.radius) / 2.0 * tau * F64(angle.abs()) / F64(turn)
}

fn hand_sweeps(stroke: Stroke, waves: [Wave]) -> List<Int> {
  claim result.size == waves.size
  claim if stroke.knows_wheel() {
    every i, wave in waves { result[i] == hand_travel(stroke, wave, wave) }
  }

  if not stroke.knows_wheel() { return waves.map(beyond_any_wheel) }
  waves.map(wave => stroke.hand_at(wave.end.time).angle - stroke.hand_at(wave.start.time).angle)
}

// A wheel turns one way and has a top speed, so this much of a wave's sweep can only be the hand's.
fn beyond_any_wheel(wave: Wave) -> Int {
  wave.sweep() - wave.sweep().clamp(0, top_speed * wave.duration() / 1000)
}
