// Tells when it was the hand, and not the wheel, that carried each wave round the center.
import ./polar { turn }
import ./stroke { Stroke }
import ./waves { Wave }
import ./wheel { top_speed }

// Whether the hand went round with every one or two waves, which is under 2.5 before rounding. The
// waves are taken in pairs, in which going to and fro cancels out, and a lone wave counts as a
// pair.
pub fn circles_center(stroke: Stroke, waves: [Wave]) -> Bool {
  round = hand_sweeps(stroke, waves).chunks(2).map(pair => pair.sum().abs()).sum()
  2 * max(waves.size, 2) * turn < 5 * round
}

// Whether any one wave took the hand over halfway round. That would be counted as a turn of the
// plate, and a hand that made nine waves a turn would be offered four.
pub fn slips_round(stroke: Stroke, waves: [Wave]) -> Bool {
  hand_sweeps(stroke, waves).any(sweep => 2 * sweep.abs() > turn)
}

fn hand_sweeps(stroke: Stroke, waves: [Wave]) -> List<Int> {
  if not stroke.knows_wheel() { return waves.map(beyond_any_wheel) }
  waves.map(wave => stroke.hand_at(wave.end.time).angle - stroke.hand_at(wave.start.time).angle)
}

// A wheel turns one way and has a top speed, so this much of a wave's sweep can only be the hand's.
fn beyond_any_wheel(wave: Wave) -> Int {
  wave.sweep() - wave.sweep().clamp(0, top_speed * wave.duration() / 1000)
}
