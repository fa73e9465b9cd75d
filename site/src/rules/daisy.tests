import ./hands { told_to_kick, trail, verdict }
import ./stroke { Stroke }

fn swing(kicks: Int, beat_ms: Int, duration_ms: Int) -> Stroke {
  trail(kicks, beat_ms, duration_ms, p => (0.4 * p.sin(), 0.01 * p.cos()))
}

test "twelve petals in a turn are offered as twelve, however the hand slips past the center" {
  (sway, below) = each((0.01, 0.0), (-0.01, 0.0), (0.0, 0.0), (0.0, 0.01), (0.0, 0.05))
  expect verdict(trail(1, 740, 4_440, p => (0.4 * p.sin(), below + sway * p.cos()))) == "Even to 12"
}

test "a daisy's count follows the beat and the wheel" {
  expect verdict(swing(1, 800, 4_800)) == "Even to 11"
  expect verdict(swing(2, 740, 4_440)) == "Even to 6"
}

test "a daisy swing on a still wheel is told to kick" {
  expect verdict(swing(0, 740, 4_440)) == told_to_kick
}
