import random
import ./gesture { kicked_wheel }
import ./hands { told_of_center, told_to_kick, told_to_wiggle, trail, verdict }

test "a wiggle from side to side on a turning wheel isn't told to kick" {
  expect verdict(trail(1, 400, 4_400, p => (0.2 * p.sin(), 0.5))) == told_to_wiggle
}

test "at every speed that a stroke can end on, only under 5 rpm is told to kick" {
  stuck = trail(0, 400, 2_000, p => (0.2 * p.sin(), 0.5))
  var wheel = kicked_wheel(4), shown = Set<Int>()
  while not shown.has(0) {
    wheel.coast(100)
    var stroke = copy stuck
    stroke.extend(0, stuck.last().spot(), wheel)
    expect verdict(stroke) == if wheel.rpm() < 5 { told_to_kick } else { told_to_wiggle }
    shown.add(wheel.rpm())
  }

  expect shown.size == 61
}

test "petals that miss or overshoot the center at a perfect beat are told about their aim" {
  stroke = each(
    trail(1, 500, 4_500, p => (0.2 + 0.3 * p.sin(), 0.01)),
    trail(1, 500, 4_500, p => (0.2 + 0.25 * p.sin(), 0.01 * p.cos())),
    trail(1, 500, 4_500, p => (0.2 - 0.21 * p.cos(), 0.01 * (p / 2.0).sin())),
    trail(1, 740, 4_450, p => (0.08 + 0.3 * p.sin(), 0.0)),
  )

  expect verdict(stroke) == told_of_center
}

test "an even daisy, a still wheel and strokes that stay clear of the center aren't" {
  expect verdict(trail(1, 740, 4_450, p => (0.3 * p.sin(), 0.0))) == "Even to 12"
  expect verdict(trail(0, 740, 4_450, p => (0.3 * p.sin(), 0.0))) == told_to_kick
  expect verdict(trail(1, 400, 4_400, p => (0.2 * p.sin(), 0.5))) == told_to_wiggle
  circles = trail(1, 740, 4_450, p => (0.1 + 0.3 * p.cos(), 0.3 * p.sin()))
  expect verdict(circles).starts_with("Left as drawn: Those circles went round the center.")
  quickening = trail(1, 400, 4_400, p => (0.7 + 0.1 * (p * p / 69.0).sin(), 0.0))
  expect verdict(quickening).starts_with("Left as drawn: That had no steady rhythm.")
}

// How near the hand came to the center, going straight from each frame's place to the next.
fn nearest_approach(stroke: Stroke) -> F64 {
  points = stroke.in_room(0, stroke.samples.size - 1).map(sample => sample.spot().point())
  var nearest = points[0].distance()
  for i in 1..points.size {
    (from, to) = (points[i - 1], points[i])
    for step in 1..=100 {
      part = F64(step) / 100.0
      nearest =
        min(nearest, (from.x + part * (to.x - from.x)).hypot(from.y + part * (to.y - from.y)))
    }
  }

  nearest
}

// Any oval or straight swing round about the center, which may be steady or speed up.
fn any_swing(seed: Int) -> Stroke {
  var rng = random.new(seed)
  (right, down) = (0.3 * rng.float(), 0.2 * rng.float())
  (width, height) =
    (0.05 + 0.35 * rng.float(), if rng.chance(0.5) { 0.0 } else { 0.3 * rng.float() })
  hurry = if rng.chance(0.3) { 0.03 } else { 0.0 }
  (kicks, beat_ms, frame_ms) = (rng.between(0, 4), rng.between(300, 900), rng.between(8, 100))
  trail(kicks, beat_ms, rng.between(500, 5_000), p => {
    phase = p + hurry * p * p
    (right + width * phase.sin(), down + height * phase.cos())
  }, frame_ms: frame_ms)
}

test "near the center no rhythm, circle or sideways swing is blamed, and other advice stays" (
  seed: u16,
) {
  stroke = any_swing(seed)
  nearest = nearest_approach(stroke)
  _ = offer_for(stroke) catch miss {
    if nearest.is_near(0.1, 0.001) or verdict(stroke).starts_with("All the way round") { return }
    usual = "Left as drawn: {reason(miss, stroke.last_rpm >= 5)}"
    blames = ["no steady rhythm", "circles", "side to side"].any(words => usual.contains(words))
    expect verdict(stroke) == if blames and nearest < 0.1 { told_of_center } else { usual }
    return
  }

  expect verdict(stroke).starts_with("Even to")
}

test "a pass at just 0.1 from the center counts, even between two frames" {
  (below, frame_ms) = (each(0.1, 0.101), each(4, 100))
  stroke = trail(1, 740, 4_450, p => (0.15 + 0.4 * p.sin(), below), frame_ms: frame_ms)
  expect offer_for(stroke) fails Miss.unsteady
  expect (verdict(stroke) == told_of_center) == (below == 0.1)
}
