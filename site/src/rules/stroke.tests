import ./gesture { Gesture, kicked_wheel }

test "holding still makes a ring, whose angle runs on past a turn" {
  ring = Gesture { duration_ms: 10_000, radius: 0.5 }.trail(kicked_wheel(1))
  expect ring.samples.all(sample => sample.radius == 5_000)
  expect ring.duration() == 10_000

  // This is the integral of the wheel's speed over ten seconds.
  expect (ring.sweep() - 2_036_259).abs() < 5_000
}

test "drifting makes a spiral" {
  spiral = Gesture { duration_ms: 4_000, radius: 0.2, drift: 0.5 }.trail(kicked_wheel(4))
  for i in 1..spiral.samples.size {
    (before, after) = (spiral.samples[i - 1], spiral.samples[i])
    expect after.angle > before.angle and after.radius > before.radius
  }
}

test "petals crowd together as the wheel slows" {
  petals = Gesture { duration_ms: 8_000, radius: 0.6, depth: 0.1 }.trail(kicked_wheel(1))
  widths = List.filled_by(20, i => petals.at(400 * (i + 1)).angle - petals.at(400 * i).angle)
  for i in 1..20 { expect widths[i] < widths[i - 1] }
}

test "a stroke is read between its samples, and stops at its ends" {
  stroke = Stroke {
    samples: [
      Sample { time: 0, angle: 100, radius: 900 },
      Sample { time: 20, angle: 500, radius: 100 },
      Sample { time: 20, angle: 600, radius: 50 },
    ],
  }

  expect stroke.at(5) == Spot { angle: 200, radius: 700 }
  expect stroke.at(-1) == Spot { angle: 100, radius: 900 }
  expect stroke.at(each(20, 99)) == Spot { angle: 600, radius: 50 }
}

test "the hand's own path doesn't depend on the wheel" {
  hand = Gesture { duration_ms: 4_000, radius: 0.5, depth: 0.1, sway: 0.2 }
  frame_ms: StepMs = each(16, 250)
  still = hand.trail(kicked_wheel(0), frame_ms: frame_ms)
  turning = hand.trail(kicked_wheel(4), frame_ms: frame_ms)
  expect turning.in_room(0, still.samples.size - 1) == still.samples
  for time in [-1, 0, 1_234, 4_000, 4_001] { expect turning.hand_at(time) == still.at(time) }
}

test "the bulb lasts for 30 seconds" {
  duration_ms = each(29_990, 30_000)
  ring = Gesture { duration_ms, radius: 0.5 }.trail(kicked_wheel(1), frame_ms: 10)
  expect ring.is_spent() == (duration_ms == 30_000)
}
