import ./figure { find_figure }
import ./gesture { Gesture, kicked_wheel }
import ./polar { Radius }
import ./stroke { Stroke }

test "the waves have the hand's timing and size, even with few frames" {
  hand = Gesture { duration_ms: 4_000, radius: 0.6, depth: 0.05, wave_ms: 400 }
  waves = find_figure(hand.trail(kicked_wheel(1), frame_ms: each(4, 16, 33))).waves()
  expect waves.size == 9
  expect waves.all(wave => (wave.duration() - 400).abs() <= 3 and 960 <= wave.height <= 1_000)
}

test "a ring, a spiral and a tremor have no waves" {
  hand = Gesture { duration_ms: 4_000, radius: 0.3, drift: each(0.0, 0.5), depth: each(0.0, 0.007) }
  expect find_figure(hand.trail(kicked_wheel(1))).waves().is_empty()
}

test "in any scribble, each wave begins where the last one ended" (radii: List<Radius>) {
  var samples: List<Sample> = [Sample { time: 0, angle: 0, radius: 0 }]
  for i, radius in radii {
    samples.push(Sample { time: 16 * (i + 1), angle: 4_000 * i, radius })
  }

  waves = find_figure(Stroke { samples }).waves()
  for i in 1..waves.size { expect waves[i].start == waves[i - 1].end }
  expect waves.all(wave => wave.duration() > 0 and wave.height >= 150)
}
