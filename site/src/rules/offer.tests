import math { pi }
import random
import ./gesture { Gesture, kicked_wheel }
import ./hands { Kicks, Tempo, border_of, slipping, trail, verdict, wavering }
import ./stroke { Sample }

// Counts the waves as an eye would, by how often the line rises through its middle.
fn rises(outline: [Spot]) -> Int {
  middle = outline.sum(spot => spot.radius) / outline.size
  var count = 0
  for i in 1..outline.size {
    if outline[i - 1].radius < middle <= outline[i].radius { count += 1 }
  }

  count
}

// Ten waves are timed, from 0.2 s to 4.2 s. By calculus the wheel makes 0.913 of a turn in that
// time, which is 10.95 waves a turn.
test "a wavering hand gets eleven even waves, at its own place and size" {
  outline = border_of(wavering).outline()
  radii = outline.map(spot => spot.radius).sorted()
  expect rises(outline) == 11
  expect 6_250 < radii[0] < 6_550 and 7_450 < radii[radii.size - 1] < 7_750
}

test "the border that's drawn has the count that calculus gives" (wave_ms: Tempo, kicks: Kicks) {
  hand = Gesture { ..wavering, duration_ms: 9 * wave_ms, wave_ms, wobble: 0.0 }
  border = offer_for(hand.trail(kicked_wheel(kicks))).border

  (from, to) = (0.5 * F64(wave_ms) / 1000.0, 8.5 * F64(wave_ms) / 1000.0)
  decay = (-from / 30.0).exp() - (-to / 30.0).exp()
  turns = (0.25 * F64(kicks) + 0.06) * 30.0 * decay - 0.06 * (to - from)
  expect F64(rises(border.outline())).is_near(8.0 / turns, 0.51)
}

test "a stroke that runs counterclockwise gets as many waves" {
  samples = wavering.trail(kicked_wheel(1)).samples.map(it => Sample { ..it, angle: -it.angle })
  expect rises(offer_for(Stroke { samples }).border.outline()) == 11
}

test "a ring, a spiral and a wiggle on a still wheel get no border" {
  expect border_of(Gesture { ..wavering, depth: 0.0, drift: each(0.0, -0.5) }) fails Miss.too_few
  expect offer_for(wavering.trail(kicked_wheel(0))) fails Miss.not_turning
}

test "a short wiggle at the start of a long ring gets no border" {
  var samples = Gesture { ..wavering, duration_ms: 2_000 }.trail(kicked_wheel(1)).samples
  samples.push(Sample { time: 9_000, angle: 2 * turn, radius: 7_000 })
  expect offer_for(Stroke { samples }) fails Miss.unsteady
}

test "the waves have to fill half of the stroke's time, to the millisecond" {
  // Four waves of 400 ms are timed.
  var samples = zigzag(12, 200)
  time = each(3_200, 3_201)
  samples.push(Sample { ..samples[11], time })
  expect (verdict(Stroke { samples }) == "Even to 10") == (time == 3_200)
}

// A saved stroke could hold these, and taking their offer used to divide by zero.
test "waves that take no time have no rhythm" {
  expect offer_for(Stroke { samples: zigzag(12, 0) }) fails Miss.unsteady
}

fn zigzag(corners: Size, swing_ms: Int) -> List<Sample> {
  List.filled_by(corners, i => Sample {
    time: i * swing_ms,
    angle: i * 50_000,
    radius: 5_000 + i % 2 * 1_000,
  })
}

// Twenty swings, whose times and sizes vary at random by up to this percentage.
fn scribble(seed: Int, percent: Int) -> Stroke {
  var rng = random.new(seed), samples = List<Sample>(), from = 5_000
  for swing in 0..20 {
    to = 5_000
      + 10 * rng.between(100 - percent, 100 + percent) * if swing % 2 == 0 { 1 } else { -1 }
    frames = rng.between(100 - percent, 100 + percent) / 4
    for frame in 0..frames {
      eased = (1.0 - (pi * F64(frame) / F64(frames)).cos()) / 2.0
      radius = from + (F64(to - from) * eased).to_int_clamped()
      samples.push(Sample { time: 16 * samples.size, angle: 3_000 * samples.size, radius })
    }

    from = to
  }

  Stroke { samples }
}

fn offers_in_200(percent: Int) -> Int {
  var offers = 0
  for seed in 0..200 {
    _ = offer_for(scribble(seed, percent)) catch _ { continue }
    offers += 1
  }

  offers
}

test "hardly any scribble is even enough by chance to pass for a rhythm" {
  expect offers_in_200(80) <= 10
}

test "a hand whose swings vary by a quarter always gets an offer" {
  expect offers_in_200(25) == 200
}

test "a stroke with two faults is refused for the one that's looked for first" {
  short_daisy = trail(1, 740, 740, p => (0.4 * p.sin(), 0.0))
  expect offer_for(short_daisy) fails Miss.too_few
  expect offer_for(Stroke { samples: short_daisy.samples }) fails Miss.wheel_unknown

  short_circles = trail(1, 740, 2_600, p => (0.1 + 0.3 * p.cos(), 0.3 * p.sin()))
  expect measure(find_figure(short_circles).waves()) fails Miss.too_few
  expect offer_for(short_circles) fails Miss.circling

  // A wiggle that slips round the center, or goes from side to side, and then rests for too long.
  var resting = each(slipping(0.19), trail(2, 500, 2_200, p => (0.2 * p.sin(), 0.5)))
  for _ in 0..40 { resting.extend(250, resting.last().spot(), kicked_wheel(0)) }
  expect offer_for(resting) fails Miss.unsteady
}
