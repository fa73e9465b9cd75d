import math { pi, tau }
import random
import ./gesture { Gesture, kicked_wheel }
import ./hands { trail, turns_by_calculus, verdict }
import ./stroke { Sample }

const petals = Gesture { duration_ms: 4_400, radius: 0.7, depth: 0.06, wave_ms: 400, wobble: 1.0 }

fn border_of(hand: Gesture) -> Border { offer_for(hand.trail(kicked_wheel(1))).border }

// Counts the waves as an eye would, by how often the line rises through its middle.
fn rises(outline: [Spot]) -> Int {
  middle = outline.sum(spot => spot.radius) / outline.size
  var count = 0
  for i in 1..outline.size {
    if outline[i - 1].radius < middle <= outline[i].radius { count += 1 }
  }

  count
}

fn doubles_back(outline: [Spot]) -> Bool { outline != outline.sorted_by(spot => spot.angle) }

// Ten waves are timed, from 0.2 s to 4.2 s. By calculus the wheel makes 0.913 of a turn in that
// time, which is 10.95 waves a turn.
test "a wavering hand gets eleven even waves, at its own place and size" {
  outline = border_of(petals).outline()
  radii = outline.map(spot => spot.radius).sorted()
  expect rises(outline) == 11
  expect 6_250 < radii[0] < 6_550 and 7_450 < radii[radii.size - 1] < 7_750
}

type Tempo = Int where 200 <= it <= 1_000
type Kicks = Int where 1 <= it <= 4

test "the border that's drawn has the count that calculus gives" (wave_ms: Tempo, kicks: Kicks) {
  hand = Gesture { ..petals, duration_ms: 9 * wave_ms, wave_ms, wobble: 0.0 }
  border = offer_for(hand.trail(kicked_wheel(kicks))).border

  (from, to) = (0.5 * F64(wave_ms) / 1000.0, 8.5 * F64(wave_ms) / 1000.0)
  decay = (-from / 30.0).exp() - (-to / 30.0).exp()
  turns = (0.25 * F64(kicks) + 0.06) * 30.0 * decay - 0.06 * (to - from)
  expect F64(rises(border.outline())).is_near(8.0 / turns, 0.51)
}

test "a hand that circles gets loops, and one that only wiggles doesn't" {
  expect doubles_back(border_of(Gesture { ..petals, sway: 0.1 }).outline())
  expect not doubles_back(border_of(petals).outline())
}

test "a drifting hand leaves no step between one wave and the next" {
  level = border_of(Gesture { ..petals, wobble: 0.0 })
  drifting = border_of(Gesture { ..petals, wobble: 0.0, radius: 0.5, drift: 0.3 })
  expect (join_step(drifting) - join_step(level)).abs() < 20
}

test "the averaged wave ends just where it began, even for a hand that jumps" {
  stroke =
    trail(1, 437, 2_400, p => (if p.sin() > 0.0 { 0.8 } else { 0.4 - 0.005 * p }, 0.0), frame_ms: 1)
  waves = pin_to_path(stroke, find_figure(stroke).waves())
  expect average_spot(stroke, waves, steps_per_wave) == offer_for(stroke).border.motif[0]
}

test "the step from one wave to the next is like the steps on either side of it" (
  seed: u16,
  wave_ms: Tempo,
  kicks: Kicks,
) {
  var rng = random.new(seed)
  hand = Gesture {
    duration_ms: 7 * wave_ms,
    radius: 0.55,
    drift: 0.4 * rng.float() - 0.2,
    depth: 0.08 + 0.07 * rng.float(),
    sway: 0.2 * rng.float() - 0.1,
    wave_ms,
    wobble: rng.float(),
  }

  border = offer_for(hand.trail(kicked_wheel(kicks), frame_ms: 4)).border
  spots = List.filled_by(4, i => border.spot(i - 2))
  expect is_smooth(spots.map(spot => spot.radius), wave_ms, 15)
  expect is_smooth(spots.map(spot => spot.angle), wave_ms, 400)
}

// Whether the middle of three steps is the average of the other two, give or take the wave's own
// bend. Every step is timed in whole milliseconds, so it may also be one of those too long.
fn is_smooth(places: [Int], wave_ms: Int, bend: Int) -> Bool {
  [a, b, c, d] = places else panic("three steps have four ends")
  in_one_ms = (d - a).abs() * steps_per_wave / (3 * wave_ms)
  ((c - b) - (b - a + d - c) / 2).abs() <= bend + in_one_ms
}

fn join_step(border: Border) -> Int { border.spot(0).radius - border.spot(-1).radius }

test "a stroke that runs counterclockwise gets as many waves" {
  samples = petals.trail(kicked_wheel(1)).samples.map(it => Sample { ..it, angle: -it.angle })
  expect rises(offer_for(Stroke { samples }).border.outline()) == 11
}

test "a ring, a spiral and a wiggle on a still wheel get no border" {
  expect border_of(Gesture { ..petals, depth: 0.0, drift: each(0.0, -0.5) }) fails Miss.too_few
  expect offer_for(petals.trail(kicked_wheel(0))) fails Miss.not_turning
}

test "a short wiggle at the start of a long ring gets no border" {
  var samples = Gesture { ..petals, duration_ms: 2_000 }.trail(kicked_wheel(1)).samples
  samples.push(Sample { time: 9_000, angle: 2 * turn, radius: 7_000 })
  expect offer_for(Stroke { samples }) fails Miss.unsteady
}

test "the waves have to fill half of the stroke's time, to the millisecond" {
  // Four waves of 400 ms are timed.
  var samples = zigzag(12, 200)
  time = each(3_200, 3_201)
  samples.push(Sample { ..samples[11], time })
  expect (verdict(Stroke { samples }) == "Even to 10") == (time == 3_200)
}

// A saved stroke could hold these, and taking their offer used to divide by zero.
test "waves that take no time have no rhythm" {
  expect offer_for(Stroke { samples: zigzag(12, 0) }) fails Miss.unsteady
}

fn zigzag(corners: Size, swing_ms: Int) -> List<Sample> {
  List.filled_by(corners, i => Sample {
    time: i * swing_ms,
    angle: i * 50_000,
    radius: 5_000 + i % 2 * 1_000,
  })
}

// Twenty swings, whose times and sizes vary at random by up to this percentage.
fn scribble(seed: Int, percent: Int) -> Stroke {
  var rng = random.new(seed), samples = List<Sample>(), from = 5_000
  for swing in 0..20 {
    to = 5_000
      + 10 * rng.between(100 - percent, 100 + percent) * if swing % 2 == 0 { 1 } else { -1 }
    frames = rng.between(100 - percent, 100 + percent) / 4
    for frame in 0..frames {
      eased = (1.0 - (pi * F64(frame) / F64(frames)).cos()) / 2.0
      radius = from + (F64(to - from) * eased).to_int_clamped()
      samples.push(Sample { time: 16 * samples.size, angle: 3_000 * samples.size, radius })
    }

    from = to
  }

  Stroke { samples }
}

fn offers_in_200(percent: Int) -> Int {
  var offers = 0
  for seed in 0..200 {
    _ = offer_for(scribble(seed, percent)) catch _ { continue }
    offers += 1
  }

  offers
}

test "hardly any scribble is even enough by chance to pass for a rhythm" {
  expect offers_in_200(80) <= 10
}

test "a hand whose swings vary by a quarter always gets an offer" {
  expect offers_in_200(25) == 200
}

const told_of_circles = "Left as drawn: Those circles went round the center. "
  + "For a border of loops, circle to one side of it."

test "circles that take in the center are left as drawn, either way round" {
  height = each(0.3, -0.3)
  expect verdict(trail(1, 740, 4_440, p => (0.1 + 0.3 * p.cos(), height * p.sin())))
    == told_of_circles
}

test "circles round the center are left as drawn even if they change direction" {
  stroke = trail(4, 1_300, 7_800, p => (0.1 + 0.3 * p.cos(), 0.3 * (p - 3.0 * tau).abs().sin()))
  expect verdict(stroke) == told_of_circles
}

test "a stroke that was saved without the wheel's angles is circling if no wheel could explain it" {
  height = each(0.3, -0.3)
  circles = trail(1, 740, 4_440, p => (0.1 + 0.3 * p.cos(), height * p.sin()))
  wiggles = trail(4, 500, 3_000, p => (0.7 + 0.1 * p.sin(), 0.0))
  expect verdict(Stroke { samples: circles.samples }) == told_of_circles
  expect offer_for(Stroke { samples: wiggles.samples }) == offer_for(wiggles)
}

test "a fast wheel, or a hand that goes slowly round a still one, gets its border" {
  expect verdict(trail(4, 500, 3_000, p => (0.7 + 0.1 * p.sin(), 0.0))) == "Even to 2"
  expect verdict(round_the_plate(8.0, 0)) == "Even to 8"
}

// Eight waves, from a hand that goes round the center with this many of them.
fn round_the_plate(waves: F64, kicks: Int) -> Stroke {
  trail(kicks, 500, 4_000, p => {
    radius = 0.7 + 0.1 * p.sin()
    (radius * (p / waves).cos(), radius * (p / waves).sin())
  })
}

test "a hand that was already even gets a border along its own line, whichever way it went" {
  way = each(1.0, -1.0)

  // These waves lean, so they'd show it if they were read backward.
  stroke = trail(0, 500, 4_000, p => {
    radius = 0.6 + 0.1 * p.sin() + 0.03 * (2.0 * p).sin()
    angle = 1.0 + way * p / 8.0 + 0.05 * p.cos()
    (radius * angle.cos(), radius * angle.sin())
  }, frame_ms: 2)

  drawn = stroke.spots().map(spot => spot.point())
  for spot in offer_for(stroke).border.outline() {
    point = spot.point()
    expect drawn.any(it => (it.x - point.x).hypot(it.y - point.y) < 0.004)
  }
}

type AnyKicks = Int where 0 <= it <= 4

// Six times round an oval, either way. Its middle is `offset` of its radii from the plate's center.
fn ovals(seed: Int, offset: F64, beat_ms: Int, kicks: Int) -> Stroke {
  var rng = random.new(seed)
  (width, start) = (0.25 + 0.1 * rng.float(), tau * rng.float())
  height = width * (1.15 + 0.5 * rng.float()) * if seed % 2 == 0 { 1.0 } else { -1.0 }
  trail(
    kicks,
    beat_ms,
    6 * beat_ms,
    p => (width * (offset + (p + start).cos()), height * (p + start).sin()),
  )
}

test "ovals are told to move aside just when they take in the center" (
  seed: u16,
  beat_ms: Tempo,
  kicks: AnyKicks,
) {
  offset = each(0.0, 0.2, 0.5, 1.1, 1.6)
  expect (verdict(ovals(seed, offset, beat_ms, kicks)) == told_of_circles) == (offset < 1.0)
}

test "going round with one or two waves is circling, and with three isn't" (kicks: AnyKicks) {
  waves = each(1.0, 1.5, 2.0, 2.4, 2.49, 2.51, 2.6, 3.0, 8.0)
  stroke = round_the_plate(each(waves, -waves), kicks)
  expect (verdict(stroke) == told_of_circles) == (waves < 2.5)
}

test "a straight wiggle that just overshoots the center hasn't gone round it" {
  below = each(0.001, -0.001, 0.0)
  expect verdict(trail(1, 500, 4_500, p => (0.195 + 0.2 * p.sin(), below))) == "Even to 9"
}

// Nine waves that overshoot the center below it, except that the fourth comes back above it.
fn slipping(radius: F64) -> Stroke {
  trail(1, 500, 4_500, p => {
    (radius + 0.2 * p.sin(), if 15.0 < p < 20.0 { -0.03 * p.cos() } else { 0.03 })
  })
}

test "one slip round the center isn't counted as a turn of the plate" {
  expect verdict(slipping(0.21)) == "Even to 9"
  expect verdict(slipping(0.19))
    == "Left as drawn: One wave slipped round the center, which spoils the count. Keep to one side of it."
}

test "a hand that hovers by the center gets the wheel's count or none" (seed: u16, kicks: Kicks) {
  var rng = random.new(seed)
  (middle, wander, start) = (0.18 + 0.04 * rng.float(), 0.05 * rng.float(), tau * rng.float())
  stroke = trail(kicks, 500, 4_500, p => {
    (middle + 0.2 * p.sin() + 0.01 * (p / 3.0 + start).sin(), wander * (p / 1.3 + start).sin())
  })

  offer = offer_for(stroke) catch _ { return }

  // The hand's own wandering adds or takes away less than a tenth of a turn.
  turns = turns_by_calculus(kicks, 4_500)
  expect 9.0 / (turns + 0.1) - 0.5 <= F64(offer.border.waves) <= 9.0 / (turns - 0.1) + 0.5
}

const told_of_sides = "Left as drawn: Those swings went from side to side. "
  + "For a border, wiggle toward the rim and back."

// The hand passes its nearest point to the center twice in each wiggle. This makes four loops.
test "four wiggles a turn from side to side aren't evened to eight" {
  expect verdict(trail(2, 500, 2_200, p => (0.2 * p.sin(), 0.5))) == told_of_sides
}

test "circles round the center that turn back after each lap are left as drawn" {
  stroke = trail(3, 1_400, 11_200, p => {
    angle = pi + (p % (2.0 * tau) - tau).abs()
    (0.1 + 0.3 * angle.cos(), 0.3 * angle.sin())
  })

  expect verdict(stroke) == told_of_sides
}

// The hand is 0.5 out at the middle of each swing, and has gone 1.41 sways along since the last.
test "a wiggle may wander to and fro, as long as its waves are higher than that" {
  sway = each(0.13, 0.15)
  stroke = trail(2, 500, 4_500, p => {
    (radius, angle) = (0.5 + 0.1 * p.sin(), sway / 0.5 * (p / 2.0 + pi / 4.0).sin())
    (radius * angle.cos(), radius * angle.sin())
  })

  expect verdict(stroke) == if 1.41 * sway < 0.2 { "Even to 4" } else { told_of_sides }
}

test "a stroke with two faults is refused for the one that's looked for first" {
  short_daisy = trail(1, 740, 740, p => (0.4 * p.sin(), 0.0))
  expect offer_for(short_daisy) fails Miss.too_few
  expect offer_for(Stroke { samples: short_daisy.samples }) fails Miss.wheel_unknown

  short_circles = trail(1, 740, 2_600, p => (0.1 + 0.3 * p.cos(), 0.3 * p.sin()))
  expect measure(find_figure(short_circles).waves()) fails Miss.too_few
  expect offer_for(short_circles) fails Miss.circling

  // A wiggle that slips round the center, or goes from side to side, and then rests for too long.
  var resting = each(slipping(0.19), trail(2, 500, 2_200, p => (0.2 * p.sin(), 0.5)))
  for _ in 0..40 { resting.extend(250, resting.last().spot(), kicked_wheel(0)) }
  expect offer_for(resting) fails Miss.unsteady
}
