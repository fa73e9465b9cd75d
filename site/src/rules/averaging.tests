import random
import ./border { Border }
import ./figure { find_figure }
import ./gesture { Gesture, kicked_wheel }
import ./hands { Kicks, Tempo, border_of, trail, wavering }
import ./offer { offer_for }

fn doubles_back(outline: [Spot]) -> Bool { outline != outline.sorted_by(spot => spot.angle) }

test "a hand that circles gets loops, and one that only wiggles doesn't" {
  expect doubles_back(border_of(Gesture { ..wavering, sway: 0.1 }).outline())
  expect not doubles_back(border_of(wavering).outline())
}

test "a drifting hand leaves no step between one wave and the next" {
  level = border_of(Gesture { ..wavering, wobble: 0.0 })
  drifting = border_of(Gesture { ..wavering, wobble: 0.0, radius: 0.5, drift: 0.3 })
  expect (join_step(drifting) - join_step(level)).abs() < 20
}

fn join_step(border: Border) -> Int { border.spot(0).radius - border.spot(-1).radius }

test "the averaged wave ends just where it began, even for a hand that jumps" {
  stroke =
    trail(1, 437, 2_400, p => (if p.sin() > 0.0 { 0.8 } else { 0.4 - 0.005 * p }, 0.0), frame_ms: 1)
  waves = pin_to_path(stroke, find_figure(stroke).waves())
  expect average_spot(stroke, waves, steps_per_wave) == offer_for(stroke).border.motif[0]
}

test "the step from one wave to the next is like the steps on either side of it" (
  seed: u16,
  wave_ms: Tempo,
  kicks: Kicks,
) {
  var rng = random.new(seed)
  hand = Gesture {
    duration_ms: 7 * wave_ms,
    radius: 0.55,
    drift: 0.4 * rng.float() - 0.2,
    depth: 0.08 + 0.07 * rng.float(),
    sway: 0.2 * rng.float() - 0.1,
    wave_ms,
    wobble: rng.float(),
  }

  border = offer_for(hand.trail(kicked_wheel(kicks), frame_ms: 4)).border
  spots = List.filled_by(4, i => border.spot(i - 2))
  expect is_smooth(spots.map(spot => spot.radius), wave_ms, 15)
  expect is_smooth(spots.map(spot => spot.angle), wave_ms, 400)
}

// Whether the middle of three steps is the average of the other two, give or take the wave's own
// bend. Every step is timed in whole milliseconds, so it may also be one of those too long.
fn is_smooth(places: [Int], wave_ms: Int, bend: Int) -> Bool {
  [a, b, c, d] = places else panic("three steps have four ends")
  in_one_ms = (d - a).abs() * steps_per_wave / (3 * wave_ms)
  ((c - b) - (b - a + d - c) / 2).abs() <= bend + in_one_ms
}

test "a hand that was already even gets a border along its own line, whichever way it went" {
  way = each(1.0, -1.0)

  // These waves lean, so they'd show it if they were read backward.
  stroke = trail(0, 500, 4_000, p => {
    radius = 0.6 + 0.1 * p.sin() + 0.03 * (2.0 * p).sin()
    angle = 1.0 + way * p / 8.0 + 0.05 * p.cos()
    (radius * angle.cos(), radius * angle.sin())
  }, frame_ms: 2)

  drawn = stroke.spots().map(spot => spot.point())
  for spot in offer_for(stroke).border.outline() {
    point = spot.point()
    expect drawn.any(it => (it.x - point.x).hypot(it.y - point.y) < 0.004)
  }
}
