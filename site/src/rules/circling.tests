import math { pi }
import random
import ./hands {
  Kicks, Tempo, slipping, told_of_circles, told_of_sides, told_of_slipping, trail,
  turns_by_calculus, verdict,
}
import ./offer { offer_for }

test "circles that take in the center are left as drawn, either way round" {
  height = each(0.3, -0.3)
  expect verdict(trail(1, 740, 4_440, p => (0.1 + 0.3 * p.cos(), height * p.sin())))
    == told_of_circles
}

test "circles round the center are left as drawn even if they change direction" {
  stroke = trail(4, 1_300, 7_800, p => (0.1 + 0.3 * p.cos(), 0.3 * (p - 3.0 * tau).abs().sin()))
  expect verdict(stroke) == told_of_circles
}

test "a stroke that was saved without the wheel's angles is circling if no wheel could explain it" {
  height = each(0.3, -0.3)
  circles = trail(1, 740, 4_440, p => (0.1 + 0.3 * p.cos(), height * p.sin()))
  wiggles = trail(4, 500, 3_000, p => (0.7 + 0.1 * p.sin(), 0.0))
  expect verdict(Stroke { samples: circles.samples }) == told_of_circles
  expect offer_for(Stroke { samples: wiggles.samples }) == offer_for(wiggles)
}

test "a fast wheel, or a hand that goes slowly round a still one, gets its border" {
  expect verdict(trail(4, 500, 3_000, p => (0.7 + 0.1 * p.sin(), 0.0))) == "Even to 2"
  expect verdict(round_the_plate(8.0, 0)) == "Even to 8"
}

// Eight waves, from a hand that goes round the center with this many of them.
fn round_the_plate(waves: F64, kicks: Int) -> Stroke {
  trail(kicks, 500, 4_000, p => {
    radius = 0.7 + 0.1 * p.sin()
    (radius * (p / waves).cos(), radius * (p / waves).sin())
  })
}

type AnyKicks = Int where 0 <= it <= 4

// Six times round an oval, either way. Its middle is `offset` of its radii from the plate's center.
fn ovals(seed: Int, offset: F64, beat_ms: Int, kicks: Int) -> Stroke {
  var rng = random.new(seed)
  (width, start) = (0.25 + 0.1 * rng.float(), tau * rng.float())
  height = width * (1.15 + 0.5 * rng.float()) * if seed % 2 == 0 { 1.0 } else { -1.0 }
  trail(
    kicks,
    beat_ms,
    6 * beat_ms,
    p => (width * (offset + (p + start).cos()), height * (p + start).sin()),
  )
}

test "ovals are told to move aside just when they take in the center" (
  seed: u16,
  beat_ms: Tempo,
  kicks: AnyKicks,
) {
  offset = each(0.0, 0.2, 0.5, 1.1, 1.6)
  expect (verdict(ovals(seed, offset, beat_ms, kicks)) == told_of_circles) == (offset < 1.0)
}

test "going round with one or two waves is circling, and with three isn't" (kicks: AnyKicks) {
  waves = each(1.0, 1.5, 2.0, 2.4, 2.49, 2.51, 2.6, 3.0, 8.0)
  stroke = round_the_plate(each(waves, -waves), kicks)
  expect (verdict(stroke) == told_of_circles) == (waves < 2.5)
}

test "a straight wiggle that just overshoots the center hasn't gone round it" {
  below = each(0.001, -0.001, 0.0)
  expect verdict(trail(1, 500, 4_500, p => (0.195 + 0.2 * p.sin(), below))) == "Even to 9"
}

test "one slip round the center isn't counted as a turn of the plate" {
  expect verdict(slipping(0.21)) == "Even to 9"
  expect verdict(slipping(0.19)) == told_of_slipping
}

test "a hand that hovers by the center gets the wheel's count or none" (seed: u16, kicks: Kicks) {
  var rng = random.new(seed)
  (middle, wander, start) = (0.18 + 0.04 * rng.float(), 0.05 * rng.float(), tau * rng.float())
  stroke = trail(kicks, 500, 4_500, p => {
    (middle + 0.2 * p.sin() + 0.01 * (p / 3.0 + start).sin(), wander * (p / 1.3 + start).sin())
  })

  offer = offer_for(stroke) catch _ { return }

  // The hand's own wandering adds or takes away less than a tenth of a turn.
  turns = turns_by_calculus(kicks, 4_500)
  expect 9.0 / (turns + 0.1) - 0.5 <= F64(offer.border.waves) <= 9.0 / (turns - 0.1) + 0.5
}

// The hand passes its nearest point to the center twice in each wiggle. This makes four loops.
test "four wiggles a turn from side to side aren't evened to eight" {
  expect verdict(trail(2, 500, 2_200, p => (0.2 * p.sin(), 0.5))) == told_of_sides
}

test "circles round the center that turn back after each lap are left as drawn" {
  stroke = trail(3, 1_400, 11_200, p => {
    angle = pi + (p % (2.0 * tau) - tau).abs()
    (0.1 + 0.3 * angle.cos(), 0.3 * angle.sin())
  })

  expect verdict(stroke) == told_of_sides
}

// The hand is 0.5 out at the middle of each swing, and has gone 1.41 sways along since the last.
test "a wiggle may wander to and fro, as long as its waves are higher than that" {
  sway = each(0.13, 0.15)
  stroke = trail(2, 500, 4_500, p => {
    (radius, angle) = (0.5 + 0.1 * p.sin(), sway / 0.5 * (p / 2.0 + pi / 4.0).sin())
    (radius * angle.cos(), radius * angle.sin())
  })

  expect verdict(stroke) == if 1.41 * sway < 0.2 { "Even to 4" } else { told_of_sides }
}
