import math { pi, tau }
import random
import ./figure { find_figure }
import ./gesture { kicked_wheel }
import ./hands { Kicks, told_to_kick, trail, turns_by_calculus, verdict }
import ./offer { offer_for }
import ./polar { Radius, Spot }
import ./rhythm { Miss }
import ./wheel { StepMs }

fn swing(kicks: Int, beat_ms: Int, duration_ms: Int) -> Stroke {
  trail(kicks, beat_ms, duration_ms, p => (0.4 * p.sin(), 0.01 * p.cos()))
}

test "twelve petals in a turn are offered as twelve, however the hand slips past the center" {
  (sway, below) = each((0.01, 0.0), (-0.01, 0.0), (0.0, 0.0), (0.0, 0.01), (0.0, 0.05))
  expect verdict(trail(1, 740, 4_440, p => (0.4 * p.sin(), below + sway * p.cos()))) == "Even to 12"
}

test "a daisy's count follows the beat and the wheel" {
  expect verdict(swing(1, 800, 4_800)) == "Even to 11"
  expect verdict(swing(2, 740, 4_440)) == "Even to 6"
}

test "the border has that many petals, which reach as far as the hand did" {
  (beat_ms, count) = each((740, 12), (800, 11))
  tips = tips_of(offer_for(swing(1, beat_ms, 6 * beat_ms)).border.outline())
  expect tips.size == count and tips.all(tip => (tip.radius - 4_000).abs() < 10)
}

test "a daisy swing on a still wheel is told to kick" {
  expect verdict(swing(0, 740, 4_440)) == told_to_kick
}

test "a hand that turns its swing doesn't stand in for the wheel" {
  stroke =
    trail(0, 740, 4_440, p => (0.4 * p.sin() * (p / 6.0).cos(), 0.4 * p.sin() * (p / 6.0).sin()))
  expect verdict(stroke) == told_to_kick
}

test "all twelve petals are counted, in 1.013 turns, even with few frames" {
  pace = offer_for(trail(1, 740, 4_440, p => (0.4 * p.sin(), 0.0), frame_ms: each(4, 16, 100))).pace
  expect pace.waves == 12 and (pace.sweep - 1_013_000).abs() < 4_000
}

test "a petal that's cut short isn't counted" {
  pace = offer_for(trail(1, 740, 4_440, p => (0.4 * (p + 1.0).sin(), 0.0))).pace
  expect pace.waves == 11 and pace.nearest() == 12
}

test "lingering in the middle before and after isn't part of a petal" {
  stroke = trail(1, 740, 5_920, p => (0.4 * p.clamp(tau + 0.2, 7.0 * tau - 0.1).sin(), 0.0))
  pace = offer_for(stroke).pace
  turns = turns_by_calculus(1, 5_180) - turns_by_calculus(1, 740)
  expect pace.waves == 12 and (F64(pace.sweep) / F64(turn)).is_near(turns, 0.002)
}

test "the first and last petals are timed alike, wherever their passes go" {
  stroke = trail(1, 740, 1_480, p => (0.2 * p.sin(), 0.045 * (1.0 + p.cos()) * p.cos().abs()))
  expect (F64(offer_for(stroke).pace.sweep) / F64(turn)).is_near(turns_by_calculus(1, 1_480), 0.001)
}

test "a daisy may lie wholly in the middle" {
  expect verdict(trail(1, 740, 4_440, p => (0.08 * p.sin(), 0.01 * p.cos()))) == "Even to 12"
}

test "every swing has to pass within a tenth of the center" {
  expect verdict(trail(1, 740, 4_440, p => (0.4 * p.sin(), 0.1))) == "Even to 12"
  expect find_daisy(trail(1, 740, 4_440, p => (0.4 * p.sin(), 0.101))) is none
  one_astray = trail(1, 740, 4_440, p => (0.4 * p.sin(), if 17.0 < p < 21.0 { 0.11 } else { 0.09 }))
  expect find_daisy(one_astray) is none
}

test "every swing has to end over a quarter turn from where it began" {
  apart = each(0.24, 0.26, -0.24, -0.26)
  stroke = trail(1, 740, 4_440, p => {
    angle = if p.sin() > 0.0 { 0.0 } else { tau * apart }
    (0.4 * p.sin().abs() * angle.cos(), 0.4 * p.sin().abs() * angle.sin())
  })

  expect (find_daisy(stroke) is none) == (apart.abs() < 0.25)
}

test "a petal counts even if the hand is out and back in two frames" {
  expect offer_for(trail(1, 400, 2_400, p => (0.4 * p.sin(), 0.0), frame_ms: 100)).pace.waves == 12
}

test "the border's first petal lies along the hand's first, and doesn't lean" {
  stroke = trail(1, 740, 4_440, p => (0.0, 0.4 * p.sin()), frame_ms: 1)
  drawn = stroke.spots()[..=370].map(spot => spot.point())
  border = offer_for(stroke).border
  expect border.motif.all(spot => spot.angle.abs() < 300)
  for spot in border.outline()[..32] {
    // The wheel was quicker at first, so the hand's petal is a little wider.
    point = spot.point()
    expect drawn.any(it => (it.x - point.x).hypot(it.y - point.y) < 0.012)
  }
}

test "a wiggle that nears the center and turns back isn't a daisy, however fast the wheel" {
  expect verdict(trail(1, 500, 4_500, p => (0.21 + 0.19 * p.sin(), 0.0))) == "Even to 9"
  expect find_daisy(trail(each(1..=4), 500, 4_500, p => (0.21 + 0.19 * p.sin(), 0.0))) is none
}

test "a daisy that stumbles or limps is left as drawn" {
  stumbling = trail(1, 740, 4_440, p => (0.4 * (p + 2.0 * (p / 4.0).sin()).sin(), 0.0))
  limping = trail(1, 740, 4_440, p => (max(0.6 * p.sin(), 0.15 * p.sin()), 0.0))
  stroke = each(stumbling, limping)
  expect find_daisy(stroke) is not none
  expect offer_for(stroke) fails Miss.unsteady
}

test "a daisy's count has the limits of any border" {
  expect offer_for(swing(1, 740, 740)) fails Miss.too_few
  expect verdict(swing(1, 740, 1_110)) == "Even to 11"
  expect offer_for(swing(4, 6_000, 12_000)) fails Miss.too_sparse
  expect offer_for(trail(1, 60, 600, p => (0.4 * p.sin(), 0.0), frame_ms: 4)) fails Miss.too_crowded
}

test "unequal petals are evened to their average length" {
  stroke = trail(1, 740, 4_440, p => (max(0.5 * p.sin(), 0.3 * p.sin()), 0.0))
  tips = tips_of(offer_for(stroke).border.outline())
  expect tips.size == 12 and tips.all(tip => (tip.radius - 4_000).abs() < 10)
}

test "a daisy that was saved without the wheel's angles gets no offer" {
  expect offer_for(Stroke { ..swing(1, 740, 4_440), wheel_angles: [] }) fails Miss.wheel_unknown
}

// Any steady swing through the middle. `misses` has how far to one side each pass goes.
data Flower { beat_ms: Int, length: F64, direction: F64, misses: List<F64> }

fn any_flower(seed: Int) -> Flower {
  var rng = random.new(seed)
  passes = rng.between(4, 16)
  Flower {
    beat_ms: 2 * rng.between(200, 700),
    length: 0.2 + 0.7 * rng.float(),
    direction: tau * rng.float(),
    misses: List.filled_by(passes, _ => 0.19 * (rng.float() - 0.5)),
  }
}

fn Flower.petals(self) -> Int { @misses.size - 1 }
fn Flower.duration_ms(self) -> Int { @petals() * @beat_ms / 2 }

fn Flower.stroke(self, kicks: Int) -> Stroke {
  (right, down) = (@direction.cos(), @direction.sin())
  trail(kicks, @beat_ms, @duration_ms(), p => {
    along = @length * p.sin()
    aside = @misses[(p / pi).round().to_int_clamped()] * p.cos().abs()
    (along * right - aside * down, along * down + aside * right)
  })
}

// The farthest spot of each trip that a line makes from the center and back.
fn tips_of(line: [Spot]) -> List<Spot> {
  var tips = List<Spot>(), farthest = line[0]
  for spot in line {
    if spot.radius == 0 and farthest.radius > 0 { tips.push(farthest) }
    if spot.radius == 0 or spot.radius > farthest.radius { farthest = spot }
  }

  tips
}

test "any daisy gets the petals that calculus gives, as long as the hand's" (
  seed: u16,
  kicks: Kicks,
) {
  flower = any_flower(seed)
  tips = tips_of(offer_for(flower.stroke(kicks)).border.outline())
  made = F64(flower.petals()) / turns_by_calculus(kicks, flower.duration_ms())
  expect F64(tips.size).is_near(made, 0.55)
  for i, tip in tips {
    expect (F64(tip.radius) / 10_000.0).is_near(flower.length, 0.01)
    expect (tip.angle - tips[0].angle - i * turn / tips.size).abs() <= 1
  }
}

test "no daisy gets an offer on a still wheel" (seed: u16) {
  expect verdict(any_flower(seed).stroke(0)) == told_to_kick
}

test "any jerking to and fro is a daisy, with petals that join up" (jerks: List<(StepMs, Radius)>) {
  var wheel = kicked_wheel(1)
  var stroke = Stroke(Spot { angle: 0, radius: 0 }, wheel)
  for i, (ms, radius) in jerks {
    for out in [max(radius, 150), 0] {
      wheel.coast(ms)
      stroke.extend(ms, Spot { angle: i * turn / 2, radius: out }, wheel)
    }
  }

  expect (find_daisy(stroke) is none) == (jerks.size < 2)
  petals = find_figure(stroke).waves()
  expect jerks.size - 2 <= petals.size <= jerks.size
  for i in 1..petals.size { expect petals[i].start == petals[i - 1].end }
}
