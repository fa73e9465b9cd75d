import math { pi, tau }
import random
import ./border { offer_for }
import ./hands { told_to_kick, trail, turns_by_calculus, verdict }
import ./polar { Spot, turn }
import ./stroke { Stroke }

fn swing(kicks: Int, beat_ms: Int, duration_ms: Int) -> Stroke {
  trail(kicks, beat_ms, duration_ms, p => (0.4 * p.sin(), 0.01 * p.cos()))
}

test "twelve petals in a turn are offered as twelve, however the hand slips past the center" {
  (sway, below) = each((0.01, 0.0), (-0.01, 0.0), (0.0, 0.0), (0.0, 0.01), (0.0, 0.05))
  expect verdict(trail(1, 740, 4_440, p => (0.4 * p.sin(), below + sway * p.cos()))) == "Even to 12"
}

test "a daisy's count follows the beat and the wheel" {
  expect verdict(swing(1, 800, 4_800)) == "Even to 11"
  expect verdict(swing(2, 740, 4_440)) == "Even to 6"
}

test "a daisy swing on a still wheel is told to kick" {
  expect verdict(swing(0, 740, 4_440)) == told_to_kick
}

// Any steady swing through the middle. `misses` has how far to one side each pass goes.
data Flower { beat_ms: Int, length: F64, direction: F64, misses: List<F64> }

fn any_flower(seed: Int) -> Flower {
  var rng = random.new(seed)
  passes = rng.between(4, 16)
  Flower {
    beat_ms: 2 * rng.between(200, 700),
    length: 0.2 + 0.7 * rng.float(),
    direction: tau * rng.float(),
    misses: List.filled_by(passes, _ => 0.19 * (rng.float() - 0.5)),
  }
}

fn Flower.petals(self) -> Int { @misses.size - 1 }
fn Flower.duration_ms(self) -> Int { @petals() * @beat_ms / 2 }

fn Flower.stroke(self, kicks: Int) -> Stroke {
  (right, down) = (@direction.cos(), @direction.sin())
  trail(kicks, @beat_ms, @duration_ms(), p => {
    along = @length * p.sin()
    aside = @misses[(p / pi).round().to_int_clamped()] * p.cos().abs()
    (along * right - aside * down, along * down + aside * right)
  })
}

// The farthest spot of each trip that a line makes from the center and back.
fn tips_of(line: [Spot]) -> List<Spot> {
  var tips = List<Spot>(), farthest = line[0]
  for spot in line {
    if spot.radius == 0 and farthest.radius > 0 { tips.push(farthest) }
    if spot.radius == 0 or spot.radius > farthest.radius { farthest = spot }
  }

  tips
}

type Kicks = Int where 1 <= it <= 4

test "any daisy gets the petals that calculus gives, as long as the hand's" (
  seed: u16,
  kicks: Kicks,
) {
  flower = any_flower(seed)
  tips = tips_of(offer_for(flower.stroke(kicks)).border.outline())
  made = F64(flower.petals()) / turns_by_calculus(kicks, flower.duration_ms())
  expect F64(tips.size).is_near(made, 0.55)
  for i, tip in tips {
    expect (F64(tip.radius) / 10_000.0).is_near(flower.length, 0.01)
    expect (tip.angle - tips[0].angle - i * turn / tips.size).abs() <= 1
  }
}

test "no daisy gets an offer on a still wheel" (seed: u16) {
  expect verdict(any_flower(seed).stroke(0)) == told_to_kick
}
