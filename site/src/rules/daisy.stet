// Finds the petals of a daisy, which is a stroke whose every swing passes through the middle of the
// plate and goes on out the other side.
import ./middle { Pass, middle_radius, nearest_between, time_between }
import ./polar { radians, turn, unwind }
import ./stroke { Sample, Stroke }
import ./swings { turning_points }
import ./waves { Wave, join_up }

// Each pass through the middle adds or takes away half a turn, which isn't travel round the plate.
// `folded` is the stroke as if every swing had gone out the same way, so that only the wheel
// changes its angle. The petals are waves of that stroke, and their heights are their lengths.
pub data Daisy { folded: Stroke, petals: List<Wave> }

// Each swing ends over a quarter turn from where it began, whichever way round that's measured.
spec fn crosses_over(stroke: Stroke, from: Int, to: Int) -> Bool {
  turn < 4 * (stroke.hand_angle(to) - stroke.hand_angle(from)).floor_mod(turn) < 3 * turn
}

// Only the wheel changes the folded stroke's angle.
spec fn follows_wheel(folded: Stroke, stroke: Stroke) -> Bool {
  folded.samples.size == stroke.samples.size and every i, sample in folded.samples {
    sample.time == stroke.samples[i].time
      and sample.radius == stroke.samples[i].radius
      and sample.angle - folded.samples[0].angle == stroke.wheel_angle(i) - stroke.wheel_angle(0)
  }
}

// There's a petal for every tip, but perhaps for the first and the last. They join in the middle.
spec fn are_petals(petals: [Wave], folded: Stroke, tips: Int) -> Bool {
  tips - 2 <= petals.size <= tips
    and join_up(petals)
    and (every petal in petals { petal.start.radius <= 1_000 and petal.end.radius <= 1_000 })
    and every i in 1..petals.size {
      petals[i].start.angle == folded.at(petals[i].start.time).angle
    }
}

spec fn has_one_angle(stroke: Stroke) -> Bool {
  every sample in stroke.samples { sample.angle == stroke.samples[0].angle }
}

pub fn find_daisy(stroke: Stroke) -> Daisy? {
  spec found = find_tips(stroke.samples)
  claim if result is some(daisy) {
    found.size >= 2
      and (every i in 1..found.size { crosses_over(stroke, found[i - 1], found[i]) })
      and follows_wheel(daisy.folded, stroke)
      and are_petals(daisy.petals, daisy.folded, found.size)
  }

  // On a still wheel, no petal gets anywhere round the plate, whatever the hand does.
  claim if result is some(daisy) and stroke.is_on_still_wheel() {
    every petal in daisy.petals { petal.end.angle == petal.start.angle }
  }

  tips = find_tips(stroke.samples)
  if tips.size < 2 { return none }

  var passes = List<Pass>()
  for i in 1..tips.size {
    invariant passes.size == i - 1 and every pass in passes { pass.radius <= middle_radius }
    invariant every k in 1..i { crosses_over(stroke, tips[k - 1], tips[k]) }

    passes.push(try pass_through(stroke.in_room(tips[i - 1], tips[i])))
  }

  hand = stroke.in_room(0, stroke.samples.size - 1)
  var samples = copy stroke.samples
  for i, sample in hand { samples[i].angle += hand[tips[0]].angle - sample.angle }
  folded = Stroke { ..stroke, samples }
  Daisy { petals: whole_petals(folded, hand, tips, passes), folded }
}

// The positions of the crests.
fn find_tips(samples: [Sample]) -> List<Int> {
  turning_points(samples).filter(i => samples[i].radius > samples[i - 1].radius)
}

// It's none unless this swing, from one tip to the next, goes through the middle to the other side.
fn pass_through(swing: [Sample]) -> Pass? {
  claim if result is some(pass) {
    pass.radius <= middle_radius
      and turn < 4 * (swing[swing.size - 1].angle - swing[0].angle).floor_mod(turn) < 3 * turn
  }

  apart = unwind(swing[swing.size - 1].angle - swing[0].angle, 0)
  if apart.abs() <= turn / 4 { return none }

  // The hand came nearest on its way to or from the nearest sample.
  least = (swing.min_by(sample => sample.radius) else panic("a swing has two ends")).radius
  var steps = List<Pass>()
  for i in 1..swing.size {
    if min(swing[i - 1].radius, swing[i].radius) == least {
      steps.push(nearest_between(swing[i - 1], swing[i]))
    }
  }

  steps.filter(pass => pass.radius <= middle_radius).min_by(pass => pass.radius)
}

// Petals join at the passes. The first and the last may have been cut short, and are then left out.
fn whole_petals(folded: Stroke, hand: [Sample], tips: [Int], passes: [Pass]) -> List<Wave> {
  proved require tips.size >= 2 and passes.size == tips.size - 1
  proved require every pass in passes { pass.radius <= middle_radius }

  claim are_petals(result, folded, tips.size)
  claim if has_one_angle(folded) {
    every petal in result { petal.end.angle == petal.start.angle }
  }

  joins =
    passes.map(it => Sample { time: it.time, angle: folded.at(it.time).angle, radius: it.radius })
  var petals = List<Wave>()
  for i, tip in tips {
    invariant i - 2 <= petals.size <= i and (i == tips.size or petals.size >= i - 1)
    invariant if petals.last() is some(petal) and i < tips.size { petal.end == joins[i - 1] }

    from = if i > 0 { some(joins[i - 1]) } else { loose_end(folded, hand, tip, joins[i]) }
    to = if i < joins.size { some(joins[i]) } else { loose_end(folded, hand, tip, joins[i - 1]) }
    if from is some(start) and to is some(end) {
      petals.push(Wave { start, end, height: hand[tip].radius })
    }
  }

  petals
}

// A stroke may begin or end anywhere in the middle, and linger there. So that end of a petal is
// taken to be as far inside the middle, in time and in angle, as the end that joins another petal.
fn loose_end(folded: Stroke, hand: [Sample], tip: Int, join: Sample) -> Sample? {
  claim if result is some(end) { end.radius == join.radius }
  claim if result is some(end) and has_one_angle(folded) {
    end.angle + join.angle == 2 * folded.samples[0].angle
  }

  left = try time_at_middle(hand[..=tip].reversed())
  returned = try time_at_middle(hand[tip..])
  Sample {
    time: left + returned - join.time,
    angle: folded.at(left).angle + folded.at(returned).angle - join.angle,
    radius: join.radius,
  }
}

// Follows one side of a petal from its tip, to the edge of the middle. That's measured along the
// petal, so that it doesn't matter how far to one side the hand slips past.
fn time_at_middle(side: [Sample]) -> Int? {
  inside = try side.find_where(sample => along(sample, side[0]) <= F64(middle_radius))
  if inside == 0 { return none }

  (from, to) = (along(side[inside - 1], side[0]), along(side[inside], side[0]))
  time_between(side[inside - 1], side[inside], (from - F64(middle_radius)) / (from - to))
}

fn along(sample: Sample, tip: Sample) -> F64 {
  F64(sample.radius) * radians(sample.angle - tip.angle).cos()
}
