// A closed border, which is one wave repeated a whole number of times round the plate.
import json { Json }
import ./circling { circles_center, goes_side_to_side, slips_round }
import ./daisy { Daisy, find_daisy }
import ./figure { find_figure }
import ./polar { Spot, reach, turn }
import ./rhythm { Miss, Pace, WaveCount, angle_in, measure, meets_limits, ms_in, would_go_round }
import ./stroke { Sample, Stroke }
import ./waves { Wave }

pub const steps_per_wave = 32

// The motif is the wave's shape. Its angles say how far each step leads or lags an even pace,
// which is what lets a wave lean, or curl into a loop.
pub data Border is Json { waves: WaveCount, start: Int, motif: List<Spot> }
  where motif.size == steps_per_wave

pub fn Border.steps(self) -> Int { @waves * steps_per_wave }

// How far from the center it reaches.
pub fn Border.farthest(self) -> Int {
  claim every spot in @motif { spot.radius <= result }
  claim any spot in @motif { spot.radius == result }

  @motif.map(spot => spot.radius).max() else panic("a wave has steps")
}

// The border goes on forever in both directions, so any step will do.
pub fn Border.spot(self, step: Int) -> Spot {
  shape = @motif[step.floor_mod(steps_per_wave)]
  Spot { angle: @start + (step * turn).floor_div(@steps()) + shape.angle, radius: shape.radius }
}

// After one turn, the border runs exactly over itself, so no place on it is a seam.
pub proof fn has_no_seam(border: Border, step: i32) {
  spec here = border.spot(step)
  spec next_time_round = border.spot(Int(step) + border.steps())
  claim next_time_round.angle == here.angle + turn and next_time_round.radius == here.radius

  // The waves are alike, and evenly spaced to within a millionth of a turn.
  spec next_wave = border.spot(Int(step) + steps_per_wave)
  claim next_wave.radius == here.radius
  claim 0 <= next_wave.angle - here.angle - turn / border.waves <= 1

  proof adds_one_turn(step, border.steps())
}

proof fn adds_one_turn(step: Int, steps: Int) {
  require steps > 0
  claim ((step + steps) * turn).floor_div(steps) == (step * turn).floor_div(steps) + turn
}

// The line to draw, which ends where it began.
pub fn Border.outline(self) -> List<Spot> {
  claim result.size == @waves * steps_per_wave + 1
  claim every step, spot in result { spot == @spot(step) }
  claim result[result.size - 1].angle == result[0].angle + turn
  claim result[result.size - 1].radius == result[0].radius

  List.filled_by(@steps() + 1, step => @spot(step))
}

// A border that could take a stroke's place, and what the hand really did.
pub data Offer { border: Border, pace: Pace }

// Whether no whole number is nearer than `count` to the waves per turn in this stroke.
pub spec fn is_nearest(count: Int, stroke: Stroke) -> Bool {
  waves = find_figure(stroke).waves()
  sweep = waves.sum(angle_in).abs()
  sweep > 0 and 2 * (count * sweep - waves.size * turn).abs() <= sweep
}

// The stroke's waves are steady, and they fill half of its time.
pub spec fn has_rhythm(stroke: Stroke) -> Bool {
  waves = find_figure(stroke).waves()
  ms = stroke.samples[stroke.samples.size - 1].time - stroke.samples[0].time
  meets_limits(waves) and waves.sum(ms_in) > 0 and 2 * waves.sum(ms_in) >= ms
}

// All that a stroke needs in order to get an offer.
pub spec fn earns_offer(stroke: Stroke) -> Bool {
  waves = find_figure(stroke).waves()
  is_countable = if find_daisy(stroke) is none {
    not circles_center(stroke, waves)
      and not slips_round(stroke, waves)
      and not goes_side_to_side(stroke, waves)
  } else {
    stroke.wheel_angles.size > 0
  }

  has_rhythm(stroke) and would_go_round(waves) and is_countable
}

// Fails with a Miss if the stroke should be left as it was drawn. A stroke may have several faults,
// and the advice is about the first that's found. So the order of the refusals matters, both in the
// functions below and in `measure`.
pub fn offer_for(stroke: Stroke) -> Offer {
  claim succeeds == earns_offer(stroke)
  claim if succeeds { is_nearest(result.border.waves, stroke) }
  claim if succeeds { result.border.waves == result.pace.nearest() }
  claim if succeeds { result.pace.waves == find_figure(stroke).waves().size }
  claim if succeeds {
    result.pace.sweep == find_figure(stroke).waves().sum(angle_in).abs()
  }

  // A daisy is counted by the wheel's turns, so it needs some.
  claim if find_daisy(stroke) is not none and stroke.is_on_still_wheel() { fails }

  // No wave jumps to the next. Petals meet at the very center, and any other wave would come back
  // to its first spot if it went on for one more step.
  claim if succeeds and find_daisy(stroke) is not none {
    result.border.spot(-1).radius == 0 and result.border.spot(0).radius == 0
  }

  claim if succeeds and find_daisy(stroke) is none {
    every step in 0..=steps_per_wave {
      if average_spot(stroke, pin_to_path(stroke, find_figure(stroke).waves()), step) returns spot {
        result.border.motif[step % steps_per_wave] == spot
      }
    }
  }

  match find_figure(stroke) {
    :daisy(daisy) => offer_for_daisy(stroke, daisy)
    :wiggle(waves) => offer_for_wiggle(stroke, waves)
  }
}

fn offer_for_daisy(stroke: Stroke, daisy: Daisy) -> Offer {
  // This comes first, since without the wheel's angles the petals would seem not to travel.
  if not stroke.knows_wheel() { fail Miss.wheel_unknown }
  pace = measure_stroke(stroke, daisy.petals)
  offer_of(pace, daisy.petals, average_petal(daisy))
}

fn offer_for_wiggle(stroke: Stroke, waves: [Wave]) -> Offer {
  // Circling comes first, since a better beat or another speed wouldn't help.
  if circles_center(stroke, waves) { fail Miss.circling }
  pace = measure_stroke(stroke, waves)

  // These come last, since a scribble may do either, and its real fault is its rhythm.
  if slips_round(stroke, waves) { fail Miss.slipped_round }
  if goes_side_to_side(stroke, waves) { fail Miss.side_to_side }
  offer_of(pace, waves, average_wave(stroke, pin_to_path(stroke, waves)))
}

// Fails with a Miss unless the waves can be evened, and are the rhythm of the whole stroke.
fn measure_stroke(stroke: Stroke, waves: [Wave]) -> Pace {
  pace = measure(waves)

  // A short wiggle in a long line isn't the rhythm of that line, and no rhythm takes no time.
  ms = waves.sum(wave => wave.duration())
  if ms == 0 or 2 * ms < stroke.duration() { fail Miss.unsteady }
  pace
}

fn offer_of(pace: Pace, waves: [Wave], take motif: List<Spot>) -> Offer {
  Offer { border: Border { waves: pace.nearest(), start: waves[0].start.angle, motif }, pace }
}

fn average_petal(daisy: Daisy) -> List<Spot> {
  shape = average_wave(daisy.folded, daisy.petals)

  // Averaging blunts the tip, since the hand's petals don't all peak at the same step.
  length = daisy.petals.sum(petal => petal.height) / daisy.petals.size
  shortfall = length - (shape.map(spot => spot.radius).max() else panic("a wave has steps"))

  // Both ends are at the center, since the painted line would cut the corner at a single spot.
  List.filled_by(steps_per_wave, step => {
    radius = if 0 < step < steps_per_wave - 1 { shape[step].radius + shortfall } else { 0 }
    Spot { ..shape[step], radius: max(radius, 0) }
  })
}

// A wave's times are rounded, and a quick hand goes some way in a millisecond. This moves its ends
// to where the stroke is read at those times, so that the average closes exactly.
fn pin_to_path(stroke: Stroke, waves: [Wave]) -> List<Wave> {
  claim are_pinned(result, stroke)

  waves.map(wave => Wave {
    ..wave,
    start: sample_at(stroke, wave.start.time),
    end: sample_at(stroke, wave.end.time),
  })
}

fn sample_at(stroke: Stroke, time: Int) -> Sample {
  spot = stroke.at(time)
  Sample { time, angle: spot.angle, radius: spot.radius }
}

spec fn are_pinned(waves: [Wave], stroke: Stroke) -> Bool {
  every wave in waves {
    wave.start.spot() == stroke.at(wave.start.time) and wave.end.spot() == stroke.at(wave.end.time)
  }
}

// Averaging the hand's own waves keeps their character, be they round, pointed or looped.
fn average_wave(stroke: Stroke, waves: [Wave]) -> List<Spot> {
  claim result.size == steps_per_wave
  claim if are_pinned(waves, stroke) {
    every step in 0..=steps_per_wave {
      if average_spot(stroke, waves, step) returns spot { result[step % steps_per_wave] == spot }
    }
  }

  List.filled_by(steps_per_wave, step => average_spot(stroke, waves, step))
}

fn average_spot(stroke: Stroke, waves: [Wave], step: Int) -> Spot {
  spec is_join = are_pinned(waves, stroke) and (step == 0 or step == steps_per_wave)
  claim if is_join { result.angle == 0 }
  claim if is_join {
    result.radius == (waves.sum(level_of) / waves.size).clamp(0, reach)
  }

  var angles = 0, radii = 0
  for i, wave in waves {
    invariant if is_join { angles == 0 and radii == waves[..i].sum(level_of) }

    // A border runs clockwise, so a wave that went the other way is read backward.
    (from, to) = if wave.sweep() > 0 { (wave.start, wave.end) } else { (wave.end, wave.start) }
    spot = stroke.at(part_way(from.time, to.time, step))
    angles += spot.angle - part_way(from.angle, to.angle, step)

    // This takes out the hand's drift, so that the wave ends as far out as it began.
    radii += spot.radius - part_way(from.radius, to.radius, step) + (from.radius + to.radius) / 2
  }

  Spot { angle: angles / waves.size, radius: (radii / waves.size).clamp(0, reach) }
}

spec fn level_of(wave: Wave) -> Int { (wave.start.radius + wave.end.radius) / 2 }

fn part_way(from: Int, to: Int, step: Int) -> Int { from + (to - from) * step / steps_per_wave }
