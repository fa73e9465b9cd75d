// Makes a border's motif out of the hand's own waves.
import ./border { steps_per_wave }
import ./daisy { Daisy }
import ./polar { Spot, reach }
import ./stroke { Sample, Stroke }
import ./waves { Wave }

pub fn average_petal(daisy: Daisy) -> List<Spot> {
  shape = average_wave(daisy.folded, daisy.petals)

  // Averaging blunts the tip, since the hand's petals don't all peak at the same step.
  length = daisy.petals.sum(petal => petal.height) / daisy.petals.size
  shortfall = length - (shape.map(spot => spot.radius).max() else panic("a wave has steps"))

  // Both ends are at the center, since the painted line would cut the corner at a single spot.
  List.filled_by(steps_per_wave, step => {
    radius = if 0 < step < steps_per_wave - 1 { shape[step].radius + shortfall } else { 0 }
    Spot { ..shape[step], radius: max(radius, 0) }
  })
}

// A wave's times are rounded, and a quick hand goes some way in a millisecond. This moves its ends
// to where the stroke is read at those times, so that the average closes exactly.
pub fn pin_to_path(stroke: Stroke, waves: [Wave]) -> List<Wave> {
  claim are_pinned(result, stroke)

  waves.map(wave => Wave {
    ..wave,
    start: sample_at(stroke, wave.start.time),
    end: sample_at(stroke, wave.end.time),
  })
}

fn sample_at(stroke: Stroke, time: Int) -> Sample {
  spot = stroke.at(time)
  Sample { time, angle: spot.angle, radius: spot.radius }
}

spec fn are_pinned(waves: [Wave], stroke: Stroke) -> Bool {
  every wave in waves {
    wave.start.spot() == stroke.at(wave.start.time) and wave.end.spot() == stroke.at(wave.end.time)
  }
}

// Averaging the hand's own waves keeps their character, be they round, pointed or looped.
pub fn average_wave(stroke: Stroke, waves: [Wave]) -> List<Spot> {
  claim result.size == steps_per_wave
  claim if are_pinned(waves, stroke) {
    every step in 0..=steps_per_wave {
      if average_spot(stroke, waves, step) returns spot { result[step % steps_per_wave] == spot }
    }
  }

  List.filled_by(steps_per_wave, step => average_spot(stroke, waves, step))
}

pub fn average_spot(stroke: Stroke, waves: [Wave], step: Int) -> Spot {
  spec is_join = are_pinned(waves, stroke) and (step == 0 or step == steps_per_wave)
  claim if is_join { result.angle == 0 }
  claim if is_join {
    result.radius == (waves.sum(level_of) / waves.size).clamp(0, reach)
  }

  var angles = 0, radii = 0
  for i, wave in waves {
    invariant if is_join { angles == 0 and radii == waves[..i].sum(level_of) }

    // A border runs clockwise, so a wave that went the other way is read backward.
    (from, to) = if wave.sweep() > 0 { (wave.start, wave.end) } else { (wave.end, wave.start) }
    spot = stroke.at(part_way(from.time, to.time, step))
    angles += spot.angle - part_way(from.angle, to.angle, step)

    // This takes out the hand's drift, so that the wave ends as far out as it began.
    radii += spot.radius - part_way(from.radius, to.radius, step) + (from.radius + to.radius) / 2
  }

  Spot { angle: angles / waves.size, radius: (radii / waves.size).clamp(0, reach) }
}

spec fn level_of(wave: Wave) -> Int { (wave.start.radius + wave.end.radius) / 2 }

fn part_way(from: Int, to: Int, step: Int) -> Int { from + (to - from) * step / steps_per_wave }
