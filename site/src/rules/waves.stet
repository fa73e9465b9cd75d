// A wave, and how to find a wiggle's, which are the hand's swings toward the rim and back.
import ./polar { is_between }
import ./stroke { Sample }
import ./swings { turning_points }

pub data Wave { start: Sample, end: Sample, height: Int }

pub fn Wave.duration(self) -> Int { @end.time - @start.time }
pub fn Wave.sweep(self) -> Int { @end.angle - @start.angle }

// No stretch of the stroke is counted twice, or left out between two waves.
pub spec fn join_up(waves: [Wave]) -> Bool {
  every i in 1..waves.size { waves[i].start == waves[i - 1].end }
}

// There's a wave for every two swings, from the middle of one to the middle of the next but one.
pub spec fn are_wiggles(waves: [Wave], samples: [Sample], turns: [Int]) -> Bool {
  waves.size == max(turns.size - 2, 0) / 2
    and every i, wave in waves { is_wiggle(wave, samples, turns[2 * i..2 * i + 4]) }
}

spec fn is_wiggle(wave: Wave, samples: [Sample], turns: [Int]) -> Bool {
  [a, b, c, d] = turns else return false
  0 <= a < b < c < d < samples.size
    and is_halfway(wave.start, samples[a..=b])
    and is_halfway(wave.end, samples[c..=d])
    and wave.height == (samples[b].radius - samples[c].radius).abs()
}

// It's on the hand's path, and as far from one end of the swing as from the other.
spec fn is_halfway(middle: Sample, swing: [Sample]) -> Bool {
  swing.size > 0
    and middle.radius == (swing[0].radius + swing[swing.size - 1].radius) / 2
    and any i in 1..swing.size { is_on_step(middle, swing[i - 1], swing[i]) }
}

spec fn is_on_step(middle: Sample, from: Sample, to: Sample) -> Bool {
  is_between(middle.time, from.time, to.time)
    and is_between(middle.angle, from.angle, to.angle)
    and is_between(middle.radius, from.radius, to.radius)
}

// Each wave runs from the middle of one swing to the middle of the next swing that way. The hand
// is quickest there, so that moment is much sharper than a crest, where it lingers. The swings
// that begin and end the stroke may have been cut short, and are left out.
pub fn find_wiggles(samples: [Sample]) -> List<Wave> {
  claim are_wiggles(result, samples, turning_points(samples)) and join_up(result)

  turns = turning_points(samples)
  var waves = List<Wave>()
  for i in 0..turns.size - 3 by 2 {
    invariant i == 2 * waves.size
    invariant every k, wave in waves { is_wiggle(wave, samples, turns[2 * k..2 * k + 4]) }
    invariant join_up(waves)
    invariant if waves.last() is some(wave) {
      wave.end == halfway(samples[turns[i]..=turns[i + 1]])
    }

    waves.push(Wave {
      start: halfway(samples[turns[i]..=turns[i + 1]]),
      end: halfway(samples[turns[i + 2]..=turns[i + 3]]),
      height: (samples[turns[i + 1]].radius - samples[turns[i + 2]].radius).abs(),
    })
  }

  waves
}

// Where a swing from one turning point to the next was half done.
fn halfway(swing: [Sample]) -> Sample {
  claim is_halfway(result, swing)

  (from, to) = (swing[0].radius, swing[swing.size - 1].radius)
  radius = (from + to) / 2
  past = swing.find_where(sample => (sample.radius > radius) == (to > from))
    else panic("a swing ends past its middle")
  (before, after) = (swing[past - 1], swing[past])
  (part, whole) = (radius - before.radius, after.radius - before.radius)
  Sample {
    time: before.time + (after.time - before.time) * part / whole,
    angle: before.angle + (after.angle - before.angle) * part / whole,
    radius,
  }
}
