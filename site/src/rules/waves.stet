// Finds the waves in a stroke, which are the hand's swings toward the rim and back.
import ./daisy { Daisy, find_daisy }
import ./stroke { Sample, Stroke }
import ./swings { turning_points }

pub data Wave { start: Sample, end: Sample, height: Int }

pub fn Wave.duration(self) -> Int { @end.time - @start.time }
pub fn Wave.sweep(self) -> Int { @end.angle - @start.angle }

pub fn find_waves(stroke: Stroke) -> List<Wave> { waves_of(stroke, find_daisy(stroke)) }

// The same, for a caller that has already looked for a daisy in this stroke.
pub fn waves_of(stroke: Stroke, daisy: Daisy?) -> List<Wave> {
  if daisy is some(found) { found.petals } else { find_wiggles(stroke.samples) }
}

// Each wave runs from the middle of one swing to the middle of the next swing that way. The hand
// is quickest there, so that moment is much sharper than a crest, where it lingers. The swings
// that begin and end the stroke may have been cut short, and are left out.
fn find_wiggles(samples: [Sample]) -> List<Wave> {
  turns = turning_points(samples)
  var waves = List<Wave>()
  for i in 0..turns.size - 3 by 2 {
    waves.push(Wave {
      start: halfway(samples[turns[i]..=turns[i + 1]]),
      end: halfway(samples[turns[i + 2]..=turns[i + 3]]),
      height: (samples[turns[i + 1]].radius - samples[turns[i + 2]].radius).abs(),
    })
  }

  waves
}

// Where a swing from one turning point to the next was half done.
fn halfway(swing: [Sample]) -> Sample {
  (from, to) = (swing[0].radius, swing[swing.size - 1].radius)
  radius = (from + to) / 2
  past = swing.find_where(sample => (sample.radius > radius) == (to > from))
    else panic("a swing ends past its middle")
  (before, after) = (swing[past - 1], swing[past])
  (part, whole) = (radius - before.radius, after.radius - before.radius)
  Sample {
    time: before.time + (after.time - before.time) * part / whole,
    angle: before.angle + (after.angle - before.angle) * part / whole,
    radius,
  }
}
