// Cuts a stroke into swings, each of which goes toward the rim or toward the center.
import ./stroke { Sample }

// A smaller swing than this is a tremor. It's about four pixels on a laptop.
const least_swing = 150

// From one sample to another, the hand never moves toward the center by more than a tremor.
spec fn never_falls(samples: [Sample], from: Int, to: Int) -> Bool {
  0 <= from and to < samples.size and every later in from..=to {
    every earlier in from..later { samples[earlier].radius - samples[later].radius < 150 }
  }
}

spec fn never_rises(samples: [Sample], from: Int, to: Int) -> Bool {
  0 <= from and to < samples.size and every later in from..=to {
    every earlier in from..later { samples[later].radius - samples[earlier].radius < 150 }
  }
}

spec fn goes_one_way(samples: [Sample], from: Int, to: Int) -> Bool {
  never_falls(samples, from, to) or never_rises(samples, from, to)
}

// A swing is more than a tremor, goes one way, and reaches no farther than its ends.
spec fn is_swing(samples: [Sample], from: Int, to: Int) -> Bool {
  if not (0 <= from < to < samples.size) { return false }
  (first, last) = (samples[from].radius, samples[to].radius)
  (last - first).abs() >= 150
    and goes_one_way(samples, from, to)
    and every i in from..to { min(first, last) <= samples[i].radius <= max(first, last) }
}

spec fn rises(samples: [Sample], from: Int, to: Int) -> Bool {
  0 <= from < to < samples.size and samples[from].radius < samples[to].radius
}

// Somewhere in this stretch, the hand moves against that direction by more than a tremor.
spec fn goes_back(samples: [Sample], from: Int, to: Int, is_outward: Bool) -> Bool {
  if is_outward { not never_falls(samples, from, to) } else { not never_rises(samples, from, to) }
}

// The positions of the samples at which the hand turned back.
pub fn turning_points(samples: [Sample]) -> List<Int> {
  claim every at in result { 0 < at < samples.size - 1 }

  // None is missed, whether between two others or at either end of the stroke.
  claim every i in 1..result.size { is_swing(samples, result[i - 1], result[i]) }
  claim goes_one_way(samples, 0, result.first() else (samples.size - 1))
  claim goes_one_way(samples, result.last() else 0, samples.size - 1)

  // None is made up, since crests and troughs alternate.
  claim every i in 2..result.size {
    rises(samples, result[i - 2], result[i - 1]) != rises(samples, result[i - 1], result[i])
  }

  // Nor is the first or the last, since the hand went the other way before and after them.
  claim if result is [first, second, ..] {
    goes_back(samples, 0, first, rises(samples, first, second))
  }

  claim if result is [.., before, last] {
    goes_back(samples, last, samples.size - 1, rises(samples, before, last))
  }

  // The heading is 1 toward the rim and -1 toward the center. It's 0 until the first swing.
  var turns = List<Int>(), crest = 0, trough = 0, heading = 0
  for i, sample in samples {
    spec from = turns.last() else 0

    invariant -1 <= heading <= 1 and 0 <= crest < max(i, 1) and 0 <= trough < max(i, 1)

    // The claims hold of the turns so far.
    invariant every at in turns { 0 < at < i - 1 }
    invariant every k in 1..turns.size { is_swing(samples, turns[k - 1], turns[k]) }
    invariant if turns.size > 0 { goes_one_way(samples, 0, turns[0]) }
    invariant if turns.size == 1 { goes_back(samples, 0, turns[0], heading > 0) }
    invariant if turns.size > 1 {
      goes_back(samples, 0, turns[0], rises(samples, turns[0], turns[1]))
        and rises(samples, turns[turns.size - 2], from) == (heading < 0)
        and every k in 2..turns.size {
          rises(samples, turns[k - 2], turns[k - 1]) != rises(samples, turns[k - 1], turns[k])
        }
    }

    // Before the first swing, all of the stroke is within a tremor.
    invariant if heading == 0 {
      turns.is_empty()
        and (i == 0 or samples[crest].radius - samples[trough].radius < 150)
        and every k in 0..i {
          samples[trough].radius <= samples[k].radius <= samples[crest].radius
        }
    }

    // After that, the hand has made one swing since it last turned, and hasn't yet come back.
    invariant if heading > 0 {
      from < crest < i
        and never_falls(samples, from, i - 1)
        and not never_rises(samples, from, crest)
        and (every k in from..i { samples[k].radius <= samples[crest].radius })
        and (turns.is_empty() or every k in from..i { samples[k].radius >= samples[from].radius })
    }

    invariant if heading < 0 {
      from < trough < i
        and never_rises(samples, from, i - 1)
        and not never_falls(samples, from, trough)
        and (every k in from..i { samples[k].radius >= samples[trough].radius })
        and (turns.is_empty() or every k in from..i { samples[k].radius <= samples[from].radius })
    }

    if sample.radius > samples[crest].radius { crest = i }
    if sample.radius < samples[trough].radius { trough = i }
    if heading >= 0 and samples[crest].radius - sample.radius >= least_swing {
      if heading != 0 { turns.push(crest) }
      heading = -1
      trough = i
    } else if heading <= 0 and sample.radius - samples[trough].radius >= least_swing {
      if heading != 0 { turns.push(trough) }
      heading = 1
      crest = i
    }
  }

  turns
}
