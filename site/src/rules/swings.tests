import ./hands { trail, verdict }

// A slow model. A crest is the first highest sample of a stretch that's well below it at both ends.
fn is_crest(heights: [Int], at: Int) -> Bool {
  top = heights[at]
  before = heights[..at].last_where(height => height >= top or height <= top - 150)
  after = heights[at + 1..].first_where(height => height > top or height <= top - 150)
  (before else top) < top and (after else top) < top
}

// These make swings of just under and just over a tremor, and many ties.
type Level = Int where 0 <= it <= 7
const radii = [5_000, 5_001, 5_075, 5_149, 5_150, 5_225, 5_299, 5_300]

test "the turning points are just the crests and the troughs" (levels: List<Level>) {
  outward = levels.map(level => radii[level])
  inward = outward.map(radius => -radius)
  expected =
    List.filled_by(levels.size, i => i).filter(i => is_crest(outward, i) or is_crest(inward, i))
  expect turning_points(outward.map(radius => Sample { time: 0, angle: 0, radius })) == expected
}

test "a small wiggle gets its offer, wherever in a swing it begins" {
  start = each(0.0, 0.8, 1.57, 3.14)
  expect verdict(trail(1, 400, 4_400, p => (0.7 + 0.012 * (p + start).sin(), 0.0))) == "Even to 11"
}
