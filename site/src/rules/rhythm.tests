import ./stroke { Sample }

fn wave_of(ms: Int, sweep: Int = 100_000, height: Int = 800) -> Wave {
  start = Sample { time: 0, angle: 0, radius: 5_000 }
  Wave { start, end: Sample { time: ms, angle: sweep, radius: 5_000 }, height }
}

fn timed(times: [Int]) -> List<Wave> { times.map(ms => wave_of(ms)) }
fn spaced(sweeps: [Int]) -> List<Wave> { sweeps.map(sweep => wave_of(400, sweep: sweep)) }

expect Pace { waves: 6, sweep: 500_000 }.nearest() == 12
expect Pace { waves: 23, sweep: 2_000_000 }.nearest() == 12
expect Pace { waves: 23, sweep: 2_000_001 }.nearest() == 11
expect Pace { waves: 23, sweep: 2_000_001 }.tenths() == 114

test "a person's small unevenness is still a rhythm" {
  expect measure(timed([460, 410, 380, 420, 350, 390])) == Pace { waves: 6, sweep: 600_000 }
}

test "a perfect beat is steady at any tempo" (ms: u16, extra: u8) {
  expect is_steady(List.filled(3 + Int(extra), wave_of(ms)))
}

test "a stumble, a limp, or a wave of quite another size isn't steady" {
  expect measure(timed([400, 400, 400, 400, 600, 400, 400, 400, 400])) fails Miss.unsteady
  expect measure(timed([320, 480, 320, 480])) fails Miss.unsteady
  expect measure(timed([400; 4]) + [wave_of(400, height: each(200, 3_000))]) fails Miss.unsteady
}

test "each limit on steadiness holds to the millisecond, even if the average isn't whole" {
  last = each(256, 257, 557, 558)
  expect is_steady(timed([400; 7] + [403, last])) == (257 <= last <= 557)
  expect is_steady(timed([350, 450, 350, 450])) and not is_steady(timed([349, 450, 350, 450]))
}

fn sized(heights: [Int]) -> List<Wave> { heights.map(height => wave_of(400, height: height)) }

test "a wave may be from just half to just twice the average height" {
  expect is_steady(sized([200, 500, 500])) and not is_steady(sized([200, 500, 501]))
  expect is_steady(sized([200, 200, 800])) and not is_steady(sized([200, 200, 801]))
}

test "it takes three waves to show a rhythm" {
  expect measure([]) fails Miss.too_few
  expect measure(timed([400, 400])) fails Miss.too_few
}

test "the waves have to travel round the plate, in either direction" {
  expect measure(spaced([-100_000; 3])).nearest() == 10
  expect measure(spaced([0; 3])) fails Miss.not_turning
  expect measure(spaced([90_000, 40_000, each(0, -40_000)])) fails Miss.not_turning
}

test "a count that's out of range is refused, and not moved into range" {
  expect measure(spaced([2_000_000; 3])).nearest() == 1
  expect measure(spaced([2_000_001; 3])) fails Miss.too_sparse
  expect measure(spaced([8_299; 3])).nearest() == 120
  expect measure(spaced([8_298; 3])) fails Miss.too_crowded
}
