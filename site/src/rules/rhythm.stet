// Decides whether some waves keep a steady rhythm, and how many of them would go round the plate.
import ./polar { turn }
import ./waves { Wave }

const fewest_waves = 3

// Any more than this would run together, even from the finest nozzle.
pub const most_per_turn = 120

pub type WaveCount = Int where 1 <= it <= most_per_turn

// Why some waves make no border.
pub type Miss =
  | too_few
  | unsteady
  | not_turning
  | too_crowded
  | too_sparse
  | circling
  | slipped_round
  | side_to_side
  | wheel_unknown

// The hand made this many waves while it went `sweep` round the plate.
pub data Pace { waves: Size, sweep: Int } where sweep > 0

// How far `count` is from the hand's waves per turn, times the sweep to keep it whole.
pub spec fn Pace.gap(self, count: Int) -> Int { (count * @sweep - @waves * turn).abs() }

// A tie goes to the larger number.
pub fn Pace.nearest(self) -> Int {
  claim every other: Int { @gap(result) <= @gap(other) }

  // A border never gains or loses more than half a wave.
  claim 2 * @gap(result) <= @sweep
  claim @gap(result) < @gap(result + 1)

  (2 * @waves * turn + @sweep) / (2 * @sweep)
}

// Waves per turn, in tenths. It's rounded down, or 11.46 would show as 11.5 beside a border of 11.
pub fn Pace.tenths(self) -> Int {
  claim (result + 5) / 10 == @nearest()

  10 * @waves * turn / @sweep
}

// No wave's time is over a third from the average, and a typical one is within an eighth. Each wave
// is scaled up to compare with the total, since an average would have to be rounded.
fn keeps_time(waves: [Wave]) -> Bool {
  total = waves.sum(wave => wave.duration())
  waves.all(wave => 3 * (waves.size * wave.duration() - total).abs() <= total)
    and 8 * waves.sum(wave => (waves.size * wave.duration() - total).abs()) <= waves.size * total
}

// No wave is over twice the average height, or under half of it.
fn keeps_height(waves: [Wave]) -> Bool {
  total = waves.sum(wave => wave.height)
  waves.all(wave => total <= 2 * waves.size * wave.height and waves.size * wave.height <= 2 * total)
}

pub spec fn ms_in(wave: Wave) -> Int { wave.end.time - wave.start.time }

// README.md's limits on steadiness, which share no constant or helper with the code.
pub spec fn meets_limits(waves: [Wave]) -> Bool {
  (count, ms, height) = (waves.size, waves.sum(ms_in), waves.sum(wave => wave.height))
  count >= 3
    and (every wave in waves { 2 * ms <= 3 * count * ms_in(wave) <= 4 * ms })
    and 8 * waves.sum(wave => (count * ms_in(wave) - ms).abs()) <= count * ms
    and (every wave in waves { height <= 2 * count * wave.height <= 4 * height })
}

// This goes by the clock and not by the plate, since it's the wheel that crowds a steady hand.
pub fn is_steady(waves: [Wave]) -> Bool {
  claim result == meets_limits(waves)
  claim if result {
    every a in waves {
      every b in waves {
        a.duration() <= 2 * b.duration() and a.height <= 4 * b.height
      }
    }
  }

  waves.size >= fewest_waves and keeps_time(waves) and keeps_height(waves)
}

// Nobody has to be a machine. Times may differ by an eighth, and heights may double.
pub proof fn wavering_is_steady(waves: [Wave], ms: Size, height: Size) {
  require waves.size >= 3
  require every wave in waves { ms <= ms_in(wave) <= ms + ms / 8 }
  require every wave in waves { height <= wave.height <= 2 * height }

  claim meets_limits(waves)

  spec count = waves.size
  spec total = waves.sum(ms_in)
  sum_bounds(waves, ms_in, ms, ms + ms / 8)
  sum_bounds(waves, wave => (count * ms_in(wave) - total).abs(), 0, count * (ms / 8))
}

pub spec fn angle_in(wave: Wave) -> Int { wave.end.angle - wave.start.angle }

// The waves all go one way round the plate, at from 0.5 to just under 120.5 a turn.
pub spec fn would_go_round(waves: [Wave]) -> Bool {
  sweep = waves.sum(angle_in).abs()
  ((every wave in waves { angle_in(wave) > 0 }) or (every wave in waves { angle_in(wave) < 0 }))
    and sweep <= 2 * waves.size * turn < 241 * sweep
}

// Fails with a Miss if these waves can't be evened into a border.
pub fn measure(waves: [Wave]) -> Pace {
  claim succeeds == (meets_limits(waves) and would_go_round(waves))
  claim if succeeds { is_steady(waves) and 1 <= result.nearest() <= most_per_turn }
  claim if succeeds { result.waves == waves.size }
  claim if succeeds { result.sweep == waves.sum(angle_in).abs() }

  if waves.size < fewest_waves { fail Miss.too_few }
  if not is_steady(waves) { fail Miss.unsteady }

  sweep = waves.sum(wave => wave.sweep())
  if sweep == 0 or waves.any(wave => wave.sweep().sign() != sweep.sign()) { fail Miss.not_turning }

  pace = Pace { waves: waves.size, sweep: sweep.abs() }
  prove pace.sweep == waves.sum(angle_in).abs()
  if pace.nearest() < 1 { fail Miss.too_sparse }
  if pace.nearest() > most_per_turn { fail Miss.too_crowded }
  pace
}
