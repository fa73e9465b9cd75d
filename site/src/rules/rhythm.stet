// Decides whether some waves keep a steady rhythm, and how many of them would go round the plate.
import ./polar { turn }
import ./waves { Wave }

const fewest_waves = 3

// Any more than this would run together, even from the finest nozzle.
pub const most_per_turn = 120

pub type WaveCount = Int where 1 <= it <= most_per_turn

// Why some waves make no border.
pub type Miss =
  | too_few
  | unsteady
  | not_turning
  | too_crowded
  | too_sparse
  | circling
  | wheel_unknown

// The hand made this many waves while it went `sweep` round the plate.
pub data Pace { waves: Size, sweep: Int } where sweep > 0

// How far `count` is from the hand's waves per turn, times the sweep to keep it whole.
pub spec fn Pace.gap(self, count: Int) -> Int { (count * @sweep - @waves * turn).abs() }

// A tie goes to the larger number.
pub fn Pace.nearest(self) -> Int {
  claim every other: Int { @gap(result) <= @gap(other) }

  // A border never gains or loses more than half a wave.
  claim 2 * @gap(result) <= @sweep

  (2 * @waves * turn + @sweep) / (2 * @sweep)
}

// Waves per turn, in tenths. It's rounded down, or 11.46 would show as 11.5 beside a border of 11.
pub fn Pace.tenths(self) -> Int {
  claim (result + 5) / 10 == @nearest()

  10 * @waves * turn / @sweep
}

// No wave's time is over a third from the average, and a typical one is within an eighth.
fn keeps_time(waves: [Wave]) -> Bool {
  average = waves.sum(wave => wave.duration()) / waves.size
  waves.all(wave => 3 * (wave.duration() - average).abs() <= average)
    and 8 * waves.sum(wave => (wave.duration() - average).abs()) <= average * waves.size
}

// No wave is over twice the average height, or under half of it.
fn keeps_height(waves: [Wave]) -> Bool {
  average = waves.sum(wave => wave.height) / waves.size
  waves.all(wave => average <= 2 * wave.height and wave.height <= 2 * average)
}

// This goes by the clock and not by the plate, since it's the wheel that crowds a steady hand.
pub fn is_steady(waves: [Wave]) -> Bool {
  claim if result { waves.size >= 3 }
  claim if result {
    every a in waves {
      every b in waves { a.duration() <= 2 * b.duration() }
    }
  }

  waves.size >= fewest_waves and keeps_time(waves) and keeps_height(waves)
}

// Fails with a Miss if these waves can't be evened into a border.
pub fn measure(waves: [Wave]) -> Pace {
  claim if succeeds { is_steady(waves) and 1 <= result.nearest() <= most_per_turn }
  claim if succeeds { result.waves == waves.size }
  claim if succeeds { result.sweep == waves.sum(wave => wave.sweep()).abs() }

  if waves.size < fewest_waves { fail Miss.too_few }
  if not is_steady(waves) { fail Miss.unsteady }

  sweep = waves.sum(wave => wave.sweep())
  if sweep == 0 or waves.any(wave => wave.sweep().sign() != sweep.sign()) { fail Miss.not_turning }

  pace = Pace { waves: waves.size, sweep: sweep.abs() }
  if pace.nearest() < 1 { fail Miss.too_sparse }
  if pace.nearest() > most_per_turn { fail Miss.too_crowded }
  pace
}
