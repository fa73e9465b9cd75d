// The moment after an offer is taken. First the hand's waves slide into their even places, and
// then the line runs on round the plate until it meets itself.
import ./border { Border, steps_per_wave }
import ./figure { Figure, find_figure }
import ./polar { Spot, turn, unwind }
import ./stroke { Stroke }

const sliding_ms = 600
const closing_ms = 400

// `steps` has the step of the border that each spot in `from` slides to.
pub type Settling { from: List<Spot>, steps: List<Int>, border: Border, elapsed_ms: Int = 0 }

// The border has to be the one that was offered for this stroke.
pub fn Settling.new(stroke: Stroke, border: Border) -> Settling {
  figure = find_figure(stroke)
  waves = figure.waves()
  duration = waves.sum(wave => wave.duration())
  span = waves[0].sweep().sign() * waves.size * steps_per_wave
  steps = stroke.samples.map(sample => (sample.time - waves[0].start.time) * span / duration)
  Settling { from: starting_spots(stroke, figure), steps, border }
}

// A daisy's passes through the middle can add up to whole turns, which would set it whirling.
// Without them, every other petal slides half a turn, and all the same way.
fn starting_spots(stroke: Stroke, figure: Figure) -> List<Spot> {
  var spots = stroke.spots()
  :daisy(daisy) = figure else return spots
  for i, folded in daisy.folded.samples {
    spots[i].angle = unwind(spots[i].angle, folded.angle + turn / 4)
  }

  spots
}

pub fn Settling.advance(edit self, ms: Int) {
  @elapsed_ms = min(@elapsed_ms + ms, sliding_ms + closing_ms)
}

pub fn Settling.is_done(self) -> Bool { @elapsed_ms == sliding_ms + closing_ms }

pub fn Settling.spots(self) -> List<Spot> { @sliding_part() + @closing_part() }

fn Settling.sliding_part(self) -> List<Spot> {
  // Squaring the time that's left makes it ease to a stop.
  (left, whole) = (max(sliding_ms - @elapsed_ms, 0).pow(2), sliding_ms * sliding_ms)
  List.filled_by(@from.size, i => @border.spot(@steps[i]).toward(@from[i], left, whole))
}

fn Settling.closing_part(self) -> List<Spot> {
  last = @steps[@steps.size - 1]
  covered = last - @steps[0]
  missing = max(@border.steps() - covered.abs(), 0)
  count = missing * max(@elapsed_ms - sliding_ms, 0) / closing_ms
  List.filled_by(count, i => @border.spot(last + covered.sign() * (i + 1)))
}
