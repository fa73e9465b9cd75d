// A closed border, which is one wave repeated a whole number of times round the plate.
import json { Json }
import ./polar { Spot, turn }
import ./rhythm { WaveCount }

pub const steps_per_wave = 32

// The motif is the wave's shape. Its angles say how far each step leads or lags an even pace,
// which is what lets a wave lean, or curl into a loop.
pub data Border is Json { waves: WaveCount, start: Int, motif: List<Spot> }
  where motif.size == steps_per_wave

pub fn Border.steps(self) -> Int { @waves * steps_per_wave }

// How far from the center it reaches.
pub fn Border.farthest(self) -> Int {
  claim every spot in @motif { spot.radius <= result }
  claim any spot in @motif { spot.radius == result }

  @motif.map(spot => spot.radius).max() else panic("a wave has steps")
}

// The border goes on forever in both directions, so any step will do.
pub fn Border.spot(self, step: Int) -> Spot {
  shape = @motif[step.floor_mod(steps_per_wave)]
  Spot { angle: @start + (step * turn).floor_div(@steps()) + shape.angle, radius: shape.radius }
}

// After one turn, the border runs exactly over itself, so no place on it is a seam.
pub proof fn has_no_seam(border: Border, step: i32) {
  spec here = border.spot(step)
  spec next_time_round = border.spot(Int(step) + border.steps())
  claim next_time_round.angle == here.angle + turn and next_time_round.radius == here.radius

  // The waves are alike, and evenly spaced to within a millionth of a turn.
  spec next_wave = border.spot(Int(step) + steps_per_wave)
  claim next_wave.radius == here.radius
  claim 0 <= next_wave.angle - here.angle - turn / border.waves <= 1

  proof adds_one_turn(step, border.steps())
}

proof fn adds_one_turn(step: Int, steps: Int) {
  require steps > 0
  claim ((step + steps) * turn).floor_div(steps) == (step * turn).floor_div(steps) + turn
}

// The line to draw, which ends where it began.
pub fn Border.outline(self) -> List<Spot> {
  claim result.size == @waves * steps_per_wave + 1
  claim every step, spot in result { spot == @spot(step) }
  claim result[result.size - 1].angle == result[0].angle + turn
  claim result[result.size - 1].radius == result[0].radius

  List.filled_by(@steps() + 1, step => @spot(step))
}
