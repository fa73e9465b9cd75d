// Tells which of two figures a stroke is. They're cut into waves differently.
import ./daisy { Daisy, find_daisy }
import ./stroke { Stroke }
import ./swings { turning_points }
import ./waves { Wave, are_wiggles, find_wiggles, join_up }

// Any stroke that isn't a daisy is taken for a wiggle, though it may have no waves.
pub type Figure = daisy(Daisy) | wiggle(List<Wave>)

pub fn find_figure(stroke: Stroke) -> Figure {
  claim join_up(result.waves())
  claim if find_daisy(stroke) is some(daisy) {
    result == :daisy(daisy) and result.waves() == daisy.petals
  } else {
    result is :wiggle(_)
      and are_wiggles(result.waves(), stroke.samples, turning_points(stroke.samples))
  }

  if find_daisy(stroke) is some(daisy) {
    :daisy(daisy)
  } else {
    :wiggle(find_wiggles(stroke.samples))
  }
}

pub fn Figure.waves(self) -> [Wave] {
  match self {
    :daisy(daisy) => daisy.petals
    :wiggle(waves) => waves
  }
}
