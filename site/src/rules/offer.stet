// Decides whether a stroke can be evened into a border, and with how many waves.
import ./averaging { average_petal, average_spot, average_wave, pin_to_path }
import ./border { Border, steps_per_wave }
import ./circling { circles_center, goes_side_to_side, slips_round }
import ./daisy { Daisy, find_daisy }
import ./figure { find_figure }
import ./polar { Spot, turn }
import ./rhythm { Miss, Pace, angle_in, measure, meets_limits, ms_in, would_go_round }
import ./stroke { Stroke }
import ./waves { Wave }

// A border that could take a stroke's place, and what the hand really did.
pub data Offer { border: Border, pace: Pace }

// Whether no whole number is nearer than `count` to the waves per turn in this stroke.
pub spec fn is_nearest(count: Int, stroke: Stroke) -> Bool {
  waves = find_figure(stroke).waves()
  sweep = waves.sum(angle_in).abs()
  sweep > 0 and 2 * (count * sweep - waves.size * turn).abs() <= sweep
}

pub spec fn has_rhythm(stroke: Stroke) -> Bool { is_rhythm_of(find_figure(stroke).waves(), stroke) }

// The waves are steady, and they fill half of the stroke's time.
spec fn is_rhythm_of(waves: [Wave], stroke: Stroke) -> Bool {
  ms = stroke.samples[stroke.samples.size - 1].time - stroke.samples[0].time
  meets_limits(waves) and waves.sum(ms_in) > 0 and 2 * waves.sum(ms_in) >= ms
}

// All that a stroke needs in order to get an offer.
pub spec fn earns_offer(stroke: Stroke) -> Bool {
  waves = find_figure(stroke).waves()
  is_countable = if find_daisy(stroke) is none {
    not circles_center(stroke, waves)
      and not slips_round(stroke, waves)
      and not goes_side_to_side(stroke, waves)
  } else {
    stroke.wheel_angles.size > 0
  }

  has_rhythm(stroke) and would_go_round(waves) and is_countable
}

// Fails with a Miss if the stroke should be left as it was drawn. A stroke may have several faults,
// and the advice is about the first that's found. So the order of the refusals matters, both in the
// functions below and in `measure`.
pub fn offer_for(stroke: Stroke) -> Offer {
  claim succeeds == earns_offer(stroke)
  claim if succeeds { is_nearest(result.border.waves, stroke) }
  claim if succeeds { result.border.waves == result.pace.nearest() }
  claim if succeeds { result.pace.waves == find_figure(stroke).waves().size }
  claim if succeeds {
    result.pace.sweep == find_figure(stroke).waves().sum(angle_in).abs()
  }

  // A daisy is counted by the wheel's turns, so it needs some.
  claim if find_daisy(stroke) is not none and stroke.is_on_still_wheel() { fails }

  // No wave jumps to the next. Petals meet at the very center, and any other wave would come back
  // to its first spot if it went on for one more step.
  claim if succeeds and find_daisy(stroke) is not none {
    result.border.spot(-1).radius == 0 and result.border.spot(0).radius == 0
  }

  claim if succeeds and find_daisy(stroke) is none {
    every step in 0..=steps_per_wave {
      if average_spot(stroke, pin_to_path(stroke, find_figure(stroke).waves()), step) returns spot {
        result.border.motif[step % steps_per_wave] == spot
      }
    }
  }

  match find_figure(stroke) {
    :daisy(daisy) => offer_for_daisy(stroke, daisy)
    :wiggle(waves) => offer_for_wiggle(stroke, waves)
  }
}

fn offer_for_daisy(stroke: Stroke, daisy: Daisy) -> Offer {
  // This comes first, since without the wheel's angles the petals would seem not to travel.
  if not stroke.knows_wheel() { fail Miss.wheel_unknown }
  pace = measure_stroke(stroke, daisy.petals)
  offer_of(pace, daisy.petals, average_petal(daisy))
}

fn offer_for_wiggle(stroke: Stroke, waves: [Wave]) -> Offer {
  // Circling comes first, since a better beat or another speed wouldn't help.
  if circles_center(stroke, waves) { fail Miss.circling }
  pace = measure_stroke(stroke, waves)

  // These come last, since a scribble may do either, and its real fault is its rhythm.
  if slips_round(stroke, waves) { fail Miss.slipped_round }
  if goes_side_to_side(stroke, waves) { fail Miss.side_to_side }
  offer_of(pace, waves, average_wave(stroke, pin_to_path(stroke, waves)))
}

// Fails with a Miss unless the waves can be evened, and are the rhythm of the whole stroke.
fn measure_stroke(stroke: Stroke, waves: [Wave]) -> Pace {
  claim succeeds == (is_rhythm_of(waves, stroke) and would_go_round(waves))
  claim if succeeds { result == measure(waves) }

  pace = measure(waves)

  // A short wiggle in a long line isn't the rhythm of that line, and no rhythm takes no time.
  ms = waves.sum(wave => wave.duration())
  prove ms == waves.sum(ms_in) and ms >= 0
  if ms == 0 or 2 * ms < stroke.duration() { fail Miss.unsteady }
  pace
}

fn offer_of(pace: Pace, waves: [Wave], take motif: List<Spot>) -> Offer {
  Offer { border: Border { waves: pace.nearest(), start: waves[0].start.angle, motif }, pace }
}
