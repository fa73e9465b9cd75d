// What the page says about the line that's picked, or about what to try next.
import ./middle { enters_middle }
import ./offer { offer_for }
import ./partner { Partner }
import ./plate { Mark }
import ./polar { turn }
import ./rhythm { Miss }
import ./stroke { Stroke }

// From this speed up, it isn't the wheel's fault if the waves don't travel.
const enough_rpm = 5

pub data Advice { title: Text, detail: Text }

fn say(title: Str, detail: Str) -> Advice { Advice { title, detail } }

pub fn during(stroke: Stroke) -> Advice {
  _ = offer_for(stroke) catch _ {
    return say("Trailing", "For petals, wiggle toward the rim and back, at an even beat.")
  }

  say("That's a rhythm", "Keep it up for about one turn, and then let go.")
}

// `picked` is none if the plate is bare.
pub fn between_strokes(picked: Mark?, is_turning: Bool) -> Advice {
  if picked is some(mark) {
    return match mark.line {
      :drawn(stroke) => after(stroke)
      :evened(border) => say(
        "{border.waves.with_noun("wave", "waves")}, and no seam",
        "Add another band, or fire the plate. Moving in small circles makes loops.",
      )
    }
  }

  if not is_turning {
    return say("Kick the wheel", "Press Kick, or tap the wooden flywheel.")
  }

  say("Now press on the plate", "Hold still for a ring, drift for a spiral, or wiggle for petals.")
}

// Why the line can't have this partner, or none if it can.
pub fn why_not(mark: Mark, partner: Partner) -> Text? {
  _ = mark.line.partner(partner) catch refusal {
    return match refusal {
      :freehand => "A freehand line has no partners. Only an evened border does."
      :too_large => "{partner.label} would run too near the rim."
      :too_small => "{partner.label} would be too small."
    }
  }

  none
}

fn after(stroke: Stroke) -> Advice {
  _ = offer_for(stroke) catch miss {
    if miss == :too_few and stroke.sweep().abs() >= turn {
      return say("All the way round", "For petals, wiggle toward the rim and back as you go.")
    }

    was_turning = stroke.last_rpm >= enough_rpm
    if may_be_aim(miss, was_turning) and enters_middle(stroke) {
      return say(
        "Left as drawn",
        "That was hard to follow near the center. "
          + "At a steady beat, stay clear of it, or swing equally far past it each way.",
      )
    }

    return say("Left as drawn", reason(miss, was_turning))
  }

  say("Kept as drawn", "It stays just as your hand made it.")
}

// Near the center, a steady hand that's a little off its aim can be taken for any of these.
table may_be_aim(miss: Miss, was_turning: Bool) -> Bool {
  :unsteady or :circling or :side_to_side | _    => true
  :not_turning                            | true => true
  _                                       | _    => false
}

table reason(miss: Miss, was_turning: Bool) -> Str {
  :too_few       | _     => "For a border, wiggle in and out five times or more while the wheel turns."
  :unsteady      | _     => "That had no steady rhythm. For a border, try counting a beat as you wiggle."
  :not_turning   | true  => "Those waves didn't travel round the plate. Wiggle toward the rim and back, not from side to side."
  :not_turning   | false => "Those waves didn't travel round the plate. Give the wheel a kick."
  :too_crowded   | _     => "Those waves are too crowded for a border. Give the wheel a kick."
  :too_sparse    | _     => "The wheel is too fast for waves that slow. Brake, or wiggle faster."
  :circling      | _     => "Those circles went round the center. For a border of loops, circle to one side of it."
  :slipped_round | _     => "One wave slipped round the center, which spoils the count. Keep to one side of it."
  :side_to_side  | _     => "Those swings went from side to side. For a border, wiggle toward the rim and back."
  :wheel_unknown | _     => "That daisy was saved without the wheel's turns. For a border, trail it again."
}
