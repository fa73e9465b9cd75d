import ./gesture { kicked_wheel }
import ./hands { told_to_kick, trail, verdict }

const told_to_wiggle = "Left as drawn: Those waves didn't travel round the plate. "
  + "Wiggle toward the rim and back, not from side to side."

test "a wiggle from side to side on a turning wheel isn't told to kick" {
  expect verdict(trail(1, 400, 4_400, p => (0.2 * p.sin(), 0.5))) == told_to_wiggle
}

test "at every speed that a stroke can end on, only under 5 rpm is told to kick" {
  stuck = trail(0, 400, 2_000, p => (0.2 * p.sin(), 0.5))
  var wheel = kicked_wheel(4), shown = Set<Int>()
  while not shown.has(0) {
    wheel.coast(100)
    var stroke = copy stuck
    stroke.extend(0, stuck.last().spot(), wheel)
    expect verdict(stroke) == if wheel.rpm() < 5 { told_to_kick } else { told_to_wiggle }
    shown.add(wheel.rpm())
  }

  expect shown.size == 61
}

const told_of_center = "Left as drawn: That was hard to follow near the center. "
  + "At a steady beat, stay clear of it, or swing equally far past it each way."

test "petals that miss or overshoot the center at a perfect beat are told about their aim" {
  stroke = each(
    trail(1, 500, 4_500, p => (0.2 + 0.3 * p.sin(), 0.01)),
    trail(1, 500, 4_500, p => (0.2 + 0.25 * p.sin(), 0.01 * p.cos())),
    trail(1, 500, 4_500, p => (0.2 - 0.21 * p.cos(), 0.01 * (p / 2.0).sin())),
    trail(1, 740, 4_450, p => (0.08 + 0.3 * p.sin(), 0.0)),
  )

  expect verdict(stroke) == told_of_center
}

test "an even daisy, a still wheel and strokes that stay clear of the center aren't" {
  expect verdict(trail(1, 740, 4_450, p => (0.3 * p.sin(), 0.0))) == "Even to 12"
  expect verdict(trail(0, 740, 4_450, p => (0.3 * p.sin(), 0.0))) == told_to_kick
  expect verdict(trail(1, 400, 4_400, p => (0.2 * p.sin(), 0.5))) == told_to_wiggle
  circles = trail(1, 740, 4_450, p => (0.1 + 0.3 * p.cos(), 0.3 * p.sin()))
  expect verdict(circles).starts_with("Left as drawn: Those circles went round the center.")
  quickening = trail(1, 400, 4_400, p => (0.7 + 0.1 * (p * p / 69.0).sin(), 0.0))
  expect verdict(quickening).starts_with("Left as drawn: That had no steady rhythm.")
}
