import ./gesture { kicked_wheel }
import ./hands { told_to_kick, trail, verdict }

const told_to_wiggle = "Left as drawn: Those waves didn't travel round the plate. "
  + "Wiggle toward the rim and back, not from side to side."

test "a wiggle from side to side on a turning wheel isn't told to kick" {
  expect verdict(trail(1, 400, 4_400, p => (0.2 * p.sin(), 0.5))) == told_to_wiggle
}

test "at every speed that a stroke can end on, only under 5 rpm is told to kick" {
  stuck = trail(0, 400, 2_000, p => (0.2 * p.sin(), 0.5))
  var wheel = kicked_wheel(4), shown = Set<Int>()
  while not shown.has(0) {
    wheel.coast(100)
    var stroke = copy stuck
    stroke.extend(0, stuck.last().spot(), wheel)
    expect verdict(stroke) == if wheel.rpm() < 5 { told_to_kick } else { told_to_wiggle }
    shown.add(wheel.rpm())
  }

  expect shown.size == 61
}
