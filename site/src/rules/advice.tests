import ./hands { trail, verdict }

const told_to_wiggle = "Left as drawn: Those waves didn't travel round the plate. "
  + "Wiggle toward the rim and back, not from side to side."

test "a wiggle from side to side on a turning wheel isn't told to kick" {
  expect verdict(trail(1, 400, 4_400, p => (0.2 * p.sin(), 0.5))) == told_to_wiggle
}
