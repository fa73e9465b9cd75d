import ./gesture { Gesture, kicked_wheel }
import ./hands { trail }
import ./offer { offer_for }
import ./stroke { Sample }

test "half a turn of petals starts as drawn, and ends as a closed line" {
  direction = each(1, -1)
  petals = Gesture { duration_ms: 2_400, radius: 0.7, depth: 0.06 }.trail(kicked_wheel(1))
  stroke = Stroke {
    samples: petals.samples.map(it => Sample { ..it, angle: direction * it.angle }),
  }

  var settling = Settling(stroke, offer_for(stroke).border)
  expect settling.spots() == stroke.spots()

  settling.advance(999)
  expect not settling.is_done()
  settling.advance(250)
  spots = settling.spots()
  expect settling.is_done()
  expect spots.last() == Spot { ..spots[0], angle: spots[0].angle + direction * turn }
}

test "a daisy starts as drawn, and its petals don't whirl into place" {
  sway = each(0.01, -0.01)
  stroke = trail(1, 740, 4_440, p => (0.4 * p.sin(), sway * p.cos()))
  var settling = Settling(stroke, offer_for(stroke).border)
  before = settling.spots()
  expect before.map(spot => spot.point()) == stroke.spots().map(spot => spot.point())

  settling.advance(1_000)
  after = settling.spots()
  for i, spot in before {
    if spot.radius > 1_000 { expect (after[i].angle - spot.angle).abs() < 550_000 }
  }
}
