import ./border { offer_for }
import ./gesture { Gesture, kicked_wheel }
import ./polar { turn }
import ./stroke { Sample }

test "half a turn of petals starts as drawn, and ends as a closed line" {
  direction = each(1, -1)
  petals = Gesture { duration_ms: 2_400, radius: 0.7, depth: 0.06 }.trail(kicked_wheel(1))
  stroke = Stroke {
    samples: petals.samples.map(it => Sample { ..it, angle: direction * it.angle }),
  }

  var settling = Settling(stroke, offer_for(stroke).border)
  expect settling.spots() == stroke.spots()

  settling.advance(999)
  expect not settling.is_done()
  settling.advance(250)
  spots = settling.spots()
  expect settling.is_done()
  expect spots.last() == Spot { ..spots[0], angle: spots[0].angle + direction * turn }
}
