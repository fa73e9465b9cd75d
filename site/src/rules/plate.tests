import json
import ./gesture { Gesture, kicked_wheel }

const ring = Gesture { duration_ms: 4_400, radius: 0.7 }
const petals = Gesture { ..ring, depth: 0.06, wave_ms: 400 }

fn trail(edit plate: Plate, hand: Gesture) { plate.add(hand.trail(kicked_wheel(1)), :cream, :fine) }

test "a steady stroke becomes the border that was offered, once" {
  var plate = Plate(:cobalt)
  trail(edit plate, petals)
  offer = plate.marks[0].line.offer() else panic("steady petals get an offer")
  for _ in 0..2 {
    plate.even(0)
    expect plate.marks == [Mark { slip: :cream, nozzle: :fine, line: :evened(offer.border) }]
    expect plate.marks[0].line.offer() is none
  }
}

test "an older stroke is evened in its place, by the offer that it got when new" {
  var plate = Plate(:cobalt)
  trail(edit plate, petals)
  offer = plate.marks[0].line.offer() else panic("steady petals get an offer")
  for hand in [ring, Gesture { ..petals, wave_ms: 200 }] { trail(edit plate, hand) }
  before = copy plate

  plate.even(1)
  expect plate == before and plate.marks[1].line.offer() is none
  plate.even(0)
  expect plate.marks[0].line == :evened(offer.border) and plate.marks[1..] == before.marks[1..]
}

test "a partner goes on top and outlasts its source, and a freehand line has none" {
  var plate = Plate(:cobalt)
  for hand in [petals, petals] { trail(edit plate, hand) }
  plate.even(0)
  before = copy plate
  plate.add_partner(1, each(Partner.all), :sky, :broad)
  expect plate == before

  plate.add_partner(0, :trace, :sky, :broad)
  plate.sponge(0)
  expect plate.marks == [before.marks[1], Mark { ..before.marks[0], slip: :sky, nozzle: :broad }]
}

test "a plate is described by what's on it" {
  var plate = Plate(:rust)
  expect plate.describe() == "Rust plate with no decoration"
  trail(edit plate, petals)
  expect plate.describe() == "Rust plate with 1 freehand line"
  plate.even(0)
  expect plate.describe() == "Rust plate with a border of 11 waves"
  for hand in [ring, Gesture { ..petals, wave_ms: 200 }, ring, petals] {
    trail(edit plate, hand)
    plate.even(plate.marks.size - 1)
  }

  expect plate.describe() == "Rust plate with 2 freehand lines and 3 borders of 11 and 22 waves"
}

test "a count that repeats is given once, where it first appears" {
  expect describe_borders([14, 14, 12, 12, 8, 8]) == "6 borders of 14, 12 and 8 waves"
  expect describe_borders([8, 14, 12, 14, 8]) == "5 borders of 8, 14 and 12 waves"
  expect describe_borders([11, 11]) == "2 borders of 11 waves"
  expect describe_borders([1, 1]) == "2 borders of 1 wave"
}

test "borders aren't numbered unless a count repeats" {
  expect describe_borders([1]) == "a border of 1 wave"
  expect describe_borders([12, 1]) == "borders of 12 and 1 waves"
  expect describe_borders([14, 8, 12]) == "borders of 14, 8 and 12 waves"
}

test "a plate that was saved without the wheel's angles opens, and looks the same" {
  samples = `[{"time":0,"angle":5,"radius":3000},{"time":16,"angle":4005,"radius":3100}]`
  mark = `{"slip":"cream","nozzle":"fine","line":{"drawn":{"samples":` + samples + `}}}`
  plate = json.decode<Plate>(`{"ground":"iron","marks":[` + mark + `]}`)
  expect plate.marks[0].line.spots()
    == [Spot { angle: 5, radius: 3_000 }, Spot { angle: 4_005, radius: 3_100 }]
}
