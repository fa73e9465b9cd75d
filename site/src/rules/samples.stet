// The studio's own plates, which show what can be done. They're made by the same rules as any
// other.
import ./gesture { Gesture, kicked_wheel }
import ./materials { Nozzle, Slip }
import ./piece { Piece }
import ./plate { Plate }

pub fn make_samples() -> List<Piece> {
  [
    Piece { number: 1, name: "Harvest", glaze: :honey, plate: harvest() },
    Piece { number: 2, name: "Lace", glaze: :clear, plate: lace() },
    Piece { number: 3, name: "Dahlia", glaze: :clear, plate: dahlia() },
    Piece { number: 4, name: "Tide Pool", glaze: :celadon, plate: tide_pool() },
  ]
}

fn harvest() -> Plate {
  var plate = Plate(:iron)
  add_line(edit plate, :rust, :broad, ring(0.92))
  add_border(edit plate, :cream, :medium, petals(0.76, 0.07, 240))
  add_line(edit plate, :ochre, :fine, ring(0.62))
  add_border(edit plate, :rust, :broad, petals(0.43, 0.1, 520))
  add_border(edit plate, :cream, :fine, petals(0.43, 0.1, 520))
  add_line(edit plate, :cream, :medium, spiral(0.25, 3_200), kicks: 4)
  plate
}

fn lace() -> Plate {
  var plate = Plate(:cobalt)
  add_line(edit plate, :cream, :fine, ring(0.93))
  add_border(edit plate, :cream, :medium, Gesture { ..petals(0.78, 0.085, 250), sway: 0.11 })
  add_line(edit plate, :sky, :medium, ring(0.62))
  add_border(edit plate, :sky, :fine, petals(0.54, 0.025, 170))
  add_border(edit plate, :cream, :medium, Gesture { ..petals(0.29, 0.14, 540), sway: -0.11 })
  add_line(edit plate, :ochre, :broad, ring(0.06))
  plate
}

// Its petals are left as drawn, to show them crowding as the wheel slows.
fn dahlia() -> Plate {
  var plate = Plate(:cream)
  add_line(
    edit plate,
    :rust,
    :fine,
    Gesture { ..petals(0.42, 0.28, 430), duration_ms: 9_300 },
    kicks: 2,
  )
  add_line(edit plate, :ochre, :broad, spiral(0.1, 2_100), kicks: 4)
  add_border(edit plate, :sage, :medium, petals(0.83, 0.06, 290))
  add_border(edit plate, :cobalt, :medium, petals(0.83, -0.06, 290))
  plate
}

fn tide_pool() -> Plate {
  var plate = Plate(:sage)
  add_line(edit plate, :cream, :medium, spiral(0.58, 7_500), kicks: 4)
  add_border(edit plate, :cobalt, :broad, Gesture { ..petals(0.78, 0.08, 350), sway: -0.05 })
  add_border(edit plate, :cream, :fine, Gesture { ..petals(0.85, 0.08, 350), sway: -0.05 })
  plate
}

fn ring(radius: F64) -> Gesture { Gesture { duration_ms: 4_450, radius } }

fn spiral(drift: F64, duration_ms: Int) -> Gesture { Gesture { duration_ms, radius: 0.0, drift } }

fn petals(radius: F64, depth: F64, wave_ms: Int) -> Gesture {
  Gesture { ..ring(radius), depth, wave_ms }
}

fn add_line(edit plate: Plate, slip: Slip, nozzle: Nozzle, hand: Gesture, kicks: Int = 1) {
  plate.add(hand.trail(kicked_wheel(kicks)), slip, nozzle)
}

fn add_border(edit plate: Plate, slip: Slip, nozzle: Nozzle, hand: Gesture) {
  add_line(edit plate, slip, nozzle, hand)
  plate.even(plate.marks.size - 1)
}

expect lace().describe() == "Cobalt plate with 3 freehand lines and borders of 17, 26 and 8 waves"
