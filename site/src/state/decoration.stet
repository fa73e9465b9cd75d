// The plate that's on the wheel, and the offer to even its newest stroke.
import ../rules/materials { Nozzle, Slip }
import ../rules/plate { Plate }
import ../rules/stroke { Stroke }

pub var plate = Plate(:cobalt)

var is_declined = false
pub live offer = if @is_declined { none } else { @plate.offer() }

pub fn add(stroke: Stroke, slip: Slip, nozzle: Nozzle) {
  @plate.add(stroke, slip, nozzle)
  @is_declined = false
}

pub fn accept_offer() {
  if @offer is not none { @plate.even_last() }
}

pub fn decline_offer() { @is_declined = true }
