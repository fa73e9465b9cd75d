// The plate that's on the wheel, and the offer to even its newest stroke.
import ../rules/materials { Nozzle, Slip }
import ../rules/plate { Plate }
import ../rules/settling { Settling }
import ../rules/stroke { Stroke }

pub var plate = Plate(:cobalt)

var is_declined = false
pub live offer = if @is_declined { none } else { @plate.offer() }

// While the newest mark slides into place, this is drawn instead of it.
pub var settling: Settling? = none
pub live is_settling = @settling is not none

pub fn add(stroke: Stroke, slip: Slip, nozzle: Nozzle) {
  @plate.add(stroke, slip, nozzle)
  @is_declined = false
  @settling = none
}

pub fn accept_offer() {
  accepted = @offer else return
  :drawn(stroke) = @plate.marks[@plate.marks.size - 1].line else panic("an offer is for a stroke")
  @settling = Settling(stroke, accepted.border)
  @plate.even_last()
}

pub fn decline_offer() { @is_declined = true }

pub fn settle(ms: Int) {
  if edit @settling is some(sliding) { sliding.advance(ms) }
  if @settling is some(sliding) and sliding.is_done() { @settling = none }
}
