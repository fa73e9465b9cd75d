// The plate that's on the wheel, and the offer to even its newest stroke.
import storage
import extra/undo { History }
import ../rules/materials { Nozzle, Slip }
import ../rules/plate { Plate }
import ../rules/settling { Settling }
import ../rules/stroke { Stroke }

live saved = storage.slot("plate", Plate(:cobalt), on.outside_change: forget_old_plate())
pub live plate = @saved.value
pub live is_bare = @plate.marks.is_empty()

var history = History<Plate>.new(max_steps: 100)
pub live can_undo = @history.can_undo()
pub live can_redo = @history.can_redo()

var is_declined = false
pub live offer = if @is_declined { none } else { @plate.marks.last()?.line.offer() }

// While the newest mark slides into place, this is drawn instead of it.
pub var settling: Settling? = none
pub live is_settling = @settling is not none

pub fn add(stroke: Stroke, slip: Slip, nozzle: Nozzle) {
  change(it => it.add(stroke, slip, nozzle))
  @is_declined = false
}

pub fn dip(ground: Slip) { change(it => it.ground = ground) }
pub fn wipe() { change(it => it = Plate(it.ground)) }

pub fn step_back() {
  var earlier = newest()
  if @history.undo(edit earlier) { put(earlier) }
  @is_declined = false
}

pub fn step_forward() {
  var later = newest()
  if @history.redo(edit later) { put(later) }
  @is_declined = false
}

pub fn accept_offer() {
  accepted = @offer else return
  if newest().marks.last()?.line.offer() != accepted { return }
  :drawn(stroke) = @plate.marks[@plate.marks.size - 1].line else panic("an offer is for a stroke")
  sliding = Settling(stroke, accepted.border)
  change(it => it.even(it.marks.size - 1))
  @settling = sliding
}

pub fn decline_offer() { @is_declined = true }

pub fn settle(ms: Int) {
  if edit @settling is some(sliding) { sliding.advance(ms) }
  if @settling is some(sliding) and sliding.is_done() { @settling = none }
}

// A tab that was frozen may not have heard of another's save, and mustn't write over it.
pub fn newest() -> Plate {
  @saved.read_again()
  @plate
}

fn change(make_change: fn(edit Plate)) {
  var changed = newest()
  @history.change(edit changed, make_change)
  put(changed)
}

fn put(take next: Plate) {
  @saved.set(next)
  @settling = none
}

fn forget_old_plate() {
  @history.clear()
  @is_declined = false
  @settling = none
}
