// The plate that's on the wheel, the line that's picked, and the offer to even that.
import json
import storage
import widgets/toasts
import ../rules/materials { Nozzle, Slip }
import ../rules/partner { Partner }
import ../rules/plate { Plate }
import ../rules/settling { Settling }
import ../rules/stroke { Stroke }
import ./animations
import ./history
import ./picking

live saved = storage.slot("plate", Plate(:cobalt), on.outside_change: forget_old_plate())
pub live plate = @saved.value
pub live is_bare = @plate.marks.is_empty()

// A slot whose save has failed takes no other tab's plate, and its next `set` would erase that. So
// this tab then looks for one itself, by comparing with what the browser had at the time.
var stored_at_failure: Plate? = none
live other_tabs = storage.watch("plate", on.outside_change: give_way())

// `pick` is a position among the marks.
pub live pick = picking.chosen else @plate.marks.size - 1
pub live picked = @plate.marks.get(@pick)
pub live offer = if picking.is_offer_declined { none } else { @picked?.line.offer() }

// The buttons that work on the pick are made afresh when this changes, which drops a press that
// began before another tab moved the pick.
pub var outside_changes = 0

pub fn add(stroke: Stroke, slip: Slip, nozzle: Nozzle) {
  change(it => it.add(stroke, slip, nozzle))
}

pub fn dip(ground: Slip) { change(it => it.ground = ground) }

pub fn wipe() {
  if not give_way() { change(it => it = Plate(it.ground)) }
}

pub fn step_back() {
  var earlier = newest()
  if history.undo(edit earlier) { put(earlier) }
}

pub fn step_forward() {
  var later = newest()
  if history.redo(edit later) { put(later) }
}

pub fn accept_offer() {
  accepted = @offer else return
  :drawn(stroke) = @plate.marks[@pick].line else panic("an offer is for a stroke")
  sliding = Settling(stroke, accepted.border)
  if not work_on_pick((it, at) => it.even(at)) { return }
  animations.start_settling(@pick, sliding)
}

pub fn recolor(slip: Slip, nozzle: Nozzle) {
  _ = work_on_pick((it, at) => it.recolor(at, slip, nozzle))
}

pub fn sponge() { _ = work_on_pick((it, at) => it.sponge(at)) }

pub fn add_partner(partner: Partner, slip: Slip, nozzle: Nozzle) {
  _ = work_on_pick((it, at) => it.add_partner(at, partner, slip, nozzle))
}

// A tab that was frozen may not have heard of another's save, and mustn't write over it.
pub fn newest() -> Plate {
  give_way()
  @saved.read_again()
  @plate
}

// If another tab has saved a plate since this one failed to, this takes that one and returns true.
pub fn give_way() -> ignorable Bool {
  if not @saved.has_failed { return false }
  theirs = stored() else return false
  if theirs == @stored_at_failure { return false }

  if @plate != @stored_at_failure and @plate != theirs {
    toasts.show(
      "Another tab changed the plate, so the changes that couldn't be saved here are gone.",
      kind: :warning,
      duration: 0s,
    )
  }

  save(theirs)
  forget_old_plate()
  true
}

fn stored() -> Plate? { json.try_decode<Plate>(try Storage.get(:local, "plate")) }

fn save(take next: Plate) {
  @saved.set(next)
  if @saved.has_failed { @stored_at_failure = stored() }
}

fn change(make_change: fn(edit Plate)) {
  var changed = newest()
  history.change(edit changed, make_change)
  put(changed)
}

// Returns false, and does nothing, if another tab has changed the plate. The pick's position could
// then be any line's.
fn work_on_pick(work: fn(edit Plate, Int)) -> Bool {
  (seen, at) = (@plate, @pick)
  var changed = newest()
  if changed != seen { return false }
  history.change(edit changed, it => work(edit it, at))
  put(changed)
  true
}

fn put(take next: Plate) {
  if next.marks.size != @plate.marks.size { picking.return_to_newest() }
  save(next)
  animations.stop()
}

fn forget_old_plate() {
  @outside_changes += 1
  history.clear()
  picking.return_to_newest()
  animations.stop()
}
