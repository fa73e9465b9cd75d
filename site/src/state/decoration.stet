// The plate that's on the wheel as the potter sees it, and every change that can be made to it.
import ../rules/materials { Nozzle, Slip }
import ../rules/partner { Partner }
import ../rules/plate { Plate }
import ../rules/settling { Settling }
import ../rules/stroke { Stroke }
import ./animations
import ./history
import ./picking
import ./saving

pub live plate = saving.plate
pub live is_bare = @plate.marks.is_empty()

// `pick` is a position among the marks.
pub live pick = picking.chosen else @plate.marks.size - 1
pub live picked = @plate.marks.get(@pick)
pub live offer = if picking.is_offer_declined { none } else { @picked?.line.offer() }

pub fn add(stroke: Stroke, slip: Slip, nozzle: Nozzle) {
  saving.catch_up()
  take_step(it => it.add(stroke, slip, nozzle))
}

pub fn dip(ground: Slip) {
  saving.catch_up()
  take_step(it => it.ground = ground)
}

pub fn wipe() {
  // If the plate that was on show has just been given up, nobody has seen the one in its place.
  gave_way = saving.catch_up()
  if not gave_way { take_step(it => it = Plate(it.ground)) }
}

pub fn step_back() {
  saving.catch_up()
  var earlier = copy @plate
  if history.undo(edit earlier) { put_on_wheel(earlier) }
}

pub fn step_forward() {
  saving.catch_up()
  var later = copy @plate
  if history.redo(edit later) { put_on_wheel(later) }
}

pub fn accept_offer() {
  accepted = @offer else return
  :drawn(stroke) = @plate.marks[@pick].line else panic("an offer is for a stroke")
  sliding = Settling(stroke, accepted.border)
  if work_on_pick((it, at) => it.even(at)) { animations.start_settling(@pick, sliding) }
}

pub fn recolor(slip: Slip, nozzle: Nozzle) {
  _ = work_on_pick((it, at) => it.recolor(at, slip, nozzle))
}

pub fn sponge() { _ = work_on_pick((it, at) => it.sponge(at)) }

pub fn add_partner(partner: Partner, slip: Slip, nozzle: Nozzle) {
  _ = work_on_pick((it, at) => it.add_partner(at, partner, slip, nozzle))
}

// Returns false, and does nothing, if another tab has changed the plate. The pick's position could
// then be any line's.
fn work_on_pick(work: fn(edit Plate, Int)) -> Bool {
  (seen, at) = (@plate, @pick)
  saving.catch_up()
  if @plate != seen { return false }
  take_step(it => work(edit it, at))
  true
}

// Makes a change that Undo can take back.
fn take_step(make_change: fn(edit Plate)) {
  var changed = copy @plate
  history.change(edit changed, make_change)
  put_on_wheel(changed)
}

fn put_on_wheel(take next: Plate) {
  if next.marks.size != @plate.marks.size { picking.return_to_newest() }
  saving.save(next)
  animations.stop()
}
