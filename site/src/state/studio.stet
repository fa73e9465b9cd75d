// The wheel, and the potter's hand and foot.
import ../rules/materials { Nozzle, Slip }
import ../rules/polar { Spot }
import ../rules/stroke { Stroke }
import ../rules/wheel { StepMs, Wheel, longest_step_ms }
import ./decoration

pub var wheel = Wheel()
pub live rpm = @wheel.rpm()

pub var slip = Slip.cream
pub var nozzle = Nozzle.medium

// Where in the room the nozzle is, if it's over the plate, and what it has trailed in this squeeze.
pub var tip: Spot? = none
pub var stroke: Stroke? = none
pub live is_trailing = @stroke is not none

// A new stroke sets aside the offer on the last one.
pub live offer = if @is_trailing { none } else { decoration.offer }

pub fn kick() { @wheel.kick() }
pub fn brake() { @wheel.brake() }

pub fn choose_slip(chosen: Slip) { @slip = chosen }
pub fn choose_nozzle(chosen: Nozzle) { @nozzle = chosen }

pub fn aim(spot: Spot?) { @tip = spot }

pub fn squeeze() {
  spot = @tip else return
  if not @is_trailing { @stroke = Stroke(spot, @wheel) }
}

pub fn release() {
  // The hand may have moved since the last frame.
  extend_stroke(0)
  finished = @stroke.take() else return
  decoration.add(finished, @slip, @nozzle)
}

// A button or a key that's let go in another window is never reported.
task release_on_leaving {
  loop {
    await Window.wait_for(["blur", "visibilitychange"])
    release()
  }
}

task run_frames {
  run while @rpm > 0 or @is_trailing or decoration.is_settling

  // Whole milliseconds are taken from each time and not each gap, so that no time is lost.
  var last_frame = (await Window.next_frame()).round()
  loop {
    now = (await Window.next_frame()).round()
    advance((now - last_frame).to_int_clamped(0, longest_step_ms))
    last_frame = now
  }
}

fn advance(ms: StepMs) {
  @wheel.coast(ms)
  decoration.settle(ms)
  extend_stroke(ms)
  if @stroke is some(stroke) and stroke.is_spent() { release() }
}

fn extend_stroke(ms: StepMs) {
  spot = @tip else return
  if edit @stroke is some(stroke) { stroke.extend(ms, spot, @wheel) }
}
