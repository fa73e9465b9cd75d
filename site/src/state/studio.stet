// The wheel, and the potter's hand and foot.
import ../rules/materials { Nozzle, Slip }
import ../rules/polar { Spot }
import ../rules/stroke { Stroke }
import ../rules/wheel { Speed, StepMs, Wheel }
import ./animations
import ./decoration
import ./frames { on_each_frame }
import ./history

pub type Hand = pointer(id: Int) | keys | ghost

pub var wheel = Wheel()
pub live rpm = @wheel.rpm()

pub var slip = Slip.cream
pub var nozzle = Nozzle.medium

// Where in the room the nozzle is, if it's over the plate, and what it has trailed in this squeeze.
pub var tip: Spot? = none
pub var stroke: Stroke? = none
pub var holder: Hand? = none
pub live is_trailing = @stroke is not none

// A stroke that skipped frames for want of a tip could lose a turn of the wheel.
tested claim if @is_trailing { @tip is not none and @holder is not none }

// A new stroke sets aside the offer on the picked one.
pub live offer = if @is_trailing { none } else { decoration.offer }

// What Same speed goes back to: the speed at which the last stroke on a turning wheel began.
pub var same_speed: Speed? = none

// A wheel that's slower than that has to be kicked first.
pub live can_slow_to_same_speed =
  @same_speed is some(speed) and speed <= @wheel.speed and not @is_trailing

pub live can_undo = @is_trailing or history.can_undo

pub fn kick() {
  claim Wheel.kick.calls.size == 1

  @wheel.kick()
}

pub fn brake() { @wheel.brake() }

pub fn slow_to_same_speed() {
  claim if old @stroke is none and old @same_speed is some(speed) and speed <= old @wheel.speed {
    @wheel.speed == speed
  } else {
    @wheel == old @wheel
  }

  // It's no kick, and the plate doesn't jump.
  claim @wheel.speed <= old @wheel.speed and @wheel.angle == old @wheel.angle

  // It never changes the plate, which is kept in storage, or a stroke that's under way.
  claim never uses Storage
  claim @stroke == old @stroke and @tip == old @tip and @holder == old @holder

  if @can_slow_to_same_speed and @same_speed is some(speed) { @wheel.slow_to(speed) }
}

pub fn choose_slip(chosen: Slip) { @slip = chosen }
pub fn choose_nozzle(chosen: Nozzle) { @nozzle = chosen }

// While one hand is squeezing the bulb, the others are ignored.
pub fn aim(hand: Hand, spot: Spot?) {
  if @holder is none or @holder == hand { @tip = spot }
}

pub fn squeeze(hand: Hand, spot: Spot) {
  claim if old @stroke is none and @wheel.speed > 0 {
    @same_speed == @wheel.speed
  } else {
    @same_speed == old @same_speed
  }

  if @is_trailing { return }
  if @rpm > 0 { @same_speed = @wheel.speed }
  @holder = hand
  @tip = spot
  @stroke = Stroke(spot, @wheel)
}

pub fn let_go(hand: Hand) {
  if @holder == hand { finish_stroke() }
}

pub fn withdraw(hand: Hand) {
  let_go(hand)
  aim(hand, none)
}

pub fn finish_stroke() {
  // The hand may have moved since the last frame.
  extend_stroke(0)

  // A person's hand stays over the plate, but the ghost leaves.
  if @holder == :ghost { @tip = none }
  @holder = none
  finished = @stroke.take() else return
  decoration.add(finished, @slip, @nozzle)
}

// A stroke that's under way is the newest step.
pub fn undo() {
  finish_stroke()
  decoration.step_back()
}

// A button or a key that's let go in another window is never reported.
task finish_on_leaving {
  loop {
    await Window.wait_for(["blur", "visibilitychange"])
    finish_stroke()
  }
}

task run_frames {
  run while @rpm > 0 or @is_trailing or animations.are_running

  await on_each_frame(ms => advance(ms))
}

fn advance(ms: StepMs) {
  @wheel.coast(ms)
  animations.advance(ms)
  extend_stroke(ms)
  if @stroke is some(stroke) and stroke.is_spent() { finish_stroke() }
}

fn extend_stroke(ms: StepMs) {
  spot = @tip else return
  if edit @stroke is some(stroke) { stroke.extend(ms, spot, @wheel) }
}
