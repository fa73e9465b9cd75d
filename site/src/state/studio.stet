// The wheel, and the potter's hand and foot.
import ../rules/wheel { StepMs, Wheel, longest_step_ms }

pub var wheel = Wheel()
pub live rpm = @wheel.rpm()

pub fn kick() { @wheel.kick() }
pub fn brake() { @wheel.brake() }

task run_frames {
  run while @rpm > 0

  // Whole milliseconds are taken from each time and not each gap, so that no time is lost.
  var last_frame = (await Window.next_frame()).round()
  loop {
    now = (await Window.next_frame()).round()
    advance((now - last_frame).to_int_clamped(0, longest_step_ms))
    last_frame = now
  }
}

fn advance(ms: StepMs) { @wheel.coast(ms) }
