import ../rules/wheel { StepMs, longest_step_ms }

// Calls `step` in every frame from now on, with the time since the last one. A hidden tab gets no
// frames, so a long gap counts as a short one.
pub fn on_each_frame(step: fn(StepMs)) {
  // It's each time that's rounded and not each gap, so that the errors don't add up.
  var last_frame = (await Window.next_frame()).round()
  loop {
    now = (await Window.next_frame()).round()
    step((now - last_frame).to_int_clamped(0, longest_step_ms))
    last_frame = now
  }
}
