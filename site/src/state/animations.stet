// The two things that move on the plate by themselves: a line that slides into its border, and the
// spotlight on one that has just been picked.
import ../rules/settling { Settling }

const spotlight_ms = 1_000
const fading_ms = 400

// While the mark at `settling_at` slides into place, this is drawn instead of it.
pub var settling: Settling? = none
pub var settling_at = 0

// How strongly the picked line stands out, from 1 just after it's chosen down to 0.
var spotlight_ms_left = 0
pub live spotlight = min(F64(@spotlight_ms_left) / F64(fading_ms), 1.0)

pub live are_running = @settling is not none or @spotlight_ms_left > 0

pub fn start_settling(at: Int, take sliding: Settling) {
  @settling = sliding
  @settling_at = at
}

pub fn start_spotlight() { @spotlight_ms_left = spotlight_ms }

pub fn advance(ms: Int) {
  @spotlight_ms_left = max(@spotlight_ms_left - ms, 0)
  if edit @settling is some(sliding) { sliding.advance(ms) }
  if @settling is some(sliding) and sliding.is_done() { @settling = none }
}

pub fn stop() {
  @settling = none
  @spotlight_ms_left = 0
}
