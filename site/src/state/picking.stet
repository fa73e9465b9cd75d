// What the potter has said about the lines: which is picked, and whether to keep that as drawn.
import ./animations

// This is a position among the marks. Until one is chosen, the newest is picked.
pub var chosen: Int? = none

pub var is_offer_declined = false

pub fn choose(at: Int) {
  @chosen = at
  @is_offer_declined = false
  animations.start_spotlight()
}

pub fn decline_offer() { @is_offer_declined = true }

pub fn return_to_newest() {
  @chosen = none
  @is_offer_declined = false
}
