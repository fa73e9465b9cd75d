// Stops a press from doing what the potter didn't mean. There are five guards, and each stops a
// press that the others let through.
//
// 1. `guard`, for the whole page: a click on a control that was disabled or missing when the press
//    began, and the second half of a double press whose first half closed something.
// 2. `is_second_click`, for Sponge: the second half of a double click on a button that stays.
// 3. `pick_key`, for the buttons that work on the pick: a press that's under way as another tab
//    moves the pick, though its button stays enabled.
// 4. `keep_focus`, for Same speed: the move of the focus, which comes before any click.
// 5. The full-window dialog in views/viewer.css: the second half of a double press whose first half
//    opened a fired plate, which would otherwise land beside that and close it.
import browser
import ./saving
import ./studio

// The second half of a double press begins this soon after the first ends, and this near to it.
const double_press_time = 500ms
const mouse_slip_pixels = 8.0
const finger_slip_pixels = 40.0

// `enabled` has the controls that were on the page, and enabled, as it began.
data Press { target: Element, x: F64, y: F64, enabled: List<Element> }

// The presses that are under way and weren't dropped, by pointer.
var held = Map<Int, Press>()

// The last one to end, for as long as it could have a second half.
var last: Press? = none

// A click follows the end of its press, and may only reach one of these controls.
var clickable = List<Element>()

// These listeners hear each event before any handler on the page does.
pub fn guard() {
  document.on_pointerdown(event => begin(event), capture: true)
  document.on_pointerup(event => end(event), capture: true)
  document.on_pointercancel(event => _ = @held.swap_remove(event.pointer_id), capture: true)
  document.on_click(event => click(event), capture: true)
}

fn begin(event: browser.PointerEvent) {
  if follows_closing(event) { return drop(event) }
  target = event.target_element else return
  enabled = document.query_selector_all(":enabled")
  @held[event.pointer_id] = Press { target, x: event.client_x, y: event.client_y, enabled }
}

fn end(event: browser.PointerEvent) {
  @clickable = []
  press = @held.swap_remove(event.pointer_id) else return
  @clickable = copy press.enabled
  remember(press)
}

action remember(press: Press) {
  restart if running

  @last = press
  await sleep(double_press_time)
  @last = none
}

// The browser only asks whether a control is enabled at the end of a press, and gives a tap to
// whatever is under the finger by then.
fn click(event: browser.PointerEvent) {
  control = event.target_element?.closest("button, input") else return
  is_by_key = event.detail == 0
  if not is_by_key and not @clickable.has(control) { drop(event) }
}

// Whether this is the second half of a double press, whose first half was on something that's gone.
fn follows_closing(event: browser.PointerEvent) -> Bool {
  first = @last else return false
  slip = if event.pointer_type == "mouse" { mouse_slip_pixels } else { finger_slip_pixels }
  (event.client_x - first.x).hypot(event.client_y - first.y) <= slip
    and not first.target.check_visibility()
}

fn drop(event: browser.PointerEvent) {
  event.prevent_default()
  event.stop_propagation()
}

// Other buttons count a double click twice. Sponge's second would remove a line that nobody had
// seen picked.
pub fn is_second_click(event: PointerEvent) -> Bool { event.click_count >= 2 }

// Buttons that have this for a key are made afresh when another tab changes the plate. A press that
// began on the old ones then has nothing to land on, and to `guard` they've closed.
pub live pick_key = saving.outside_changes

// A press moves the focus even if its button is disabled, which would end a stroke that Space
// holds. Only Same speed promises to leave a stroke alone.
pub fn keep_focus(event: PointerEvent) {
  if studio.is_trailing { event.prevent_default() }
}
