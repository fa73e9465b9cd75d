import test_tabs { BrowserTab, css, wait }
import ../potter {
  change_elsewhere, dab, hold, kick_and_wiggle, lay_out, leave_room, lines, open_studio, pick,
  saved_plate, stop_wheel,
}
import ../rules/gesture { Gesture, kicked_wheel }
import ../rules/materials { Slip }
import ../rules/plate { Plate }

with test_tabs

const unsaved = "Your changes couldn't be saved on this device."

const given_up =
  "Another tab changed the plate, so the changes that couldn't be saved here are gone."

fn saved_slips(tab: BrowserTab) -> List<Slip> { saved_plate(tab).marks.map(mark => mark.slip) }

test "a tab that had no room for its wiggle doesn't erase a second tab's dot" {
  set_time_limit(240s)
  first = open_studio()
  first.resize(1366, 800)
  dab(first, "Cream")
  leave_room(first, 2_000)
  kick_and_wiggle(first)
  stop_wheel(first)
  expect first.is_visible(unsaved)

  second = open_studio()
  dab(second, "Rust", x: -0.3)
  wait(2s)
  step = each("Undo", "Iron plate", "dot")
  if step == "dot" { dab(first, "Sage") } else if first.is_enabled(step) { first.click(step) }
  wait(100ms)

  var names: List<Text> = ["Cream, freehand", "[Rust, freehand]"]
  if step == "dot" {
    names = ["Cream, freehand", "Rust, freehand", "[Sage, freehand]"]
  }

  expect lines(second) == names
  second.reload()
  wait(100ms)
  expect lines(second) == names
  expect lines(first) == names and first.is_visible(given_up) and not first.is_visible(unsaved)
}

// Every way to change the plate.
type Step = trail | undo | redo | dip | even | recolor | sponge | partner | wipe | fire

fn take_step(tab: BrowserTab, step: Step) {
  match step {
    :trail => hold(tab, -0.3, 0.0)
    :undo => tab.press("ctrl+z")
    :redo => tab.press("ctrl+shift+z")
    :dip => tab.click("Iron plate")
    :even => tab.press("e")
    :recolor => tab.click("Recolor")
    :sponge => tab.click("Sponge")
    :partner => tab.click("Trace")
    :wipe => tab.click("Wipe")
    :fire => tab.click("Fire the plate")
  }

  wait(600ms)
  if tab.is_visible("Back to the wheel") { tab.press("escape") }
}

// The tab has a border, a wiggle and an unsaved sky dot, and is ready for this step.
fn run_short(tab: BrowserTab, step: Step) {
  lay_out(tab, "border wiggle")
  tab.set_storage_full(true)
  tab.click("Sky slip")
  for _ in 0..3 { hold(tab, 0.5, 0.0) }
  for _ in 0..2 { tab.press("ctrl+z") }
  tab.set_storage_full(false)
  pick(tab, if step == :partner { 1 } else { 2 })
  expect tab.is_visible(unsaved) and saved_slips(tab) == [:cream, :ochre] and lines(tab).size == 3
}

fn add_dot(edit plate: Plate, slip: Slip) {
  plate.add(Gesture { duration_ms: 16, radius: 0.3 }.trail(kicked_wheel(1)), slip, :fine)
}

test "after a failed save, no step erases a saved line that the tab hasn't shown" {
  set_time_limit(240s)
  tab = open_studio()
  for step in Step.all {
    run_short(tab, step)
    other = change_elsewhere(tab, it => add_dot(edit it, :rust), is_heard: false)
    take_step(tab, step)
    expect saved_plate(tab).marks.starts_with(other.marks)

    // The tab now shows what's saved, says what it lost, and can save again.
    expect lines(tab).size == saved_slips(tab).size and tab.is_visible(given_up)
    dab(tab, "Sage")
    expect saved_slips(tab).last() == :sage and saved_plate(tab).marks.starts_with(other.marks)
  }
}

test "a tab gives up its unsaved lines for another's save, says so once, and then follows it" {
  set_time_limit(120s)
  tab = open_studio()
  run_short(tab, :undo)
  tab.set_storage_full(each(false, true))
  change_elsewhere(tab, it => add_dot(edit it, :rust))
  expect lines(tab) == ["Cream, 11 waves", "Ochre, freehand", "[Rust, freehand]"]
  expect tab.is_disabled("Undo") and tab.is_disabled("Redo")

  // Nobody may be looking at this tab for a long while.
  wait(1h)
  other = change_elsewhere(tab, it => add_dot(edit it, :sage))
  expect lines(tab).last() == "[Sage, freehand]" and saved_plate(tab) == other
  expect tab.count(css(".toast"), showing: given_up) == 1
}

test "a tab keeps its unsaved lines while no other tab saves a plate, and saves them when it can" {
  set_time_limit(120s)
  tab = open_studio()
  run_short(tab, :dip)
  tab.store(:local, each("plate", "plates"), none)
  second = open_studio()
  take_step(tab, :dip)
  expect saved_slips(tab) == [:cream, :ochre, :sky] and lines(second).size == 3
  expect not tab.is_visible(given_up) and not tab.is_visible(unsaved)
}
