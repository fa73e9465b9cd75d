import test_tabs { BrowserTab, wait }
import ../potter { dab, leave_room, lines, open_studio, saved_plate, stop_wheel, the_wiggle }
import ../rules/materials { Slip }

with test_tabs

const unsaved = "Your changes couldn't be saved on this device."

const given_up =
  "Another tab changed the plate, so the changes that couldn't be saved here are gone."

fn saved_slips(tab: BrowserTab) -> List<Slip> { saved_plate(tab).marks.map(mark => mark.slip) }

test "a tab that had no room for its wiggle doesn't erase a second tab's dot" {
  set_time_limit(240s)
  first = open_studio()
  first.resize(1366, 800)
  dab(first, "Cream")
  leave_room(first, 2_000)
  the_wiggle(first)
  stop_wheel(first)
  expect first.is_visible(unsaved)

  second = open_studio()
  dab(second, "Rust", x: -0.3)
  wait(2s)
  step = each("Undo", "Iron plate", "dot")
  if step == "dot" { dab(first, "Sage") } else if first.is_enabled(step) { first.click(step) }
  wait(100ms)

  var names: List<Text> = ["Cream, freehand", "[Rust, freehand]"]
  if step == "dot" {
    names = ["Cream, freehand", "Rust, freehand", "[Sage, freehand]"]
  }

  expect lines(second) == names
  second.reload()
  wait(100ms)
  expect lines(second) == names
  expect lines(first) == names and first.is_visible(given_up) and not first.is_visible(unsaved)
}
