import test_tabs { BrowserTab, css, wait }
import ../potter {
  advice, change_elsewhere, dab, fire, hold, kick_and_wiggle, lay_out, line, lines, open_studio,
  pick, put_down_trailer, saved_plate, speed, stop_wheel, wheel,
}

with test_tabs

type Device = mouse | finger

// A place is in pixels from the top left corner of the window.
data Place { x: F64, y: F64 }

fn middle_of(tab: BrowserTab, target: Str) -> Place {
  box = tab.bounding_box(target)
  Place { x: box.x + box.width / 2.0, y: box.y + box.height / 2.0 }
}

// Presses on whatever is there.
fn press_down(tab: BrowserTab, device: Device, place: Place) {
  front =
    [css("dialog.confirm"), css("dialog")].first_where(it => tab.is_visible(it)) else css("html")
  box = tab.bounding_box(front)
  if device == :finger {
    return tab.finger_down(front, place.x - box.x, place.y - box.y)
  }

  tab.point_at(front, place.x - box.x, place.y - box.y)
  tab.pointer_down()
}

// A step that named the control would wait for it to be enabled.
fn press_disabled(tab: BrowserTab, device: Device, control: Str) {
  expect tab.is_disabled(control)
  press_down(tab, device, middle_of(tab, control))
}

fn let_go(tab: BrowserTab, device: Device) {
  if device == :finger { tab.finger_up() } else { tab.pointer_up() }
}

// The second half lands a little way from the first, as a real hand's does.
fn press_twice(tab: BrowserTab, device: Device, place: Place) {
  slip = if device == :finger { 15.0 } else { 2.0 }
  for half in [place, Place { ..place, y: place.y - slip }] {
    press_down(tab, device, half)
    wait(60ms)
    let_go(tab, device)
    wait(140ms)
  }
}

test "a double click or tap on Remove it leaves the wheel alone, but counts twice on the wheel" {
  set_time_limit(240s)
  ((width, height), device) = (each((1366, 800), (1920, 1000), (1180, 820)), each(Device.all))
  tab = open_studio()
  tab.resize(width, height)
  hold(tab, 0.3, 0.0)
  fire(tab)
  for x in [-0.5, -0.3, -0.1] { hold(tab, x, 0.3) }
  for button in ["Undo", "Plate 1", "Remove"] {
    tab.click(button)
    wait(600ms)
  }

  press_twice(tab, device, middle_of(tab, "Remove it"))
  expect not tab.is_visible("Plate 1") and lines(tab).size == 2 and speed(tab) == "0 rpm"
  tab.click("Redo")
  expect lines(tab).size == 3

  plate = middle_of(tab, wheel())
  press_twice(tab, device, plate)
  expect lines(tab).size == 5
  press_twice(tab, device, Place { ..plate, y: plate.y - 0.46 * tab.bounding_box(wheel()).height })
  expect lines(tab).size == 5 and speed(tab) == "30 rpm"
}

test "a second click after Remove it counts if it's over 8 pixels away or half a second later" {
  set_time_limit(240s)
  (pause, left, dots) = each((100ms, 6.0, 0), (100ms, 12.0, 1), (700ms, 0.0, 1))
  tab = open_studio()
  tab.resize(1366, 800)
  hold(tab, 0.3, 0.0)
  fire(tab)
  for button in ["Plate 1", "Remove"] {
    tab.click(button)
    wait(600ms)
  }

  place = middle_of(tab, "Remove it")
  press_down(tab, :mouse, place)
  let_go(tab, :mouse)
  wait(pause)
  press_down(tab, :mouse, Place { ..place, x: place.x - left })
  let_go(tab, :mouse)
  expect not tab.is_visible("Plate 1") and lines(tab).size == dots
}

test "a double click counts twice on Kick, Echo in, Undo and Redo" {
  set_time_limit(240s)
  tab = open_studio()
  tab.resize(1366, 800)
  tab.double_click("Kick")
  expect speed(tab) == "30 rpm"

  stop_wheel(tab)
  kick_and_wiggle(tab)
  tab.click("Even to 11")
  for (button, count) in [("Echo in", 3), ("Undo", 1), ("Redo", 3)] {
    tab.double_click(button)
    expect lines(tab).size == count
  }
}

test "a double press that closes anything does nothing to the wheel beneath" {
  set_time_limit(240s)
  device = each(Device.all)
  tab = open_studio()

  // In this window the flywheel lies under each of these buttons, this far from the left.
  tab.resize(320, 340)
  tab.set_storage_full(true)
  for (opener, closer, x) in [
    ("Help", "Close", 72.0), ("Lace", "Back to the wheel", 89.0), ("Iron plate", "Dismiss", 245.0),
  ] {
    tab.focus(opener)
    tab.hover(css("h1"))
    tab.press("space")
    tab.focus(closer)
    wait(600ms)
    place = Place { ..middle_of(tab, closer), x }
    press_twice(tab, device, place)
    expect not tab.is_visible(closer) and lines(tab) == [] and speed(tab) == "0 rpm"

    // Once there's been time to see it, a press in the same place counts.
    wait(500ms)
    press_twice(tab, device, place)
    expect speed(tab) == "30 rpm"
    stop_wheel(tab)
  }
}

test "a double press beside Help closes it, and does nothing to any control beneath" {
  set_time_limit(240s)
  device = each(Device.all)
  tab = open_studio()
  tab.resize(1366, 800)
  lay_out(tab, "border wiggle")
  for control in [
    line(1), "Even to 11", "Sponge", "Show me", "Rust slip", "Iron plate", "Wipe", "Fire the plate",
  ] {
    (before, place) = (tab.screen(), middle_of(tab, control))
    tab.press_in("Help", "enter")
    press_twice(tab, device, place)
    put_down_trailer(tab)
    wait(1s)
    expect tab.screen() == before
  }
}

// Holds a press on a disabled control while these keys end Show me's stroke and enable it.
fn expect_no_effect(tab: BrowserTab, device: Device, control: Str, keys: [Str]) {
  tab.click("Show me")
  press_disabled(tab, device, control)
  for key in keys { tab.press(key) }
  expect tab.is_enabled(control)
  before = (tab.screen(), saved_plate(tab))
  let_go(tab, device)
  expect (tab.screen(), saved_plate(tab)) == before
  wait(600ms)
}

test "a press that begins on any disabled control does nothing, though it's enabled by the end" {
  set_time_limit(240s)
  device = each(Device.all)
  tab = open_studio()
  tab.resize(1366, 800)
  for control in ["Wipe", "Fire the plate"] {
    expect_no_effect(tab, device, control, ["ctrl+z", "ctrl+shift+z"])
    tab.click("Undo")
  }

  lay_out(tab, "border border")
  for control in [
    "Redo", line(1), "Recolor", "Sponge", "Echo out", "Echo in", "Braid", "Trace",
    css(".same-speed"),
  ] {
    expect_no_effect(tab, device, control, ["ctrl+z", "k"])
  }
}

test "a press that begins on the disabled Sponge removes no line, though its stroke ends" {
  set_time_limit(120s)
  tab = open_studio()
  tab.resize(1366, 800)
  for slip in ["Cream", "Rust"] { dab(tab, slip) }
  tab.click("Sage slip")
  pick(tab, 1)
  tab.click("Kick")
  tab.focus(wheel())
  tab.key_down("space")
  wait(1s)
  press_disabled(tab, :mouse, "Sponge")
  tab.pointer_up()
  tab.key_up("space")
  expect lines(tab) == ["Cream, freehand", "Rust, freehand", "[Sage, freehand]"]
  before = saved_plate(tab)

  tab.click("Show me")
  wait(1s)
  press_disabled(tab, :mouse, "Sponge")
  wait(4s)
  tab.pointer_up()
  expect lines(tab).size == 4
  tab.click("Sponge")
  expect saved_plate(tab) == before
}

test "a press that begins before a button appears doesn't land on it" {
  set_time_limit(120s)
  device = each(Device.all)
  tab = open_studio()
  lay_out(tab, "wiggle")
  place = middle_of(tab, "Even to 11")
  tab.click("Show me")
  press_down(tab, device, place)
  tab.press("ctrl+z")
  let_go(tab, device)
  expect tab.is_visible("Even to 11") and lines(tab) == ["[Cream, freehand]"]
}

test "a double click on Sponge removes one line" {
  tab = open_studio()
  lay_out(tab, "dot dot dot")
  pick(tab, 1)
  tab.double_click("Sponge")
  expect lines(tab) == ["Ochre, freehand", "[Rust, freehand]"]
}

test "a key that's held on a button while another tab moves the pick does nothing" {
  set_time_limit(120s)
  tab = open_studio()
  for button in ["Sponge", "Even to 11"] {
    lay_out(tab, "wiggle wiggle wiggle")
    pick(tab, 2)
    tab.focus(button)
    tab.key_down("space")
    other = change_elsewhere(tab, it => it.sponge(0))
    tab.key_up("space")
    expect saved_plate(tab) == other
    tab.press_in(button, "space")
    expect saved_plate(tab) != other
  }
}

test "a click on the disabled Same speed doesn't end a stroke that Space is holding" {
  tab = open_studio()
  tab.click("Kick")
  tab.focus(wheel())
  tab.key_down("space")
  press_disabled(tab, :mouse, css(".same-speed"))
  tab.pointer_up()
  expect advice(tab)[0] == "Trailing" and lines(tab) == []
  tab.key_up("space")
  expect lines(tab) == ["[Cream, freehand]"]
}

test "a double press on a plate on the shelf takes it down, and doesn't put it back" {
  set_time_limit(120s)
  tab = open_studio()
  tab.resize(1366, 800)
  press_twice(tab, each(Device.all), middle_of(tab, "Harvest"))
  expect tab.is_visible("Back to the wheel")
}
