import test_tabs { BrowserTab, css, wait }
import ../potter {
  advice, change_elsewhere, dab, fire, follow, hold, kick_and_wiggle, lay_out, line, lines,
  open_studio, pick, point, saved_plate, speed, stop_wheel, wheel,
}
import ../rules/plate { Plate }

with test_tabs

// The button's label, in brackets if it's disabled.
fn button(tab: BrowserTab) -> Text {
  label = tab.texts(css(".same-speed"))[0]
  if tab.is_disabled(label) { "[{label}]" } else { label }
}

fn kick(tab: BrowserTab, times: Int) {
  for _ in 0..times { tab.click("Kick") }
}

test "there's no speed to go back to before the first stroke on a turning wheel" {
  tab = open_studio()
  expect button(tab) == "[Same speed]"
  if each(false, true) { hold(tab, 0.3, 0.0) }
  kick(tab, 2)
  tab.press("s")
  expect speed(tab) == "30 rpm" and button(tab) == "[Same speed]"
}

test "back at its speed, the same wiggle gets the same offer" {
  set_time_limit(240s)
  tab = open_studio()
  kick_and_wiggle(tab)
  expect tab.is_visible("Even to 11")
  (offer, plate) = (advice(tab), saved_plate(tab))
  kick(tab, 1)
  expect speed(tab) == "28 rpm"
  tab.click("Back to 15 rpm")
  expect speed(tab) == "15 rpm" and advice(tab) == offer and saved_plate(tab) == plate

  tab.set_frame_rate(20)
  follow(tab, 400, 4_400, p => (0.7 + 0.1 * p.sin(), 0.0))
  expect lines(tab).size == 2 and tab.is_visible("Even to 11")
}

test "a stroke's speed outlasts Undo, going back leaves Redo, and the wheel coasts on" {
  set_time_limit(120s)
  tab = open_studio()
  kick(tab, 2)
  tab.click("Brake")
  expect speed(tab) == "25 rpm"
  dab(tab, "Cream")
  dabbed = saved_plate(tab)
  tab.click("Undo")
  kick(tab, 1)
  expect speed(tab) == "40 rpm"
  tab.press("s")
  expect speed(tab) == "25 rpm" and lines(tab) == [] and tab.is_disabled("Undo")
  tab.click("Redo")
  expect saved_plate(tab) == dabbed
  tab.set_frame_rate(4)
  wait(10s)
  expect speed(tab) == "17 rpm"
}

test "a stroke on a still wheel leaves the earlier speed" {
  set_time_limit(120s)
  tab = open_studio()
  kick(tab, 1)
  dab(tab, "Cream")
  stop_wheel(tab)
  dab(tab, "Cream")
  kick(tab, 2)
  tab.click("Back to 15 rpm")
  expect speed(tab) == "15 rpm"
}

test "S does nothing during a stroke, whose speed is the one that it began at" {
  set_time_limit(120s)
  tab = open_studio()
  kick(tab, 1)
  dab(tab, "Cream")
  kick(tab, 2)
  expect speed(tab) == "45 rpm"
  point(tab, 0.3, 0.0)
  tab.pointer_down()
  expect button(tab) == "[Back to 45 rpm]"
  wait(500ms)
  tab.press("s")
  wait(500ms)
  tab.pointer_up()
  expect speed(tab) == "43 rpm"
  kick(tab, 1)
  expect speed(tab) == "58 rpm"
  tab.click("Back to 45 rpm")
  expect speed(tab) == "45 rpm"

  // Nor does it take back a kick in the middle of a stroke.
  point(tab, 0.3, 0.0)
  tab.pointer_down()
  for key in ["k", "s"] { tab.press(key) }
  expect speed(tab) == "60 rpm" and button(tab) == "[Back to 45 rpm]"
  tab.pointer_up()
  expect button(tab) == "Back to 45 rpm"
}

test "Show me's speed counts, and outlasts a firing but not a reload" {
  set_time_limit(120s)
  tab = open_studio()
  kick(tab, 4)
  tab.click("Show me")
  expect speed(tab) == "15 rpm"
  wait(4_500ms)
  fire(tab)
  kick(tab, 2)
  tab.click("Back to 15 rpm")
  expect speed(tab) == "15 rpm"
  tab.reload()
  expect speed(tab) == "0 rpm" and button(tab) == "[Same speed]"
}

test "a wheel that's too slow has to be kicked first, however little it's short by" {
  set_time_limit(120s)
  tab = open_studio()
  kick(tab, 2)
  hold(tab, 0.3, 0.0, time: 300ms)
  expect speed(tab) == "30 rpm" and button(tab) == "[Back to 30 rpm]"

  stop_wheel(tab)
  for too_slow in ["0 rpm", "15 rpm"] {
    tab.press("s")
    expect speed(tab) == too_slow and button(tab) == "[Back to 30 rpm]"
    kick(tab, 1)
  }

  expect speed(tab) == "30 rpm" and button(tab) == "Back to 30 rpm"
}

test "the shortcuts still work once the button that has the focus is disabled" {
  tab = open_studio()
  kick(tab, 1)
  hold(tab, 0.3, 0.0)
  kick(tab, 1)
  tab.click("Back to 15 rpm")
  wait(200ms)
  expect button(tab) == "[Back to 15 rpm]"
  tab.press("k")
  expect speed(tab) == "30 rpm"
  tab.press("s")
  expect speed(tab) == "15 rpm"
}

test "going back leaves the pick and its offer, and no change to the plate changes the speed" {
  set_time_limit(120s)
  tab = open_studio()
  lay_out(tab, "wiggle ring")
  kick(tab, 2)
  hold(tab, 0.3, 0.0)
  pick(tab, 1)
  for title in ["Close the border?", "Kept as drawn"] {
    if title == "Kept as drawn" { tab.click("Keep as drawn") }
    kick(tab, 1)
    tab.press_in(line(1), "s")
    expect speed(tab) == "30 rpm" and tab.is_checked(line(1)) and advice(tab)[0] == title
  }

  kick(tab, 1)
  for step in ["Sponge", "Wipe", "Undo", "Redo"] { tab.click(step) }
  change_elsewhere(tab, it => it = Plate(:rust))
  other = open_studio()
  kick(other, 1)
  hold(other, 0.3, 0.0)
  wait(100ms)
  expect tab.name_of(wheel()) == "Rust plate with 1 freehand line"
  expect button(tab) == "Back to 30 rpm" and button(other) == "[Back to 15 rpm]"
}

test "the button is beside Brake, in view and clear of the wheel, on any screen" {
  set_time_limit(120s)
  tab = open_studio()
  kick(tab, 4)
  hold(tab, 0.3, 0.0)
  for (width, height) in [
    (1366, 800), (1100, 620), (390, 800), (320, 640), (844, 390), (640, 360),
  ] {
    tab.resize(width, height)
    [foot, shown, brake, back] =
      tab.bounding_boxes(css(".kick, .speed > *")) else panic("four parts")
    expect foot.x + foot.width <= shown.x and back.y == brake.y
    expect 0.0 < back.x - brake.x - brake.width < 10.0
    expect back.x + back.width <= F64(width) and back.y + back.height <= F64(height)
    expect not tab.overflows_horizontally(css("html, .pedals, .same-speed"))

    // The wheel is the circle that fills its canvas.
    canvas = tab.bounding_box(wheel())
    radius = canvas.width / 2.0
    (x, y) = (canvas.x + radius, canvas.y + radius)
    for box in [shown, brake, back] {
      nearest = (x.clamp(box.x, box.x + box.width), y.clamp(box.y, box.y + box.height))
      expect (nearest.0 - x).hypot(nearest.1 - y) >= radius
    }
  }
}
