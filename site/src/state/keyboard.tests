import test_tabs { BrowserTab, css, wait }
import ../potter { open_studio, saved_plate, speed, wheel }

with test_tabs

test "a border can be made with the keyboard alone" {
  set_time_limit(120s)
  tab = open_studio()
  tab.set_frame_rate(30)
  tab.press("k")
  tab.focus(wheel())
  tab.key_down("space")
  for swing in 0..12 {
    hold_arrow(tab, if swing % 2 == 0 { "left" } else { "right" }, 300ms)
  }

  // Four waves are timed, from 0.45 s to 2.85 s, which is 0.56 of a turn and so 7.1 waves a turn.
  tab.key_up("space")
  for (key, expected) in [
    ("e", "a border of 7 waves"),
    ("e", "a border of 7 waves"),
    ("ctrl+z", "1 freehand line"),
    ("ctrl+shift+z", "a border of 7 waves"),
  ] {
    tab.press(key)
    expect tab.name_of(wheel()) == "Cobalt plate with {expected}"
  }
}

fn hold_arrow(tab: BrowserTab, arrow: Str, time: Duration) {
  tab.key_down(arrow)
  wait(time)
  tab.key_up(arrow)
}

test "a daisy can be made with the keyboard alone" {
  set_time_limit(120s)
  tab = open_studio()
  tab.focus(wheel())
  hold_arrow(tab, "left", 800ms)
  tab.press("k")
  tab.key_down("space")
  for swing in 0..6 {
    hold_arrow(tab, if swing % 2 == 0 { "left" } else { "right" }, 700ms)
  }

  tab.key_up("space")

  // Five petals are timed, from 0.37 s to 3.83 s, which is 0.79 of a turn and so 6.3 a turn.
  tab.press("e")
  expect tab.name_of(wheel()) == "Cobalt plate with a border of 6 waves"
}

// Leaves a dot on the still plate, and says where, in hundredths of its radius.
fn dot(tab: BrowserTab) -> (Int, Int) {
  tab.press("space")
  marks = saved_plate(tab).marks
  place = marks[marks.size - 1].line.spots()[0].point()
  ((100.0 * place.x).round().to_int_clamped(), (100.0 * place.y).round().to_int_clamped())
}

// The nozzle starts 70 hundredths to the right, and moves by 6 in each 100 ms.
test "a held arrow goes on working after a tap on the other" {
  tab = open_studio()
  tab.focus(wheel())
  tab.key_down("left")
  tab.press("right")
  wait(500ms)
  tab.key_up("left")
  expect dot(tab) == (40, 0)
}

test "of two opposite arrows, the newest that's still held moves the nozzle" {
  set_time_limit(120s)
  (first, second, way) = each(("left", "right", -1), ("right", "left", 1))
  (lifted, kept, kept_way) = each((first, second, -way), (second, first, way))
  tab = open_studio()
  tab.focus(wheel())
  tab.key_down(first)
  tab.key_repeat(first)
  wait(200ms)
  tab.key_down(second)
  wait(100ms)
  tab.key_up(lifted)
  wait(300ms)
  tab.key_up(kept)
  wait(200ms)
  expect dot(tab) == (70 + 6 * way + 18 * kept_way, 0)
}

test "the arrows take the nozzle to every side of the plate, and no farther than its edge" {
  set_time_limit(120s)
  tab = open_studio()
  tab.focus(wheel())
  for (arrow, time, place) in [
    ("up", 500ms, (70, -30)),
    ("left", 2s, (-50, -30)),
    ("down", 1s, (-50, 30)),
    ("right", 1s, (10, 30)),
    ("up", 500ms, (10, 0)),
    ("left", 3s, (-96, 0)),
    ("right", 100ms, (-90, 0)),
  ] {
    hold_arrow(tab, arrow, time)
    expect dot(tab) == place
  }

  // Two arrows at once go slantwise, which rounds the corners of a loop.
  tab.key_down("right")
  hold_arrow(tab, "down", 500ms)
  tab.key_up("right")
  expect dot(tab) == (-60, 30)
}

test "holding K is one kick, and B brakes" {
  tab = open_studio()
  tab.key_down("k")
  tab.key_repeat("k")
  tab.key_up("k")
  expect speed(tab) == "15 rpm"
  tab.press("b")
  expect speed(tab) == "10 rpm"
}

test "moving the focus lets go of the bulb" {
  tab = open_studio()
  tab.focus(wheel())
  tab.key_down("space")
  tab.press("tab")
  expect tab.name_of(wheel()) == "Cobalt plate with 1 freehand line"
}

test "the help lists the shortcuts, which do nothing while it's open" {
  tab = open_studio()
  tab.click("Help")
  expect tab.is_visible("Even the border")
  tab.press("k")
  tab.click("Close")
  expect speed(tab) == "0 rpm"
}

test "the help explains going back to a speed, and S does nothing while it's open" {
  tab = open_studio()
  for key in ["k", "space", "k"] { tab.press_in(wheel(), key) }
  tab.click("Help")
  expect tab.is_visible("Slow to the last stroke's speed")
  expect tab.has_text(css(".help"), "kick past that speed first")
  tab.press("s")
  tab.click("Close")
  expect speed(tab) == "30 rpm"
  tab.press("s")
  expect speed(tab) == "15 rpm"
}
