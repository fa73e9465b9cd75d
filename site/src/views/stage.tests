import test_tabs { wait }
import ../potter {
  cream_round, hold, is_cream, open_studio, pixel, point, put_down_trailer, speed, stop_wheel,
  wheel,
}

with test_tabs

test "holding still over a turning plate makes a ring" {
  tab = open_studio()
  tab.click("Kick")
  hold(tab, 0.5, 0.0, time: 5s)
  expect cream_round(tab, 0.5, 12) == [true; 12]
  expect cream_round(tab, 0.56, 12) == [false; 12]
  expect tab.name_of(wheel()) == "Cobalt plate with 1 freehand line"
}

test "the plate carries slip away counterclockwise, both during a stroke and after it" {
  tab = open_studio()
  tab.click("Kick")
  point(tab, 0.5, 0.0)
  tab.pointer_down()
  wait(1300ms)
  expect is_cream(tab, 0.0, -0.5) and not is_cream(tab, 0.0, 0.5)
  tab.pointer_up()
  stop_wheel(tab)
  expect is_cream(tab, 0.0, -0.5) and not is_cream(tab, 0.0, 0.5)
}

test "a tap on a still plate leaves a dot, which outlasts a change of size" {
  tab = open_studio()
  hold(tab, -0.3, 0.4)
  expect is_cream(tab, -0.3, 0.4) and speed(tab) == "0 rpm"
  tab.resize(1600, 1000)
  wait(100ms)
  expect is_cream(tab, -0.3, 0.4) and not is_cream(tab, 0.3, 0.4)
}

test "the canvas has as many pixels as it takes up, at any size" {
  tab = open_studio()
  for (width, height) in [(1600, 1000), (400, 800)] {
    tab.resize(width, height)
    wait(100ms)
    expect tab.attribute(wheel(), "width") == tab.bounding_box(wheel()).width.to_fixed(0)
  }
}

test "a press on the flywheel is a kick, and leaves no slip" {
  tab = open_studio()
  hold(tab, 0.0, 1.2)
  expect speed(tab) == "15 rpm"
  expect tab.name_of(wheel()) == "Cobalt plate with no decoration"
}

test "a stroke that strays onto the flywheel stays on the rim, and doesn't kick" {
  tab = open_studio()
  point(tab, 0.5, 0.0)
  tab.pointer_down()
  point(tab, 1.2, 0.0)
  tab.pointer_up()
  put_down_trailer(tab)
  expect is_cream(tab, 0.95, 0.0) and not is_cream(tab, 1.03, 0.0)
  expect speed(tab) == "0 rpm"
}

test "a second finger can kick, but can't move or end the first one's stroke" {
  tab = open_studio()
  for i, x in [0.5, -0.8, -1.2] {
    (left, top) = pixel(tab, x, 0.0)
    tab.finger_down(wheel(), left, top, finger: i + 1)
    if i == 0 { continue }
    tab.finger_move(wheel(), left, top + 20.0, finger: i + 1)
    tab.finger_up(finger: i + 1)
  }

  wait(5s)
  tab.cancel_touch()
  expect cream_round(tab, 0.5, 8) == [true; 8]
  expect tab.name_of(wheel()) == "Cobalt plate with 1 freehand line"
}

test "a stroke ends when the tab is left, or the bulb runs out" {
  tab = open_studio()
  tab.set_frame_rate(4)
  point(tab, 0.5, 0.0)
  tab.pointer_down()
  if each(true, false) {
    tab.hide()
    tab.show()
  } else {
    wait(31s)
  }

  expect tab.name_of(wheel()) == "Cobalt plate with 1 freehand line"
  tab.pointer_up()
  expect tab.name_of(wheel()) == "Cobalt plate with 1 freehand line"
}

test "a right click leaves no slip" {
  tab = open_studio()
  tab.right_click(wheel())
  expect tab.name_of(wheel()) == "Cobalt plate with no decoration"
}
