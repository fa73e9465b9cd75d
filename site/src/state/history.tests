import test_tabs
import ../potter { fire, hold, lines, open_studio, point, wheel }

with test_tabs

test "Undo goes back a hundred steps" {
  set_time_limit(240s)
  tab = open_studio()
  tab.resize(1366, 800)
  point(tab, 0.3, 0.0)
  for _ in 0..105 {
    tab.pointer_down()
    tab.pointer_up()
  }

  while tab.is_enabled("Undo") { tab.click("Undo") }
  expect lines(tab).size == 5
}

test "a wipe and a firing keep the plate's color and are steps for Undo, and a new step ends Redo" {
  set_time_limit(120s)
  tab = open_studio()
  tab.resize(1366, 800)
  tab.click("Iron plate")
  hold(tab, 0.3, 0.0)
  tab.click("Wipe")
  expect tab.name_of(wheel()) == "Iron plate with no decoration"
  tab.click("Undo")
  expect tab.name_of(wheel()) == "Iron plate with 1 freehand line"
  fire(tab)
  expect tab.name_of(wheel()) == "Iron plate with no decoration"

  for _ in 0..3 { tab.click("Undo") }
  expect tab.name_of(wheel()) == "Cobalt plate with no decoration"
  expect tab.is_disabled("Undo") and tab.is_enabled("Redo")
  hold(tab, 0.3, 0.0)
  expect tab.is_disabled("Redo")
}
