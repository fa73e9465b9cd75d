import test_tabs { wait }
import ../potter { color, cream_round, hold, is_cream, kick_and_zigzag, open_studio, point, wheel }

with test_tabs

test "each line keeps its slip and nozzle, even when the plate changes color" {
  tab = open_studio()
  tab.click("Fine nozzle")
  hold(tab, -0.2, 0.0)
  tab.click("Broad nozzle")
  hold(tab, 0.0, 0.0)
  tab.click("Rust slip")
  hold(tab, 0.2, 0.0)
  tab.click("Sage plate")

  expect is_cream(tab, 0.0, -0.018) and not is_cream(tab, -0.2, -0.018)
  (dot, ground) = (color(tab, 0.2, 0.0), color(tab, 0.0, 0.3))
  expect dot.r > dot.g + 40
  expect ground.g > ground.r + 15 and ground.g > ground.b + 15
}

test "a stroke and a wipe can each be undone and redone" {
  tab = open_studio()
  expect ["Undo", "Redo", "Wipe"].all(button => tab.is_disabled(button))
  hold(tab, 0.3, 0.0)
  hold(tab, -0.3, 0.0)
  for (button, right, left) in [
    ("Wipe", false, false),
    ("Undo", true, true),
    ("Undo", true, false),
    ("Redo", true, true),
  ] {
    tab.click(button)
    expect cream_round(tab, 0.3, 2) == [right, left]
  }
}

test "undoing a border while it slides into place brings back the stroke and the offer" {
  set_time_limit(120s)
  tab = open_studio()
  kick_and_zigzag(tab)
  tab.click("Even to 10")
  wait(300ms)
  tab.click("Undo")
  wait(2s)
  expect tab.name_of(wheel()) == "Cobalt plate with 1 freehand line"
  expect tab.is_visible("Even to 10")
}

test "Undo takes back a stroke that's still being trailed, and Redo returns it" {
  set_time_limit(120s)
  tab = open_studio()
  hold(tab, 0.3, 0.0)
  if each(true, false) {
    point(tab, -0.3, 0.0)
    tab.pointer_down()
    tab.press("ctrl+z")
    tab.pointer_up()
  } else {
    tab.focus(wheel())
    tab.key_down("space")
    tab.press("ctrl+z")
    tab.key_up("space")
  }

  expect tab.name_of(wheel()) == "Cobalt plate with 1 freehand line" and is_cream(tab, 0.3, 0.0)
  tab.click("Redo")
  expect tab.name_of(wheel()) == "Cobalt plate with 2 freehand lines"
}
