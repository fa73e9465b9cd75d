import test_tabs { BrowserTab, css, wait }
import ../potter {
  color, dab, is_cream, lay_out, line, lines, open_studio, pick, point, saved_plate, speed,
}
import ../rules/plate { Mark }

with test_tabs

const buttons: List<Text> = ["Recolor", "Sponge"]

fn enabled(tab: BrowserTab) -> List<Text> { buttons.filter(button => not tab.is_disabled(button)) }

test "Recolor changes the picked line's slip and nozzle, but not its path, place or offer" {
  set_time_limit(120s)
  tab = open_studio()
  lay_out(tab, "wiggle ring")
  before = saved_plate(tab)
  pick(tab, 1)
  expect tab.is_disabled("Recolor")
  for choice in ["Sky slip", "Broad nozzle"] {
    tab.click(choice)
    tab.click("Recolor")
    expect tab.is_disabled("Recolor")
  }

  expect lines(tab) == ["[Sky, freehand]", "Ochre, freehand"] and tab.is_visible("Even to 11")
  expect saved_plate(tab).marks
    == [Mark { ..before.marks[0], slip: :sky, nozzle: :broad }, before.marks[1]]

  tab.click("Keep as drawn")
  for _ in 0..2 { tab.press("ctrl+z") }
  expect saved_plate(tab) == before and lines(tab)[0] == "[Cream, freehand]"
  expect tab.is_visible("Kept as drawn") and speed(tab) == "0 rpm"
}

test "a sponge uncovers what lay under the line, and Undo puts that back in its place" {
  set_time_limit(120s)
  tab = open_studio()
  for (slip, x) in [("Cream", 0.3), ("Rust", 0.3), ("Sage", -0.3)] { dab(tab, slip, x: x) }
  (before, sage) = (saved_plate(tab), color(tab, -0.3, 0.0))
  pick(tab, 2)
  tab.click("Sponge")
  expect lines(tab) == ["Cream, freehand", "[Sage, freehand]"]
  expect is_cream(tab, 0.3, 0.0) and color(tab, -0.3, 0.0) == sage
  tab.click("Undo")
  expect saved_plate(tab) == before and not is_cream(tab, 0.3, 0.0)
  expect lines(tab) == ["Cream, freehand", "Rust, freehand", "[Sage, freehand]"]
}

test "a double click on Sponge removes one line" {
  tab = open_studio()
  lay_out(tab, "dot dot dot")
  pick(tab, 1)
  tab.double_click("Sponge")
  expect lines(tab) == ["Ochre, freehand", "[Rust, freehand]"]
}

test "a line that's sponged while it slides into place is gone" {
  tab = open_studio()
  lay_out(tab, "dot wiggle")
  tab.press("e")
  wait(200ms)
  tab.click("Sponge")
  wait(200ms)
  expect lines(tab) == ["[Cream, freehand]"] and is_cream(tab, 0.3, 0.0)
}

test "the list and its buttons are disabled during any stroke" {
  set_time_limit(120s)
  tab = open_studio()
  lay_out(tab, "border")
  tab.click("Sky slip")
  expect enabled(tab) == buttons and not tab.is_disabled(line(1))
  point(tab, 0.3, 0.0)
  tab.pointer_down()
  expect enabled(tab) == [] and tab.is_disabled(line(1))
  tab.pointer_up()

  pick(tab, 1)
  tab.click("Show me")
  wait(2s)
  expect enabled(tab) == [] and tab.is_disabled(line(1))
  wait(3s)
  expect lines(tab) == ["Cream, 11 waves", "Sky, freehand", "[Sky, freehand]"]
  expect tab.is_visible(css(".choices")) and enabled(tab) == ["Sponge"]
}

test "when a second tab sponges a line, the first tab's pick returns to the newest" {
  set_time_limit(120s)
  first = open_studio()
  for slip in ["Cream", "Rust", "Sage"] { dab(first, slip) }
  pick(first, 2)
  second = open_studio()
  pick(second, 1)
  second.click("Sponge")
  wait(100ms)
  expect lines(first) == ["Rust, freehand", "[Sage, freehand]"]
}
