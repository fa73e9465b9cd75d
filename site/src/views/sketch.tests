import test_tabs { BrowserTab, css }
import ../potter { dab, kick_and_swing_daisy, kick_and_zigzag, open_studio, runs }

with test_tabs

const keep_button = ".choices button:first-child"
const even_button = ".choices .primary"

fn sketch_points(tab: BrowserTab, holder: Str) -> List<Text> {
  points = tab.attribute(css("{holder} polyline"), "points") else panic("no sketch")
  points.words().list().map(word => "{word}")
}

fn distance(point: Str) -> F64 {
  [x, y] = point.split(',').list().filter_map(part => part.to_float()) else panic("not a point")
  x.hypot(y)
}

test "the offer's sketches show the open stroke and the closed border" {
  set_time_limit(120s)
  tab = open_studio()
  kick_and_zigzag(tab)
  (drawn, evened) = (sketch_points(tab, keep_button), sketch_points(tab, even_button))
  expect drawn.first() != drawn.last() and evened.first() == evened.last()
  expect runs(drawn.map(point => distance(point) > 83.0)) == 6
  expect runs(evened.map(point => distance(point) > 83.0)) == 10
}

fn reach(tab: BrowserTab, holder: Str) -> F64 {
  var found = 0.0
  for point in sketch_points(tab, holder) { found = max(found, distance(point)) }
  found
}

test "the offer's sketches are enlarged to fill their frames, and the list's isn't" {
  set_time_limit(240s)
  tab = open_studio()
  tab.resize(1366, 800)
  kick_and_swing_daisy(tab)
  for button in [keep_button, even_button] { expect reach(tab, button).is_near(95.0, 0.1) }
  expect reach(tab, "#lines").is_near(38.0, 1.0)
}

test "each sketch shows its line's slip, and where it lies" {
  tab = open_studio()
  for (x, slip) in [(0.4, "Cream"), (-0.8, "Rust")] { dab(tab, slip, x: x) }
  for (row, color, place) in [(1, "#eee3cb", "38,"), (2, "#b56a4c", "-76,")] {
    sketch = css("#lines label:nth-child({row}) polyline")
    expect tab.attribute(sketch, "stroke") == color
    expect (tab.attribute(sketch, "points") else "").starts_with(place)
  }
}
