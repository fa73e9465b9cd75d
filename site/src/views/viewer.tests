import test_tabs { BrowserTab, css, wait }
import ../potter {
  fire, hold, kick_and_swing_daisy, lay_out, open_studio, pick, shelved, stop_wheel,
}

with test_tabs

fn caption(tab: BrowserTab) -> List<Text> { tab.texts(css(".piece h2, .piece p")) }

test "a double click fires one plate, which comes out of the kiln within three seconds" {
  tab = open_studio()
  hold(tab, 0.3, 0.0)
  tab.click("Celadon glaze")
  tab.double_click("Fire the plate")
  expect caption(tab)[0] == "In the kiln…"
  wait(3s)
  expect caption(tab) == ["Plate 1", "Cobalt plate with 1 freehand line, under celadon glaze."]
  tab.press("escape")
  expect shelved(tab) == ["Plate 1"]
}

// Fires the plate, and brings its design back to the wheel.
fn fired_caption(tab: BrowserTab) -> Text {
  tab.click("Fire the plate")
  wait(1s)
  description = caption(tab)[1]
  tab.click("Back to the wheel")
  wait(1s)
  tab.click("Undo")
  description
}

test "a fired plate's caption numbers its borders only if a count repeats" {
  set_time_limit(240s)
  tab = open_studio()
  lay_out(tab, "border")
  tab.click("Braid")
  expect fired_caption(tab) == "Cobalt plate with 2 borders of 11 waves, under clear glaze."

  kick_and_swing_daisy(tab)
  tab.set_frame_rate(4)
  tab.click("Even to 12")
  stop_wheel(tab)
  expect fired_caption(tab) == "Cobalt plate with 3 borders of 11 and 12 waves, under clear glaze."

  pick(tab, 2)
  tab.click("Sponge")
  expect fired_caption(tab) == "Cobalt plate with borders of 11 and 12 waves, under clear glaze."
}

test "a reload in the middle of a firing doesn't lose the plate" {
  tab = open_studio()
  hold(tab, 0.3, 0.0)
  tab.click("Fire the plate")
  wait(500ms)
  tab.reload()
  wait(500ms)
  expect shelved(tab) == ["Plate 1"]
}

test "the glaze's reflection follows the pointer" {
  tab = open_studio()
  hold(tab, 0.0, 0.0)
  tab.click("Fire the plate")
  wait(3s)
  plate = css("#fired")
  width = tab.bounding_box(plate).width
  for (near, far) in [(0.09, 0.91), (0.91, 0.09)] {
    tab.point_at(plate, near * width, 0.5 * width)
    expect tab.color_at(plate, near * width, 0.54 * width).r > 150
    expect tab.color_at(plate, far * width, 0.54 * width).r < 80
  }
}

// It starts at the bottom right, and each press moves it by a sixteenth of a turn.
test "the arrow keys carry the reflection round the plate, either way" {
  set_time_limit(120s)
  tab = open_studio()
  hold(tab, 0.0, 0.0)
  tab.press_in("Fire the plate", "enter")
  wait(3s)
  plate = css("#fired")
  width = tab.bounding_box(plate).width
  for (arrow, presses, near, far) in [("right", 6, 0.09, 0.91), ("left", 8, 0.91, 0.09)] {
    for _ in 0..presses { tab.press(arrow) }
    expect tab.color_at(plate, near * width, 0.54 * width).r > 150
    expect tab.color_at(plate, far * width, 0.54 * width).r < 80
  }
}

test "a plate is removed only after a yes" {
  set_time_limit(120s)
  tab = open_studio()
  for _ in 0..2 {
    hold(tab, 0.3, 0.0)
    fire(tab)
  }

  tab.click("Plate 1")
  tab.click("Remove")
  tab.click("Keep it")
  expect caption(tab)[0] == "Plate 1"
  tab.click("Remove")
  tab.click("Remove it")
  hold(tab, 0.3, 0.0)
  fire(tab)
  expect shelved(tab) == ["Plate 3", "Plate 2"]
}

test "each sample's caption says what's on it" {
  set_time_limit(120s)
  tab = open_studio()
  tab.resize(1366, 800)
  for (name, description) in [
    (
      "Harvest",
      "Iron plate with 3 freehand lines and 3 borders of 18 and 8 waves, under honey glaze.",
    ),
    (
      "Lace",
      "Cobalt plate with 3 freehand lines and borders of 17, 26 and 8 waves, under clear glaze.",
    ),
    ("Dahlia", "Cream plate with 2 freehand lines and 2 borders of 15 waves, under clear glaze."),
    (
      "Tide Pool",
      "Sage plate with 1 freehand line and 2 borders of 12 waves, under celadon glaze.",
    ),
  ] {
    tab.click(name)
    expect caption(tab) == [name, description]
    tab.click("Back to the wheel")
  }
}

test "a sample can be saved as a picture, but not removed" {
  tab = open_studio()
  tab.click("Lace")
  expect not tab.is_visible("Remove")
  tab.click("Save a picture")
  wait(1s)
  [picture] = tab.downloads() else panic("there should be one download")
  expect picture.name == "Lace.png" and picture.body[1..].starts_with("PNG")
  expect picture.body.size > 100_000
}
