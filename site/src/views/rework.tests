import test_tabs { BrowserTab, TestColor, css, wait }
import ../potter {
  color, dab, is_cream, kick_and_swing_daisy, lay_out, line, lines, open_studio, pick, point,
  rework_buttons, saved_plate, speed,
}
import ../rules/plate { Mark }
import ../rules/polar { Spot }

with test_tabs

fn enabled(tab: BrowserTab) -> List<Text> {
  rework_buttons.filter(button => not tab.is_disabled(button))
}

test "Recolor changes the picked line's slip and nozzle, but not its path, place or offer" {
  set_time_limit(120s)
  tab = open_studio()
  lay_out(tab, "wiggle ring")
  before = saved_plate(tab)
  pick(tab, 1)
  expect tab.is_disabled("Recolor")
  for choice in ["Sky slip", "Broad nozzle"] {
    tab.click(choice)
    tab.click("Recolor")
    expect tab.is_disabled("Recolor")
  }

  expect lines(tab) == ["[Sky, freehand]", "Ochre, freehand"] and tab.is_visible("Even to 11")
  expect saved_plate(tab).marks
    == [Mark { ..before.marks[0], slip: :sky, nozzle: :broad }, before.marks[1]]

  tab.click("Keep as drawn")
  for _ in 0..2 { tab.press("ctrl+z") }
  expect saved_plate(tab) == before and lines(tab)[0] == "[Cream, freehand]"
  expect tab.is_visible("Kept as drawn") and speed(tab) == "0 rpm"
}

test "a sponge uncovers what lay under the line, and Undo puts that back in its place" {
  set_time_limit(120s)
  tab = open_studio()
  for (slip, x) in [("Cream", 0.3), ("Rust", 0.3), ("Sage", -0.3)] { dab(tab, slip, x: x) }
  (before, sage) = (saved_plate(tab), color(tab, -0.3, 0.0))
  pick(tab, 2)
  tab.click("Sponge")
  expect lines(tab) == ["Cream, freehand", "[Sage, freehand]"]
  expect is_cream(tab, 0.3, 0.0) and color(tab, -0.3, 0.0) == sage
  tab.click("Undo")
  expect saved_plate(tab) == before and not is_cream(tab, 0.3, 0.0)
  expect lines(tab) == ["Cream, freehand", "Rust, freehand", "[Sage, freehand]"]
}

test "a line that's sponged while it slides into place is gone" {
  tab = open_studio()
  lay_out(tab, "dot wiggle")
  tab.press("e")
  wait(200ms)
  tab.click("Sponge")
  wait(200ms)
  expect lines(tab) == ["[Cream, freehand]"] and is_cream(tab, 0.3, 0.0)
}

test "the list and its buttons are disabled during any stroke" {
  set_time_limit(120s)
  tab = open_studio()
  lay_out(tab, "border")
  tab.click("Sky slip")
  expect enabled(tab) == rework_buttons and not tab.is_disabled(line(1))
  point(tab, 0.3, 0.0)
  tab.pointer_down()
  expect enabled(tab) == [] and tab.is_disabled(line(1))
  tab.pointer_up()

  pick(tab, 1)
  tab.click("Show me")
  wait(2s)
  expect enabled(tab) == [] and tab.is_disabled(line(1))
  wait(3s)
  expect lines(tab) == ["Cream, 11 waves", "Sky, freehand", "[Sky, freehand]"]
  expect tab.is_visible(css(".choices")) and enabled(tab) == ["Sponge"]
}

fn refusal(tab: BrowserTab) -> Text { tab.texts(css("#refusal")).join("") }

// The crest of one of a saved border's waves.
fn crest(tab: BrowserTab, row: Int, wave: Int = 0) -> Spot {
  spots = saved_plate(tab).marks[row - 1].line.spots()[32 * wave..32 * (wave + 1)]
  spots.max_by(spot => spot.radius) else panic("a wave has spots")
}

fn reach(tab: BrowserTab, row: Int) -> Text { crest(tab, row).point().distance().to_fixed(2) }

fn color_on(tab: BrowserTab, spot: Spot) -> TestColor { color(tab, spot.point().x, spot.point().y) }

fn is_sky(found: TestColor) -> Bool { found.b > found.g > found.r > 125 }
fn is_sage(found: TestColor) -> Bool { found.g > max(found.r, found.b) + 8 }
fn is_rust(found: TestColor) -> Bool { found.r > found.g + 30 }

test "a freehand line has no partners, even if it has an offer, and the page says so" {
  tab = open_studio()
  expect enabled(tab) == [] and refusal(tab) == ""
  lay_out(tab, "wiggle")
  expect enabled(tab) == ["Sponge"]
  expect refusal(tab) == "A freehand line has no partners. Only an evened border does."
  tab.press("e")
  expect enabled(tab) == rework_buttons[1..] and refusal(tab) == ""
}

test "a border echoes out on the same spokes until there's no room, and can still echo in" {
  set_time_limit(120s)
  tab = open_studio()
  lay_out(tab, "border")
  tab.click("Sky slip")
  tab.click("Echo out")
  expect lines(tab) == ["Cream, 11 waves", "[Sky, 11 waves]"]
  for wave in 0..11 {
    spoke = crest(tab, 1, wave: wave)
    expect is_sky(color_on(tab, Spot { ..spoke, radius: 8_600 }))
  }

  tab.click("Echo out")
  expect enabled(tab) == ["Sponge", "Echo in", "Braid", "Trace"]
  expect refusal(tab) == "Echo out would run too near the rim."
  pick(tab, 1)
  tab.click("Echo in")
  expect [1, 2, 3, 4].map(row => reach(tab, row)) == ["0.80", "0.86", "0.92", "0.74"]
  expect lines(tab).last() == "[Sky, 11 waves]" and speed(tab) == "0 rpm"
}

test "a braid lies over its source, even once that has been recolored" {
  set_time_limit(120s)
  tab = open_studio()
  lay_out(tab, "border")
  tab.click("Sage slip")
  tab.click("Braid")
  expect lines(tab) == ["Cream, 11 waves", "[Sage, 11 waves]"] and reach(tab, 2) == "0.80"

  // The two cross in the middle of the band, a quarter of a wave from any crest.
  top = crest(tab, 1)
  crossings =
    List.filled_by(22, i => Spot { angle: top.angle + (2 * i + 1) * 1_000_000 / 44, radius: 7_000 })

  expect is_sage(color_on(tab, Spot { ..top, angle: top.angle + 1_000_000 / 22 }))
  expect crossings.all(spot => is_sage(color_on(tab, spot)))
  pick(tab, 1)
  tab.click("Ochre slip")
  tab.click("Recolor")
  expect crossings.all(spot => is_sage(color_on(tab, spot))) and is_rust(color_on(tab, top))
  expect lines(tab) == ["[Ochre, 11 waves]", "Sage, 11 waves"] and tab.is_disabled("Recolor")
  tab.click("Broad nozzle")
  expect not tab.is_disabled("Recolor")
}

test "a fine trace runs down the middle of a broad border, and is saved and fired" {
  set_time_limit(120s)
  tab = open_studio()
  lay_out(tab, "border")
  for button in ["Rust slip", "Broad nozzle", "Recolor", "Cream slip", "Fine nozzle", "Trace"] {
    tab.click(button)
  }

  expect speed(tab) == "0 rpm"
  tab.reload()
  wait(100ms)
  expect lines(tab) == ["Rust, 11 waves", "[Cream, 11 waves]"]
  crests = List.filled_by(11, wave => crest(tab, 1, wave: wave))
  beside = crests.map(spot => Spot { ..spot, radius: spot.radius + 170 })
  expect crests.all(spot => is_cream(tab, spot.point().x, spot.point().y))
  expect beside.all(spot => is_rust(color_on(tab, spot)))

  tab.click("Fire the plate")
  wait(3s)
  half = tab.bounding_box(css("#fired")).width / 2.0
  [middle, edge] = [crests[0], beside[0]].map(spot => {
    tab.color_at(css("#fired"), half + half * spot.point().x, half + half * spot.point().y)
  }) else panic("two places")

  expect middle.g > 190 and is_rust(edge) and edge.g < 150
}

test "a daisy echoes in until it would be too small" {
  set_time_limit(240s)
  tab = open_studio()
  kick_and_swing_daisy(tab)
  tab.click("Even to 12")
  for _ in 0..5 { tab.click("Echo in") }
  expect lines(tab) == List<Text>.filled(5, "Cream, 12 waves") + ["[Cream, 12 waves]"]
  for i, outer in [0.34, 0.28, 0.22, 0.16, 0.10] {
    expect crest(tab, i + 2).point().distance().is_near(outer, 0.01)
  }

  expect enabled(tab) == ["Sponge", "Echo out", "Braid", "Trace"]
  expect refusal(tab) == "Echo in would be too small."
}

test "an echo outlasts its source, and sponging every line leaves nothing to press" {
  set_time_limit(120s)
  tab = open_studio()
  lay_out(tab, "border")
  tab.click("Echo in")
  dab(tab, "Rust")
  before = saved_plate(tab).marks
  pick(tab, 1)
  for (button, marks) in [("Sponge", before[1..]), ("Undo", before[..]), ("Redo", before[1..])] {
    tab.click(button)
    expect saved_plate(tab).marks == marks and lines(tab).last() == "[Rust, freehand]"
  }

  for _ in 0..2 { tab.click("Sponge") }
  expect lines(tab) == [] and enabled(tab) == [] and tab.is_disabled("Fire the plate")
}

test "the help explains picking, and each of the six buttons" {
  tab = open_studio()
  tab.click("Help")
  explained = tab.texts(css("dialog b"))
  expect explained.has("Pick any line") and rework_buttons.all(button => explained.has(button))
  expect tab.bounding_box(css("dialog h2")).y >= 0.0
}
