import json
import test_tabs { BrowserTab, TestColor, becomes_true, css, wait }
import ../potter { fire, hold, lay_out, open_studio, saved_plate, shelved, wheel }
import ../rules/piece { Piece }

with test_tabs

// The color of the plate at this place on the shelf, `x` radii to the right of its center.
fn color_on_shelf(tab: BrowserTab, place: Int, x: F64) -> TestColor {
  target = css(".shelf li:nth-child({place}) canvas")
  half = tab.bounding_box(target).width / 2.0
  tab.color_at(target, half + x * half, half)
}

test "firing moves the plate to the shelf, where it stays" {
  set_time_limit(120s)
  tab = open_studio()
  expect tab.is_disabled("Fire the plate")
  tab.click("Broad nozzle")
  hold(tab, 0.3, 0.0)
  fire(tab)
  expect tab.name_of(wheel()) == "Cobalt plate with no decoration"
  expect tab.is_disabled("Fire the plate")

  tab.reload()
  wait(1s)
  expect shelved(tab) == ["Plate 1"]
  (dot, ground) = (color_on_shelf(tab, 1, 0.3), color_on_shelf(tab, 1, -0.3))
  expect dot.r > 200 and ground.b > ground.r + 60
}

test "Undo brings a fired design back to try in another glaze, and the newest comes first" {
  set_time_limit(120s)
  tab = open_studio()
  tab.click("Cream plate")
  hold(tab, 0.3, 0.0)
  fire(tab)
  tab.click("Undo")
  tab.click("Honey glaze")
  fire(tab)
  expect shelved(tab) == ["Plate 2", "Plate 1"]
  expect color_on_shelf(tab, 1, 0.0).b < 130 and color_on_shelf(tab, 2, 0.0).b > 190
}

test "a design stays on the wheel if the shelf has no room to save it" {
  set_time_limit(120s)
  tab = open_studio()
  hold(tab, 0.3, 0.0)
  tab.set_storage_full(true)
  tab.click("Fire the plate")
  wait(1s)
  tab.press("escape")

  // A browser with no room for the shelf may still save the plate that's on the wheel.
  tab.set_storage_full(false)
  tab.click("Iron plate")
  tab.reload()
  wait(1s)
  expect shelved(tab) == [] and tab.name_of(wheel()) == "Iron plate with 1 freehand line"
}

test "removing a plate that the shelf had no room for leaves its design on the wheel" {
  set_time_limit(120s)
  tab = open_studio()
  hold(tab, 0.3, 0.0)
  tab.set_storage_full(true)
  tab.click("Fire the plate")
  wait(1s)

  // The wheel's plate is kept apart from the shelf, and a removal takes no room.
  tab.set_storage_full(false)
  remove_plate(tab)
  expect shelved(tab) == [] and tab.name_of(wheel()) == "Cobalt plate with 1 freehand line"
  tab.reload()
  wait(1s)
  expect shelved(tab) == [] and tab.name_of(wheel()) == "Cobalt plate with 1 freehand line"
}

// Removes the plate that's been taken down.
fn remove_plate(tab: BrowserTab) {
  for button in ["Remove", "Remove it"] {
    tab.click(button)
    wait(1s)
  }
}

type Removal = unsaved_plate | older_plate | in_other_tab

test "no removal changes the wheel after a failed firing, and a firing with room still clears it" {
  set_time_limit(240s)
  (removal, frees_room) = (each(Removal.all), each(true, false))
  tab = open_studio()
  hold(tab, 0.3, 0.0)
  fire(tab)
  hold(tab, -0.3, 0.0)
  design = saved_plate(tab)
  tab.set_storage_full(true)
  fire(tab)
  tab.set_storage_full(not frees_room)

  remover = if removal == :in_other_tab { open_studio() } else { tab }
  remover.click(if removal == :unsaved_plate { "Plate 2" } else { "Plate 1" })
  remove_plate(remover)
  expect saved_plate(tab) == design and tab.name_of(wheel()) == design.describe()

  tab.set_storage_full(false)
  fire(tab)
  expect tab.name_of(wheel()) == "Cobalt plate with no decoration"
}

fn open_long_shelf(plates: Int) -> BrowserTab {
  tab = open_studio()
  tab.resize(1366, 800)
  lay_out(tab, "border")
  plate = saved_plate(tab)
  for number in 1..=plates {
    tab.store_file("shelf/{number}", json.encode(Piece { number, glaze: :clear, plate }).bytes)
  }

  tab.reload()
  expect becomes_true(5s, () => tab.count(css(".shelf li")) == plates + 4)
  tab
}

// A canvas is given its size when it's painted. The samples are left out, since they're in view
// until the shelf has loaded.
fn pictures(tab: BrowserTab) -> Int { tab.count(css(".shelf li:nth-last-child(n+5) [width]")) }

// Each picture holds up the wheel for a frame or more, which a page test can't time but can count.
test "however long the shelf, it paints only what's in view, and nothing during a stroke" {
  set_time_limit(240s)
  plates = each(30, 200)
  tab = open_long_shelf(plates)
  wait(20s)
  expect pictures(tab) == 10

  tab.click("Show me")
  tab.scroll_by(css(".shelf"), 100_000.0, 0.0)
  wait(4s)
  expect pictures(tab) == 10 and tab.is_disabled("Sponge")

  // The wheel needn't stop first.
  wait(2s)
  expect pictures(tab) == 16 and color_on_shelf(tab, plates, 0.0).b > 100

  // Plates that come into view together take turns, so the wheel has frames between them.
  tab.scroll_by(css(".shelf"), -1_400.0, 0.0)
  expect becomes_true(2s, () => pictures(tab) > 16)
  expect pictures(tab) <= 19
}

test "every plate on a long shelf shows its picture when it's scrolled to" {
  set_time_limit(240s)
  tab = open_long_shelf(30)
  for place in 1..=34 {
    tab.focus(css(".shelf li:nth-child({place}) button"))
    expect becomes_true(2s, () => color_on_shelf(tab, place, 0.0).a == 255)
  }
}
