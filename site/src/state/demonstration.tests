import test_tabs { BrowserTab, css, wait }
import ../potter { advice, hold, open_studio, saved_plate, speed, stop_wheel, wheel }

with test_tabs

test "each demonstration ends with an offer, whatever the wheel was doing" {
  set_time_limit(120s)
  tab = open_studio()
  for kicks in [0, 0, 4, 0] {
    for _ in 0..kicks { tab.click("Kick") }
    tab.click("Show me")
    wait(5s)
    expect advice(tab)[0] == "Close the border?"
  }
}

test "Show me trails petals by the rim, loops halfway out and petals by the center, by turns" {
  set_time_limit(240s)
  tab = open_studio()
  tab.resize(1366, 800)
  tab.set_frame_rate(20)
  for i, (radius, has_loops, fewest, most) in [
    (0.8, false, 14, 15), (0.5, true, 11, 12), (0.2, false, 8, 8), (0.8, false, 14, 15),
  ] {
    tab.click("Show me")
    wait(4_500ms)
    stop_wheel(tab)
    line = saved_plate(tab).marks[i].line
    offer = line.offer() else panic("the ghost keeps a beat")
    expect fewest <= offer.border.waves <= most
    expect tab.texts(css(".choices .primary")) == ["Even to {offer.border.waves}"]

    spots = line.spots()
    expect (F64(spots.sum(spot => spot.radius) / spots.size) / 10_000.0).is_near(radius, 0.05)
    expect (spots != spots.sorted_by(spot => spot.angle)) == has_loops
  }
}

test "a press on the plate doesn't spoil a demonstration" {
  tab = open_studio()
  tab.click("Show me")
  expect speed(tab) == "15 rpm"
  wait(1s)
  hold(tab, -0.2, 0.0, time: 1s)
  tab.click("Show me")
  wait(3s)
  expect tab.name_of(wheel()) == "Cobalt plate with 1 freehand line"
  expect advice(tab)[0] == "Close the border?"
}

test "Undo in the middle of a demonstration takes that back, and not the potter's own line" {
  set_time_limit(120s)
  tab = open_studio()
  hold(tab, 0.3, 0.0)
  own = tab.stored(:local, "plate")

  // After a reload, there's nothing else to undo.
  if each(false, true) { tab.reload() }
  tab.click("Show me")
  wait(1s)
  tab.click("Undo")
  wait(4s)
  expect own is not none and tab.stored(:local, "plate") == own
}

fn shows_trailer(tab: BrowserTab) -> Bool { tab.attribute(wheel(), "class") == "aiming" }

type Ending = looked_away | undone | finished | fired

test "the ghost's trailer goes, however a demonstration ends" {
  set_time_limit(120s)
  tab = open_studio()
  for ending in Ending.all {
    tab.click("Show me")
    expect shows_trailer(tab)
    match ending {
      :looked_away => {
        tab.hide()
        tab.show()
      }
      :undone => tab.click("Undo")
      :finished => wait(5s)
      :fired => tab.click("Fire the plate")
    }

    expect not shows_trailer(tab)
  }
}
