import test_tabs { BrowserTab, css, open_tab, wait }
import ./potter {
  advice, change_elsewhere, fire, hold, is_cream, open_studio, pick, shelved, speed, stop_wheel,
  wheel, zigzag,
}
import ./rules/gesture { Gesture, kicked_wheel }

with test_tabs

test "the wheel waits for a kick, and then coasts to a stop" {
  set_time_limit(120s)
  tab = open_tab("/")
  tab.set_frame_rate(5)
  wait(2s)
  expect tab.texts(css("#speed")) == ["0 rpm"]
  tab.click("Kick")
  expect tab.texts(css("#speed")) == ["15 rpm"]
  wait(10s)
  expect tab.texts(css("#speed")) == ["10 rpm"]
  tab.click("Brake")
  expect tab.texts(css("#speed")) == ["5 rpm"]
  wait(30s)
  expect tab.texts(css("#speed")) == ["0 rpm"]
}

test "a wheel that's left alone all day never starts" {
  tab = open_studio()
  always(() => speed(tab) == "0 rpm", () => wait(24h))
}

type Kick = button | key | flywheel | show_me

test "after any kind of kick, a wheel that has stopped stays still all day" {
  set_time_limit(120s)
  tab = open_studio()
  for kick in Kick.all {
    match kick {
      :button => tab.click("Kick")
      :key => tab.press("k")
      :flywheel => hold(tab, 0.0, 1.2)
      :show_me => tab.click("Show me")
    }

    expect speed(tab) == "15 rpm"
    stop_wheel(tab)
    always(() => speed(tab) == "0 rpm", () => wait(24h))
  }
}

fn rpm(tab: BrowserTab) -> Int { speed(tab).cut(' ').0.to_int() else panic("not a speed") }

test "nothing else that the potter does speeds up the wheel, whether it's turning or still" {
  set_time_limit(240s)
  tab = open_studio()
  tab.click("Kick")
  zigzag(tab, [100; 12])
  if each(true, false) { stop_wheel(tab) }

  var slowest = rpm(tab)
  for chore in Chore.all {
    do_chore(tab, chore)
    wait(300ms)
    expect rpm(tab) <= slowest
    slowest = rpm(tab)
  }
}

type Chore =
  | same_speed
  | even
  | step_back
  | dip
  | rework
  | trail
  | use_keys
  | read_help
  | look_away
  | resize
  | fire_plate

fn do_chore(tab: BrowserTab, chore: Chore) {
  match chore {
    :same_speed => tab.press("s")
    :even => tab.click(css(".choices .primary"))
    :step_back => for button in ["Undo", "Redo", "Wipe"] { tab.click(button) }
    :dip => for choice in ["Iron plate", "Rust slip", "Broad nozzle"] { tab.click(choice) }
    :rework => {
      for _ in 0..2 { tab.click("Undo") }
      pick(tab, 1)
      for button in ["Recolor", "Trace", "Braid", "Echo in", "Echo out", "Sponge"] {
        tab.click(button)
      }
    }
    :trail => hold(tab, 0.0, 1.05, time: 300ms)
    :use_keys => for key in ["space", "left", "right", "e", "enter"] { tab.press_in(wheel(), key) }
    :read_help => for button in ["Help", "Close"] { tab.click(button) }
    :look_away => {
      tab.hide()
      wait(1s)
      tab.show()
    }
    :resize => tab.resize(900, 700)
    :fire_plate => fire(tab)
  }
}

test "an unfinished plate is still on the wheel after a reload" {
  tab = open_studio()
  tab.click("Iron plate")
  hold(tab, 0.3, 0.2)
  tab.reload()
  wait(100ms)
  expect tab.name_of(wheel()) == "Iron plate with 1 freehand line"
  expect tab.is_checked("Iron plate") and is_cream(tab, 0.3, 0.2)
}

test "two tabs add to the same plate, and neither can undo the other's work" {
  first = open_studio()
  hold(first, 0.3, 0.0)
  second = open_studio()
  hold(second, -0.3, 0.0)
  wait(100ms)
  expect first.name_of(wheel()) == "Cobalt plate with 2 freehand lines"
  expect first.is_disabled("Undo")
}

test "a line that another tab has replaced is painted afresh" {
  tab = open_studio()
  hold(tab, 0.3, 0.0)
  ring = Gesture { duration_ms: 5_000, radius: 0.7 }.trail(kicked_wheel(1))
  change_elsewhere(tab, it => {
    it.sponge(0)
    it.add(ring, :cream, :broad)
  })

  expect is_cream(tab, 0.7, 0.0) and not is_cream(tab, 0.3, 0.0)
}

fn add_wiggle(edit plate: Plate) {
  petals = Gesture { duration_ms: 3_000, radius: 0.4, depth: 0.1 }
  plate.add(petals.trail(kicked_wheel(1)), :cream, :broad)
}

test "a tab that slept through another's line doesn't erase it" {
  tab = open_studio()
  hold(tab, 0.3, 0.0)
  change_elsewhere(tab, add_wiggle, is_heard: false)
  hold(tab, -0.3, 0.0)
  expect tab.name_of(wheel()) == "Cobalt plate with 3 freehand lines"
}

test "no step that's taken on an old plate undoes or evens what another tab has added" {
  set_time_limit(240s)
  tab = open_studio()
  tab.click("Kick")
  zigzag(tab, [100; 12])
  tab.click("Sage plate")
  tab.click("Undo")
  change_elsewhere(tab, add_wiggle, is_heard: false)
  (step, ground) = each(
    (css(".choices .primary"), "Cobalt"),
    ("Undo", "Cobalt"),
    ("Redo", "Cobalt"),
    ("Iron plate", "Iron"),
  )

  tab.click(step)
  expect tab.name_of(wheel()) == "{ground} plate with 2 freehand lines"
}

test "a wipe or a firing of an old plate can be undone, with what another tab has added" {
  set_time_limit(120s)
  tab = open_studio()
  hold(tab, 0.3, 0.0)
  change_elsewhere(tab, add_wiggle, is_heard: false)
  if each(true, false) { tab.click("Wipe") } else { fire(tab) }
  tab.click("Undo")
  expect tab.name_of(wheel()) == "Cobalt plate with 2 freehand lines"
}

test "a plate that another tab has cleared isn't fired bare" {
  tab = open_studio()
  hold(tab, 0.3, 0.0)
  change_elsewhere(tab, it => it = Plate(:cobalt), is_heard: false)
  tab.click("Fire the plate")
  expect shelved(tab) == [] and tab.is_disabled("Fire the plate")
}

type Arrival = other_tab | unheard_tab | own_hand | undo | redo

test "turning down one offer doesn't turn down the next stroke's, however that arrives" {
  set_time_limit(240s)
  tab = open_studio()
  hold(tab, 0.3, 0.0)
  change_elsewhere(tab, add_wiggle)
  for arrival in Arrival.all {
    tab.click("Keep as drawn")
    match arrival {
      :other_tab => change_elsewhere(tab, add_wiggle)
      :unheard_tab => {
        change_elsewhere(tab, add_wiggle, is_heard: false)
        tab.click("Iron plate")
      }
      :own_hand => {
        tab.click("Kick")
        zigzag(tab, [100; 12])
      }
      :undo => tab.click("Undo")
      :redo => tab.click("Redo")
    }

    expect advice(tab)[0] == "Close the border?"
    wait(1s)
  }
}

test "slip still goes on when the browser has no room to save it" {
  tab = open_studio()
  tab.set_storage_full(true)
  hold(tab, 0.3, 0.0)
  hold(tab, -0.3, 0.0)
  expect tab.name_of(wheel()) == "Cobalt plate with 2 freehand lines"
}

test "lines that couldn't be saved aren't swapped for the last plate that was" {
  tab = open_studio()
  hold(tab, 0.0, 0.3)
  tab.set_storage_full(true)
  for x in [0.3, -0.3, 0.5] { hold(tab, x, 0.0) }
  tab.click("Undo")
  expect tab.name_of(wheel()) == "Cobalt plate with 3 freehand lines"
}

test "the wheel and the offer are in view together on a small screen" {
  set_time_limit(120s)
  tab = open_studio()
  tab.click("Show me")
  wait(5s)
  for (width, height) in [(360, 700), (844, 390), (1024, 700), (1100, 620)] {
    tab.resize(width, height)
    expect not tab.overflows_horizontally(css("html, .coach"))
    for box in tab.bounding_boxes(css("#wheel, .kick, .choices")) {
      expect box.y >= 0.0 and box.y + box.height <= F64(height)
    }
  }
}

test "random use breaks nothing" {
  set_time_limit(180s)
  tab = open_studio()
  tab.click("Show me")
  tab.run_random_steps(40)
}
