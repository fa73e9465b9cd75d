import test_tabs { BrowserTab, css, open_tab, wait }
import ./potter {
  advice, fire, hold, lines, open_studio, pick, shelved, speed, stop_wheel, wheel, zigzag,
}

with test_tabs

test "README.md's first plate comes out as it says" {
  set_time_limit(120s)
  tab = open_studio()
  tab.click("Show me")
  wait(4_500ms)
  expect advice(tab)[0] == "Close the border?"
  count = if tab.is_visible("Even to 15") { 15 } else { 14 }
  for button in ["Even to {count}", "Rust slip", "Braid"] { tab.click(button) }
  expect lines(tab) == ["Cream, {count} waves", "[Rust, {count} waves]"]

  for button in ["Honey glaze", "Fire the plate"] { tab.click(button) }
  wait(3s)
  expect tab.texts(css(".piece h2, .piece p"))
    == ["Plate 1", "Cobalt plate with 2 borders of {count} waves, under honey glaze."]
  tab.click("Back to the wheel")
  expect shelved(tab) == ["Plate 1"]
}

test "the wheel waits for a kick, and then coasts to a stop" {
  set_time_limit(120s)
  tab = open_tab("/")
  tab.set_frame_rate(5)
  wait(2s)
  expect tab.texts(css("#speed")) == ["0 rpm"]
  tab.click("Kick")
  expect tab.texts(css("#speed")) == ["15 rpm"]
  wait(10s)
  expect tab.texts(css("#speed")) == ["10 rpm"]
  tab.click("Brake")
  expect tab.texts(css("#speed")) == ["5 rpm"]
  wait(30s)
  expect tab.texts(css("#speed")) == ["0 rpm"]
}

test "a wheel that's left alone all day never starts" {
  tab = open_studio()
  always(() => speed(tab) == "0 rpm", () => wait(24h))
}

type Kick = button | key | flywheel | show_me

test "after any kind of kick, a wheel that has stopped stays still all day" {
  set_time_limit(120s)
  tab = open_studio()
  for kick in Kick.all {
    match kick {
      :button => tab.click("Kick")
      :key => tab.press("k")
      :flywheel => hold(tab, 0.0, 1.2)
      :show_me => tab.click("Show me")
    }

    expect speed(tab) == "15 rpm"
    stop_wheel(tab)
    always(() => speed(tab) == "0 rpm", () => wait(24h))
  }
}

fn rpm(tab: BrowserTab) -> Int { speed(tab).cut(' ').0.to_int() else panic("not a speed") }

test "nothing else that the potter does speeds up the wheel, whether it's turning or still" {
  set_time_limit(240s)
  tab = open_studio()
  tab.click("Kick")
  zigzag(tab, [100; 12])
  if each(true, false) { stop_wheel(tab) }

  var slowest = rpm(tab)
  for chore in Chore.all {
    do_chore(tab, chore)
    wait(300ms)
    expect rpm(tab) <= slowest
    slowest = rpm(tab)
  }
}

type Chore =
  | same_speed
  | even
  | step_back
  | dip
  | rework
  | trail
  | use_keys
  | read_help
  | look_away
  | resize
  | fire_plate

fn do_chore(tab: BrowserTab, chore: Chore) {
  match chore {
    :same_speed => tab.press("s")
    :even => tab.click(css(".choices .primary"))
    :step_back => for button in ["Undo", "Redo", "Wipe"] { tab.click(button) }
    :dip => for choice in ["Iron plate", "Rust slip", "Broad nozzle"] { tab.click(choice) }
    :rework => {
      for _ in 0..2 { tab.click("Undo") }
      pick(tab, 1)
      for button in ["Recolor", "Trace", "Braid", "Echo in", "Echo out", "Sponge"] {
        tab.click(button)
      }
    }
    :trail => hold(tab, 0.0, 1.05, time: 300ms)
    :use_keys => for key in ["space", "left", "right", "e", "enter"] { tab.press_in(wheel(), key) }
    :read_help => for button in ["Help", "Close"] { tab.click(button) }
    :look_away => {
      tab.hide()
      wait(1s)
      tab.show()
    }
    :resize => tab.resize(900, 700)
    :fire_plate => fire(tab)
  }
}

test "the wheel and the offer are in view together on a small screen" {
  set_time_limit(120s)
  tab = open_studio()
  tab.click("Show me")
  wait(5s)
  for (width, height) in [(360, 700), (844, 390), (1024, 700), (1100, 620)] {
    tab.resize(width, height)
    expect not tab.overflows_horizontally(css("html, .coach"))
    for box in tab.bounding_boxes(css("#wheel, .kick, .choices")) {
      expect box.y >= 0.0 and box.y + box.height <= F64(height)
    }
  }
}

test "random use breaks nothing" {
  set_time_limit(180s)
  tab = open_studio()
  tab.click("Show me")
  tab.run_random_steps(40)
}
