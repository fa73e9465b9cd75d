import test_tabs { TestColor, css, wait }
import ../potter {
  advice, colors_round, cream_round, follow, hold, is_cream, kick_and_follow, kick_and_swing_daisy,
  kick_and_zigzag, open_studio, point, runs, speed, start_zigzag, stop_wheel, wheel, zigzag,
}

with test_tabs

test "a steady wiggle is evened into the nearest whole number of waves, all the way round" {
  set_time_limit(120s)
  tab = open_studio()
  kick_and_zigzag(tab)
  expect advice(tab) == ["Close the border?", "Your hand made 10.4 waves a turn."]
  tab.click("Even to 10")
  expect advice(tab)[0] == "10 waves, and no seam"
  expect tab.name_of(wheel()) == "Cobalt plate with a border of 10 waves"

  // Each wave crosses the middle of the band twice.
  stop_wheel(tab)
  wait(2s)
  expect runs(cream_round(tab, 0.7, 240)) == 20
}

test "a daisy is evened into twelve petals, which meet in the middle" {
  set_time_limit(240s)
  tab = open_studio()
  kick_and_swing_daisy(tab)

  // By calculus that's 12 petals in 1.013 turns, or 11.85 a turn.
  expect advice(tab) == ["Close the border?", "Your hand made 11.8 waves a turn."]
  tab.click("Even to 12")
  stop_wheel(tab)
  wait(2s)

  // Each petal has two sides and one tip.
  expect runs(cream_round(tab, 0.28, 120)) == 24
  expect runs(cream_round(tab, 0.39, 120)) == 12
  expect not cream_round(tab, 0.43, 120).has(true)
  expect is_cream(tab, 0.0, 0.0)
}

test "an offer can be turned down, and the next stroke gets its own" {
  set_time_limit(120s)
  tab = open_studio()
  kick_and_zigzag(tab)
  tab.click("Keep as drawn")
  expect advice(tab)[0] == "Kept as drawn"
  stop_wheel(tab)
  kick_and_zigzag(tab)
  tab.click("Even to 10")
  expect tab.name_of(wheel()) == "Cobalt plate with 1 freehand line and a border of 10 waves"
}

test "an offer that's ignored leaves the stroke as drawn" {
  set_time_limit(120s)
  tab = open_studio()
  kick_and_zigzag(tab)
  hold(tab, 0.3, 0.0, time: 6s)
  expect advice(tab)[0] == "All the way round"
  expect tab.name_of(wheel()) == "Cobalt plate with 2 freehand lines"
}

test "the E key leaves a stroke alone unless its offer is showing" {
  set_time_limit(120s)
  tab = open_studio()
  kick_and_zigzag(tab)
  drawn = tab.stored(:local, "plate")
  if each(true, false) {
    tab.click("Keep as drawn")
  } else {
    point(tab, 0.3, 0.0)
    tab.pointer_down()
  }

  tab.press("e")
  expect drawn is not none and tab.stored(:local, "plate") == drawn
}

test "an offer that nobody answers is never taken" {
  set_time_limit(120s)
  tab = open_studio()
  kick_and_zigzag(tab)
  stop_wheel(tab)
  wait(24h)
  expect tab.name_of(wheel()) == "Cobalt plate with 1 freehand line"
  expect tab.is_visible("Even to 10")
}

test "a wiggle with no steady rhythm gets no offer" {
  set_time_limit(120s)
  tab = open_studio()
  tab.click("Kick")
  zigzag(tab, [100, 100, 100, 100, 500, 450, 100, 150, 600, 100, 100, 300])
  expect advice(tab)[0] == "Left as drawn" and advice(tab)[1].contains("no steady rhythm")
  tab.press("e")
  expect tab.name_of(wheel()) == "Cobalt plate with 1 freehand line"
}

type Misfit = too_short | too_crowded | too_slow

test "a wiggle that's too short, too crowded or too slow for the wheel is told which" {
  set_time_limit(240s)
  misfit = each(Misfit.all)
  (kicks, beat_ms, duration_ms, reason) = match misfit {
    :too_short =>
      (1, 400, 1_200, "For a border, wiggle in and out five times or more while the wheel turns.")
    :too_crowded =>
      (1, 200, 2_000, "Those waves are too crowded for a border. Give the wheel a kick.")
    :too_slow =>
      (4, 3_000, 13_500, "The wheel is too fast for waves that slow. Brake, or wiggle faster.")
  }

  tab = open_studio()
  tab.resize(1366, 800)
  tab.set_frame_rate(4)
  for _ in 0..kicks { tab.click("Kick") }
  if misfit == :too_crowded {
    for _ in 0..2 { tab.click("Brake") }
    wait(15s)
    expect speed(tab) == "2 rpm"
  }

  if misfit != :too_slow { tab.set_frame_rate(20) }
  follow(tab, beat_ms, duration_ms, p => (0.7 + 0.1 * p.sin(), 0.0))
  expect advice(tab) == ["Left as drawn", reason]
}

test "a wiggle on a still wheel is told to kick" {
  set_time_limit(120s)
  tab = open_studio()
  zigzag(tab, [100; 12])
  expect advice(tab)[1] == "Those waves didn't travel round the plate. Give the wheel a kick."
  tab.click("Kick")
  expect advice(tab)[1] == "Those waves didn't travel round the plate. Give the wheel a kick."
}

test "a wiggle from side to side is told so, even once the wheel has stopped" {
  set_time_limit(120s)
  tab = open_studio()
  kick_and_follow(tab, 400, 1_200, p => (0.2 * p.sin(), 0.5))
  expected: List<Text> = [
    "Left as drawn",
    "Those waves didn't travel round the plate. Wiggle toward the rim and back, not from side to side.",
  ]

  expect advice(tab) == expected
  stop_wheel(tab)
  expect advice(tab) == expected
  tab.reload()
  wait(100ms)
  expect advice(tab) == expected
}

test "circles round the center are told to move to one side" {
  set_time_limit(120s)
  tab = open_studio()
  kick_and_follow(tab, 400, 2_000, p => (0.1 + 0.3 * p.cos(), 0.3 * p.sin()))
  expect advice(tab) == [
    "Left as drawn",
    "Those circles went round the center. For a border of loops, circle to one side of it.",
  ]
}

test "a wiggle that overshoots the center is told about its aim, in a card of the usual size" {
  set_time_limit(120s)
  tab = open_studio()
  kick_and_follow(tab, 500, 4_500, p => (0.2 + 0.3 * p.sin(), 0.01))
  expect advice(tab) == [
    "Left as drawn",
    "That was hard to follow near the center. At a steady beat, stay clear of it, or swing equally far past it each way.",
  ]

  for (width, height) in [(320, 568), (1366, 800)] {
    tab.resize(width, height)
    card = tab.bounding_box(css(".coach"))
    tab.press("ctrl+z")
    expect tab.bounding_box(css(".coach")).height == card.height
    tab.press("ctrl+shift+z")
  }
}

test "the advice leads from the kick to a rhythm, which five wiggles are enough for" {
  set_time_limit(120s)
  tab = open_studio()
  expect advice(tab)[0] == "Kick the wheel"
  tab.click("Kick")
  expect advice(tab)[0] == "Now press on the plate"
  start_zigzag(tab, [200; 10])
  expect advice(tab)[0] == "That's a rhythm"
}

test "orange dots show where the border would go, until the slip slides there" {
  set_time_limit(120s)
  tab = open_studio()

  // With fewer frames, the ghost's quick waves would fall short of their crests.
  tab.set_frame_rate(30)
  tab.click("Show me")
  wait(5s)
  expect colors_round(tab, 0.85, 120).any(is_orange)
  tab.press("e")
  wait(400ms)
  expect not colors_round(tab, 0.85, 120).any(is_orange)
  expect runs(cream_round(tab, 0.85, 120)) >= 10
}

fn is_orange(color: TestColor) -> Bool { color.r > color.b + 70 }
