// What the page tests do with their hands and eyes. Places are in plate radii from the center.
import math { tau }
import test_tabs { BrowserTab, TestColor, css, open_tab, wait }

pub fn wheel() -> Text { css("#wheel") }

pub fn open_studio() -> BrowserTab {
  tab = open_tab("/")
  tab.set_frame_rate(10)
  wait(100ms)
  tab
}

// The canvas is 2.6 plate radii across.
pub fn pixel(tab: BrowserTab, x: F64, y: F64) -> (F64, F64) {
  width = tab.bounding_box(wheel()).width
  ((0.5 + x / 2.6) * width, (0.5 + y / 2.6) * width)
}

pub fn point(tab: BrowserTab, x: F64, y: F64) {
  (left, top) = pixel(tab, x, y)
  tab.point_at(wheel(), left, top)
}

pub fn hold(tab: BrowserTab, x: F64, y: F64, time: Duration = 0s) {
  point(tab, x, y)
  tab.pointer_down()
  wait(time)
  tab.pointer_up()
  put_down_trailer(tab)
}

// Zigzags between 0.6 and 0.8 from the center. Each swing takes one of these times.
pub fn start_wiggle(tab: BrowserTab, swings_ms: [Int]) {
  point(tab, 0.6, 0.0)
  tab.pointer_down()
  for i, ms in swings_ms {
    frames = ms / 100
    for frame in 1..=frames {
      gone = 0.2 * F64(frame) / F64(frames)
      point(tab, if i % 2 == 0 { 0.6 + gone } else { 0.8 - gone }, 0.0)
      wait(100ms)
    }
  }
}

pub fn wiggle(tab: BrowserTab, swings_ms: [Int]) {
  start_wiggle(tab, swings_ms)
  tab.pointer_up()
  put_down_trailer(tab)
}

// `hand` gives the nozzle's place at each phase, which grows by 2π with every beat.
pub fn follow(tab: BrowserTab, beat_ms: Int, duration_ms: Int, hand: fn(F64) -> (F64, F64)) {
  for ms in 0..=duration_ms by 50 {
    (x, y) = hand(tau * F64(ms) / F64(beat_ms))
    point(tab, x, y)
    if ms == 0 { tab.pointer_down() } else { wait(50ms) }
  }

  tab.pointer_up()
  put_down_trailer(tab)
}

// Four waves are timed, from 0.3 s to 1.9 s after the kick. By calculus the wheel makes 0.382 of a
// turn in that time, which is 10.47 waves a turn.
pub fn make_petals(tab: BrowserTab) {
  tab.click("Kick")
  wiggle(tab, [200; 12])
}

pub fn fire(tab: BrowserTab) {
  tab.click("Fire the plate")
  wait(1s)
  tab.click("Back to the wheel")
  wait(1s)
}

// The titles that come before the studio's samples.
pub fn shelved(tab: BrowserTab) -> List<Text> {
  titles = tab.texts(css(".shelf button"))
  expect titles[titles.size - 4..] == ["Harvest", "Lace", "Dahlia", "Tide Pool"]
  titles[..titles.size - 4]
}

pub fn advice(tab: BrowserTab) -> List<Text> { tab.texts(css(".coach h2, .coach p")) }

pub fn put_down_trailer(tab: BrowserTab) { tab.hover(css("h1")) }

pub fn speed(tab: BrowserTab) -> Text { tab.texts(css("#speed"))[0] }

pub fn stop_wheel(tab: BrowserTab) {
  while speed(tab) != "0 rpm" { tab.click("Brake") }
}

pub fn color(tab: BrowserTab, x: F64, y: F64) -> TestColor {
  (left, top) = pixel(tab, x, y)
  tab.color_at(wheel(), left, top)
}

pub fn is_cream(tab: BrowserTab, x: F64, y: F64) -> Bool { looks_cream(color(tab, x, y)) }

fn looks_cream(found: TestColor) -> Bool {
  found.r > 170 and found.g > 160 and found.r > found.b > 140
}

// Which of `count` places round a circle have cream slip, clockwise from three o'clock.
pub fn cream_round(tab: BrowserTab, radius: F64, count: Size) -> List<Bool> {
  colors_round(tab, radius, count).map(looks_cream)
}

pub fn colors_round(tab: BrowserTab, radius: F64, count: Size) -> List<TestColor> {
  (middle, _) = pixel(tab, 0.0, 0.0)
  reach = middle * radius / 1.3
  List.filled_by(count, i => {
    angle = tau * F64(i) / F64(count)
    tab.color_at(wheel(), middle + reach * angle.cos(), middle + reach * angle.sin())
  })
}
