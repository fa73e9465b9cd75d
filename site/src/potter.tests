// What the page tests do with their hands and eyes. Places are in plate radii from the center.
import json
import math { tau }
import test_tabs { BrowserTab, TestColor, css, open_tab, wait }
import ./rules/gesture { Gesture, kicked_wheel }
import ./rules/materials { Slip }
import ./rules/plate { Plate }

pub fn wheel() -> Text { css("#wheel") }

pub fn open_studio() -> BrowserTab {
  tab = open_tab("/")
  tab.set_frame_rate(10)
  wait(100ms)
  tab
}

// The canvas is 2.6 plate radii across.
pub fn pixel(tab: BrowserTab, x: F64, y: F64) -> (F64, F64) {
  width = tab.bounding_box(wheel()).width
  ((0.5 + x / 2.6) * width, (0.5 + y / 2.6) * width)
}

pub fn point(tab: BrowserTab, x: F64, y: F64) {
  (left, top) = pixel(tab, x, y)
  tab.point_at(wheel(), left, top)
}

pub fn hold(tab: BrowserTab, x: F64, y: F64, time: Duration = 0s) {
  point(tab, x, y)
  tab.pointer_down()
  wait(time)
  tab.pointer_up()
  put_down_trailer(tab)
}

// Goes straight to and fro between 0.6 and 0.8 from the center, and keeps the button down. Each
// swing takes one of these times.
pub fn start_zigzag(tab: BrowserTab, swings_ms: [Int]) {
  point(tab, 0.6, 0.0)
  tab.pointer_down()
  for i, ms in swings_ms {
    frames = ms / 100
    for frame in 1..=frames {
      gone = 0.2 * F64(frame) / F64(frames)
      point(tab, if i % 2 == 0 { 0.6 + gone } else { 0.8 - gone }, 0.0)
      wait(100ms)
    }
  }
}

pub fn zigzag(tab: BrowserTab, swings_ms: [Int]) {
  start_zigzag(tab, swings_ms)
  tab.pointer_up()
  put_down_trailer(tab)
}

// `hand` gives the nozzle's place at each phase, which grows by 2π with every beat.
pub fn follow(tab: BrowserTab, beat_ms: Int, duration_ms: Int, hand: fn(F64) -> (F64, F64)) {
  for ms in 0..=duration_ms by 50 {
    (x, y) = hand(tau * F64(ms) / F64(beat_ms))
    point(tab, x, y)
    if ms == 0 { tab.pointer_down() } else { wait(50ms) }
  }

  tab.pointer_up()
  put_down_trailer(tab)
}

// The same after one kick, with a frame for each move of the hand.
pub fn kick_and_follow(
  tab: BrowserTab,
  beat_ms: Int,
  duration_ms: Int,
  hand: fn(F64) -> (F64, F64),
) {
  tab.set_frame_rate(20)
  tab.click("Kick")
  follow(tab, beat_ms, duration_ms, hand)
  tab.set_frame_rate(10)
}

// This covers half a turn, and is offered 10 waves. Four are timed, from 0.3 s to 1.9 s after the
// kick. By calculus the wheel makes 0.382 of a turn in that time, which is 10.47 waves a turn.
pub fn kick_and_zigzag(tab: BrowserTab) {
  tab.click("Kick")
  zigzag(tab, [200; 12])
}

// This is a smooth wave from about 0.6 to 0.8, which goes all the way round and is offered 11.
pub fn kick_and_wiggle(tab: BrowserTab) {
  kick_and_follow(tab, 400, 4_400, p => (0.7 + 0.1 * p.sin(), 0.0))
}

// This goes all the way round, and is offered 12 petals that reach 0.4.
pub fn kick_and_swing_daisy(tab: BrowserTab) {
  kick_and_follow(tab, 740, 4_450, p => (0.4 * p.sin(), 0.01 * p.cos()))
}

pub fn dab(tab: BrowserTab, slip: Str, x: F64 = 0.3) {
  tab.click("{slip} slip")
  hold(tab, x, 0.0, time: 1s)
}

// Opens the page on a saved plate, which is quicker than trailing one. It has a line for each word,
// in cream, ochre, rust and so on. A border is the wiggle, evened, and a ring runs through both.
pub fn lay_out(tab: BrowserTab, words: Str) {
  ring = Gesture { duration_ms: 4_450, radius: 0.7 }
  var plate = Plate(:cobalt)
  for word in words.words() {
    at = plate.marks.size
    hand = match word {
      "dot" => Gesture { duration_ms: 16, radius: 0.3 }
      "ring" => ring
      "wiggle" | "border" => Gesture { ..ring, duration_ms: 4_400, depth: 0.1 }
      else => panic("no such line")
    }

    plate.add(hand.trail(kicked_wheel(1)), Slip.all[at % Slip.all.size], :medium)
    if word == "border" { plate.even(at) }
  }

  tab.store(:local, "plate", json.encode(plate))
  tab.reload()
  wait(100ms)
}

pub fn saved_plate(tab: BrowserTab) -> Plate {
  json.decode<Plate>(tab.stored(:local, "plate") else panic("a plate was saved"))
}

// Saves a change to the plate as another tab would, and gives the new plate. A tab that's frozen
// doesn't hear of it.
pub fn change_elsewhere(
  tab: BrowserTab,
  make_change: fn(edit Plate),
  is_heard: Bool = true,
) -> ignorable Plate {
  var other = saved_plate(tab)
  make_change(edit other)
  tab.store(:local, "plate", json.encode(other), is_heard: is_heard)
  other
}

// The list's rows count from 1.
pub fn line(row: Int) -> Text { css("#lines label:nth-child({row}) input") }
pub fn pick(tab: BrowserTab, row: Int) { tab.click(line(row)) }

pub const rework_buttons: List<Text> = [
  "Recolor", "Sponge", "Echo out", "Echo in", "Braid", "Trace",
]

// The names in the list, with brackets round the one that's picked.
pub fn lines(tab: BrowserTab) -> List<Text> {
  var names = tab.texts(css("#lines label"))
  for i in 0..names.size {
    if tab.is_checked(line(i + 1)) { names[i] = "[{names[i]}]" }
  }

  names
}

pub fn fire(tab: BrowserTab) {
  tab.click("Fire the plate")
  wait(1s)
  tab.click("Back to the wheel")
  wait(1s)
}

// The titles that come before the studio's samples.
pub fn shelved(tab: BrowserTab) -> List<Text> {
  titles = tab.texts(css(".shelf button"))
  expect titles[titles.size - 4..] == ["Harvest", "Lace", "Dahlia", "Tide Pool"]
  titles[..titles.size - 4]
}

pub fn advice(tab: BrowserTab) -> List<Text> { tab.texts(css(".coach h2, .coach p")) }

pub fn put_down_trailer(tab: BrowserTab) { tab.hover(css("h1")) }

pub fn speed(tab: BrowserTab) -> Text { tab.texts(css("#speed"))[0] }

pub fn stop_wheel(tab: BrowserTab) {
  while speed(tab) != "0 rpm" { tab.click("Brake") }
}

pub fn color(tab: BrowserTab, x: F64, y: F64) -> TestColor {
  (left, top) = pixel(tab, x, y)
  tab.color_at(wheel(), left, top)
}

pub fn is_cream(tab: BrowserTab, x: F64, y: F64) -> Bool { looks_cream(color(tab, x, y)) }

fn looks_cream(found: TestColor) -> Bool {
  found.r > 170 and found.g > 160 and found.r > found.b > 140
}

// Which of `count` places round a circle have cream slip, clockwise from three o'clock.
pub fn cream_round(tab: BrowserTab, radius: F64, count: Size) -> List<Bool> {
  colors_round(tab, radius, count).map(looks_cream)
}

// How many separate runs of true there are, going round a circle.
pub fn runs(round: [Bool]) -> Int {
  var count = 0
  for i, is_on in round {
    if is_on and not round[(i + 1) % round.size] { count += 1 }
  }

  count
}

pub fn colors_round(tab: BrowserTab, radius: F64, count: Size) -> List<TestColor> {
  (middle, _) = pixel(tab, 0.0, 0.0)
  reach = middle * radius / 1.3
  List.filled_by(count, i => {
    angle = tau * F64(i) / F64(count)
    tab.color_at(wheel(), middle + reach * angle.cos(), middle + reach * angle.sin())
  })
}

// Fills the site's local storage, which holds five million or so characters, but for about `room`.
pub fn leave_room(tab: BrowserTab, room: Int) {
  used = (tab.stored(:local, "plate") else "").size + "platefiller".size
  tab.store(:local, "filler", "x".repeat(5 * 1024 * 1024 - used - room))
}
