// What the page tests do with their hands and eyes. Places are in plate radii from the center.
import math { tau }
import test_tabs { BrowserTab, TestColor, css, open_tab, wait }

pub fn wheel() -> Text { css("#wheel") }

pub fn open_studio() -> BrowserTab {
  tab = open_tab("/")
  tab.set_frame_rate(20)
  wait(100ms)
  tab
}

// The canvas is 2.6 plate radii across.
pub fn pixel(tab: BrowserTab, x: F64, y: F64) -> (F64, F64) {
  width = tab.bounding_box(wheel()).width
  ((0.5 + x / 2.6) * width, (0.5 + y / 2.6) * width)
}

pub fn point(tab: BrowserTab, x: F64, y: F64) {
  (left, top) = pixel(tab, x, y)
  tab.point_at(wheel(), left, top)
}

pub fn hold(tab: BrowserTab, x: F64, y: F64, time: Duration = 0s) {
  point(tab, x, y)
  tab.pointer_down()
  wait(time)
  tab.pointer_up()
  put_down_trailer(tab)
}

pub fn put_down_trailer(tab: BrowserTab) { tab.hover(css("h1")) }

pub fn speed(tab: BrowserTab) -> Text { tab.texts(css("#speed"))[0] }

pub fn stop_wheel(tab: BrowserTab) {
  while speed(tab) != "0 rpm" { tab.click("Brake") }
}

pub fn color(tab: BrowserTab, x: F64, y: F64) -> TestColor {
  (left, top) = pixel(tab, x, y)
  tab.color_at(wheel(), left, top)
}

pub fn is_cream(tab: BrowserTab, x: F64, y: F64) -> Bool {
  found = color(tab, x, y)
  found.r > 170 and found.g > 160 and found.r > found.b > 140
}

// Which of `count` places round a circle have cream slip, clockwise from three o'clock.
pub fn cream_round(tab: BrowserTab, radius: F64, count: Size) -> List<Bool> {
  List.filled_by(count, i => {
    angle = tau * F64(i) / F64(count)
    is_cream(tab, radius * angle.cos(), radius * angle.sin())
  })
}
