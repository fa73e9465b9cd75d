// The decorated face of a raw plate. Gleams have to stay toward the window as it turns, and it
// would be too slow to paint every mark in every frame. So it's painted once for each quarter
// turn, and a frame blends the nearest two.
import math { tau }
import ../rules/materials { Slip }
import ../rules/plate { Mark }
import ../rules/polar { radians, turn }
import ../rules/wheel { Wheel }
import ./clay
import ./sheet { Sheet }
import ./trail { paint_trail, path_along, window_angle }

const views = 4

// `ground` and `marks` are what the sheets show so far.
pub type Face { sheets: List<Sheet>, ground: Slip? = none, marks: List<Mark> = [] }

pub fn Face.new(pixels: Int) -> Face {
  Face { sheets: List.filled_by(views, _ => Sheet(pixels, 1.0)) }
}

// Paints just the new marks, unless something under them has changed. With no ground, the face is
// clear between its marks.
pub fn Face.update(edit self, ground: Slip?, marks: [Mark]) {
  if @ground != ground or marks.size < @marks.size or marks[..@marks.size] != @marks {
    @start_over(ground)
  }

  for mark in marks[@marks.size..] { @add(mark) }
}

fn Face.start_over(edit self, ground: Slip?) {
  @ground = ground
  @marks = []
  for sheet in @sheets {
    sheet.clear()
    if ground is some(slip) { clay.paint_ground(sheet.pen, slip.raw) }
  }
}

fn Face.add(edit self, mark: Mark) {
  @marks.push(mark)
  path = path_along(mark.line.spots())
  for i, sheet in @sheets {
    light = window_angle + tau * F64(i) / F64(views)
    paint_trail(sheet.pen, path, mark.slip, mark.nozzle, light: light)
  }
}

pub fn Face.stamp_on(self, screen: Sheet, wheel: Wheel) {
  passed = wheel.angle * views / turn
  blend = F64(wheel.angle * views % turn) / F64(turn)
  rotation = -radians(wheel.angle)
  screen.stamp(@sheets[passed], rotation: rotation)
  screen.stamp(@sheets[(passed + 1) % views], rotation: rotation, opacity: blend)
}
