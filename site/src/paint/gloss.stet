// Lights a glazed plate pixel by pixel, so that reflections bend over each ridge of slip.
import ./clay { lip_start, wall_end, wall_start }

// How high a relief value of 255 stands, and how far melted glaze smooths it, in plate radii.
const full_height = 0.022
const melt = 0.005

// How far apart the lines of sight to the plate's center and to its edge are, as a slope.
const perspective = 0.18

// How far the window is from straight overhead, and how wide each pane is, as slopes.
const window_tilt = 0.47
const pane_width = 0.115

// `colors` has red, green, blue and alpha for each pixel of a square, and the others one number.
pub type Surface {
  pub readonly size: Int,
  colors: List<u8>,
  slopes_x: List<F64>,
  slopes_y: List<F64>,
}

// `relief` is laid out like `colors`, and its red says how thickly the slip lies.
pub fn Surface.new(size: Int, take colors: List<u8>, relief: [u8]) -> Surface {
  var heights = List.filled_by(size * size, i => F64(relief[4 * i]) / 255.0 * full_height)
  reach = (melt * F64(size) / 2.0).round().to_int_clamped(1, size)
  for stride in [1, size, 1, size] { heights = blurred(heights, stride, reach) }

  var slopes_x = List.filled(size * size, 0.0), slopes_y = List.filled(size * size, 0.0)
  for i in size..size * (size - 1) {
    (x, y) = (position(i % size, size), position(i / size, size))
    distance = max((x * x + y * y).sqrt(), 0.001)
    dish = (dish_slope(distance) + ripple(x, y, distance)) / distance
    slopes_x[i] = dish * x + (heights[i + 1] - heights[i - 1]) * F64(size) / 4.0
    slopes_y[i] = dish * y + (heights[i + size] - heights[i - size]) * F64(size) / 4.0
  }

  Surface { size, colors, slopes_x, slopes_y }
}

// The pixels, with the window `light` radians clockwise from three o'clock.
pub fn Surface.lit(self, light: F64) -> List<u8> {
  var pixels = @colors
  for row in 1..@size { @light_row(edit pixels, row, light.cos(), light.sin()) }
  pixels
}

fn Surface.light_row(self, edit pixels: [u8], row: Int, cos: F64, sin: F64) {
  y = position(row, @size)
  for column in 0..@size {
    i = row * @size + column
    if pixels[4 * i + 3] == 0 { continue }
    (slope_x, slope_y) = (@slopes_x[i], @slopes_y[i])
    facing = -(slope_x * cos + slope_y * sin)
    shade = 0.5 + 0.48 * (1.0 + 0.7 * facing) / (1.0 + slope_x * slope_x + slope_y * slope_y).sqrt()

    // This is where the line of sight goes after it bounces off the glaze. Where the glaze bends
    // sharply, one pixel reflects a wider part of the room.
    bounce_x = perspective * position(column, @size) - 2.0 * slope_x
    bounce_y = perspective * y - 2.0 * slope_y
    bend = (slope_x - @slopes_x[i - 1]).abs() + (slope_y - @slopes_y[i - @size]).abs()
    (along, across) = (bounce_x * cos + bounce_y * sin, bounce_y * cos - bounce_x * sin)
    shine = room(along, across, 0.01 + 1.5 * bend)
    for at in 4 * i..4 * i + 3 {
      body = F64(pixels[at]) * shade
      pixels[at] = u8((body + (255.0 - body) * shine).to_int_clamped(0, 255))
    }
  }
}

// How bright the room is within `spread` of one direction, from 0 to 1. It has a window of four
// panes with a glow around it, and a dim lamp on the other side.
fn room(along: F64, across: F64, spread: F64) -> F64 {
  (off, lamp) = (along - window_tilt, along + 0.7)
  glow = 0.3 / (1.0 + 9.0 * off * off + 28.0 * across * across)
    + 0.16 / (1.0 + 30.0 * lamp * lamp + 20.0 * across * across)
  if max(off.abs(), across.abs()) > pane_width + spread { return glow }
  glow + 0.65 * glass(off, spread) * glass(across, spread)
}

// The share of a stretch that's inside the window's frame, and not behind its middle bar.
fn glass(middle: F64, spread: F64) -> F64 {
  (overlap(middle, spread, pane_width) - overlap(middle, spread, 0.007)) / (2.0 * spread)
}

fn overlap(middle: F64, spread: F64, limit: F64) -> F64 {
  max(min(middle + spread, limit) - max(middle - spread, -limit), 0.0)
}

// How steeply the bare plate rises at this distance from its center.
fn dish_slope(distance: F64) -> F64 {
  0.5 * ramp(distance, wall_start, wall_end - 0.03)
    - 0.32 * ramp(distance, wall_end - 0.03, wall_end + 0.01)
    + 0.24 * ramp(distance, wall_end, lip_start)
    - 1.9 * ramp(distance, lip_start, 1.0)
}

fn ramp(value: F64, from: F64, to: F64) -> F64 { ((value - from) / (to - from)).clamp(0.0, 1.0) }

// A thrown plate has finger marks, and its glaze is never quite flat.
fn ripple(x: F64, y: F64, distance: F64) -> F64 {
  0.005 * (distance * 110.0).sin() + 0.006 * (23.0 * x + 2.0 * (17.0 * y).sin()).sin()
}

// The middle of a pixel, from -1 to 1.
fn position(pixel: Int, size: Int) -> F64 { F64(2 * pixel + 1) / F64(size) - 1.0 }

// Averages each value with `reach` neighbors on either side, which lie `stride` apart. A row's end
// runs into the next row, but no slip is that near the edge.
fn blurred(values: [F64], stride: Int, reach: Int) -> List<F64> {
  var smooth = List.filled(values.size, 0.0)
  for i in reach * stride..values.size - reach * stride {
    var total = 0.0
    for step in -reach..=reach { total += values[i + step * stride] }
    smooth[i] = total / F64(2 * reach + 1)
  }

  smooth
}
