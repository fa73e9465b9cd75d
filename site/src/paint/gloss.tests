import math { pi }

const side = 100

// The red of a pixel on the middle row of a gray plate, which may have a ridge down its middle.
fn brightness(column: Int, light: F64, has_ridge: Bool = false) -> u8 {
  var relief = List.filled(4 * side * side, u8(0))
  for i in 0..side * side {
    if has_ridge and 47 <= i % side < 53 { relief[4 * i] = 255 }
  }

  Surface(side, List.filled(4 * side * side, u8(100)), relief).lit(light)[4 * (54 * side + column)]
}

test "the flat well keeps its color" { expect 95 <= brightness(50, each(0.0, 2.0)) <= 120 }

test "the window shows in the part of the rim that faces it" {
  expect brightness(8, 0.0) > 200 and brightness(91, 0.0) < 120
  expect brightness(91, pi) > 200 and brightness(8, pi) < 120
}

test "a ridge is bright toward the window, and dark away from it" {
  expect brightness(53, 0.0, has_ridge: true) > brightness(53, 0.0) + 10
  expect brightness(45, 0.0, has_ridge: true) < brightness(45, 0.0) - 5
}
