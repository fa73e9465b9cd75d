fn kicked_and_left(total_ms: Int, step: StepMs) -> Wheel {
  var wheel = Wheel()
  wheel.kick()
  for _ in 0..total_ms / step { wheel.coast(step) }
  wheel
}

test "each kick adds 15 turns a minute, up to 60" {
  var wheel = Wheel()
  for expected in [15, 30, 45, 60, 60] {
    wheel.kick()
    expect wheel.rpm() == expected
  }
}

test "three touches of the brake undo a kick" {
  var wheel = kicked_and_left(0, 10)
  for expected in [10, 5, 0, 0] {
    wheel.brake()
    expect wheel.rpm() == expected
  }
}

test "a wheel can be slowed to just the speed that it once had, but not sped up to it" {
  earlier = kicked_and_left(4_000, 16)
  var wheel = kicked_and_left(9_000, 16)
  slower = copy wheel
  wheel.slow_to(earlier.speed)
  expect wheel == slower

  wheel.kick()
  wheel.slow_to(earlier.speed)
  expect wheel == Wheel { angle: slower.angle, speed: earlier.speed }
}

test "one kick lasts about 49 seconds" {
  expect kicked_and_left(48_000, 16).speed > 0
  expect kicked_and_left(50_000, 16).speed == 0
}

// By calculus, the speed is 310,000 e^(-t/30) - 60,000, and the angle is its integral.
test "the wheel coasts alike at any frame rate" {
  wheel = kicked_and_left(4_000, each(4, 16, 250))
  expect (wheel.speed - 211_304).abs() < 1_000
  expect (wheel.angle - 920_888).abs() < 2_000
}
