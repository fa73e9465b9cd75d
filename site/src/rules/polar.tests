expect Point { x: 0.0, y: 0.5 }.spot() == Spot { angle: 250_000, radius: 5_000 }
expect Point { x: 3.0, y: 0.0 }.spot() == Spot { angle: 0, radius: 9_600 }
expect unwind(10_000, 2_990_000) == 3_010_000
expect unwind(990_000, 10_000) == -10_000

test "a spot is drawn where it was pointed at" (angle: i32, radius: Radius) {
  found = Spot { angle, radius }.point().spot()
  expect found.radius == radius
  expect radius == 0 or unwind(found.angle, angle) == angle
}
