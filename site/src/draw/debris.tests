import ../rules/balance { Point }

test "a bale falls from where it was, never through the floor, and out of the ring" (
  seed: u16,
  age: u16,
) {
  bale = Weight { mass: 60_000, at: Point { x: 10, y: each(-506, -300, -60) } }
  expect flight(bale, 0, seed).origin == place_of(bale)
  expect flight(bale, age, seed).origin.xy().length() < radius
  expect flight(bale, lifetime, seed).origin.z < -half_width
}
