fn load(x: Int, y: Int) -> Load {
  Load { mass: 1, moment_x: x * gram_meter, moment_y: y * gram_meter }
}

test "a balanced ring neither lopes nor sways" (clock: u32, courses: u8) {
  expect lope(Pin { x: 0, y: 0 }, clock).length() == 0.0
  expect sway(load(0, 0), courses, clock).abs() == 0.0
}

test "the center of mass is the point that stays still" (x: i16, y: i16, clock: u32) {
  (cos, sin) = (spin(clock).cos(), spin(clock).sin())
  from_hub = vec2(F64(x) * cos - F64(y) * sin, F64(x) * sin + F64(y) * cos) / 1000.0
  expect (lope(Pin { x, y }, clock) + from_hub).length() < 1e-9
}

test "a stack sways as far as the ring is out of balance, in whatever direction" (x: i8, y: i8) {
  (courses, share) = each((0, 0.0), (8, 0.25), (16, 0.5), (30, 0.5))
  swings = List.filled_by(250, i => sway(load(x, y), courses, i * 10))
  widest = swings.max() else panic("there are 250")
  expect (widest - F64(x).hypot(F64(y)) * share).abs() < 0.01
}

test "where the weight is sets when the stack swings" {
  expect sway(load(80, 0), 16, 0).round() == 40.0
  expect sway(load(-80, 0), 16, 0).round() == -40.0
  expect sway(load(0, -80), 16, 0).round() == 0.0
  expect sway(load(0, -80), 16, 625).round() == 40.0
}
