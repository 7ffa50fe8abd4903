const screen = vec2(1600.0, 1000.0)

test "in a balanced ring, the hub is in the middle and the farmer's floor is below it" {
  camera = Camera.inside(screen, Pin { x: 0, y: 0 }, 1234)
  expect camera.project(vec3(0.0, 0.0, 0.0)) == vec2(800.0, 500.0)
  expect camera.project(vec3(0.0, -radius, 0.0)).map(F64.round) == vec2(800.0, 910.0)
}

test "the hub circles the middle of the screen, as far out as the pin is from the hub" {
  (clock, x, y) = each((0, 800.0, 459.0), (2500, 759.0, 500.0), (5000, 800.0, 541.0))
  camera = Camera.inside(screen, Pin { x: 0, y: -52_000 }, clock)
  expect camera.project(vec3(0.0, 0.0, 0.0)).map(F64.round) == vec2(x, y)
}

// How many millimeters the hub is drawn from the middle of the screen, right and down.
fn hub_offset(pin: Pin, clock: Int) -> Vec2<F64> {
  camera = Camera.inside(screen, pin, clock)
  (camera.project(vec3(0.0, 0.0, 0.0)) - screen / 2.0) / camera.zoom
}

fn swing_at(millimeters: Int) -> F64 {
  hub_offset(Pin { x: 0, y: -millimeters * 1000 }, 0).length()
}

test "the hub swings by the pin's distance up to 60 mm, and goes on widening after that" {
  for distance in [0, 52, 60] { expect (swing_at(distance) - F64(distance)).abs() < 1e-9 }
  expect swing_at(120) >= 70.0
  expect swing_at(161) > swing_at(120)
}

test "a pin that's further out makes a wider lope, but never by more than the pin has moved" (
  one: (i16, i16),
  other: (i16, i16),
  clock: u16,
) {
  pins = [one, other].map(((x, y)) => Pin { x: Int(x) * 16, y: Int(y) * 16 })
  further = wobble.lope(pins[1], 0).length() - wobble.lope(pins[0], 0).length()
  wider = hub_offset(pins[1], clock).length() - hub_offset(pins[0], 0).length()
  expect wider.abs() <= further.abs() + 1e-9
  if further.abs() >= 0.001 { expect wider * further.sign() > 1e-9 }
}

test "the lope widens with every tenth of a millimeter, and has no jump" {
  var before = 0.0
  for tenths in 1..=floor_radius * 10 {
    width = hub_offset(Pin { x: tenths * 100, y: 0 }, 0).length()
    expect 1e-9 < width - before < 0.1 + 1e-9
    before = width
  }
}

test "however far out the pin is, the hub swings the way that a free wheel's would" (
  x: i16,
  y: i16,
  clock: u16,
) {
  pin = Pin { x: Int(x) * 16, y: Int(y) * 16 }
  drawn = hub_offset(pin, clock).times(vec2(1.0, -1.0)).normalize_or_zero()
  expect (drawn - wobble.lope(pin, clock).normalize_or_zero()).length() < 1e-6
}

test "the view starts to draw back from just where it was" {
  pin = Pin { x: 9000, y: -12_000 }
  inside = Camera.inside(screen, pin, 4321)
  expect inside.drawn_back(pin, 0) == inside
}

test "in the end the pin and the stars stand still, and the whole wheel is in view" (
  later: u16,
  degrees: u16,
) {
  pin = Pin { x: 9000, y: -12_000 }
  elapsed = reveal_time + Int(later)
  camera = Camera.inside(screen, pin, 2000 + elapsed).drawn_back(pin, elapsed)
  expect camera.project(vec3(9.0, -12.0, 0.0)).map(F64.round) == vec2(800.0, 500.0)
  expect camera.sky_angle.to_degrees().round() == -180.0
  rim = camera.project(polar(F64(degrees).to_radians(), radius + 22.0, half_width))
  expect 0.0 < rim.y < 1000.0 and 300.0 < rim.x < 1300.0
}

test "the floor stays on the screen, however far out the pin is" (x: i16, y: i16, degrees: u16) {
  camera = Camera.inside(screen, Pin { x: Int(x) * 16, y: Int(y) * 16 }, 0)
  expect 19.0 < camera.project(polar(F64(degrees).to_radians(), radius, 0.0)).y < 981.0
}
