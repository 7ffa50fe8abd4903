const screen = vec2(1600.0, 1000.0)

test "in a balanced ring, the hub is in the middle and the farmer's floor is below it" {
  camera = Camera.inside(screen, Pin { x: 0, y: 0 }, 1234)
  expect camera.project(vec3(0.0, 0.0, 0.0)) == vec2(800.0, 500.0)
  expect camera.project(vec3(0.0, -radius, 0.0)).map(F64.round) == vec2(800.0, 910.0)
}

test "the hub circles the middle of the screen, as far out as the pin is from the hub" {
  (clock, x, y) = each((0, 800.0, 459.0), (2500, 759.0, 500.0), (5000, 800.0, 541.0))
  camera = Camera.inside(screen, Pin { x: 0, y: -52_000 }, clock)
  expect camera.project(vec3(0.0, 0.0, 0.0)).map(F64.round) == vec2(x, y)
}
