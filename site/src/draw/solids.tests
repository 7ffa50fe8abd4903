test "a thing on the floor has its head toward the hub" (degrees: u16, along: i8) {
  footing = Footing.on_floor(F64(degrees).to_radians(), F64(along), 0.0)
  expect (footing.at(0.0, 120.0, 0.0).length() - 400.0).abs() < 1e-6
}
