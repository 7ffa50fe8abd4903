fn weight(mass: Int, x: Int, y: Int) -> Weight { Weight { mass, at: Point { x, y } } }

test "the center of mass is nearer to the heavier weight" {
  weights = [weight(3, 100, 0), weight(1, -100, -40)]
  expect center_of_mass(weights) == Pin { x: 50_000, y: -10_000 }
}

test "a limit on the balance is a circle, and includes its edge" {
  load = Load.of([weight(1, -30, 40)])
  expect load.is_within(50)
  expect not load.is_within(49)
}
