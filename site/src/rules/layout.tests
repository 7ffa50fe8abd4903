import math { pi }

test "a lot's center is in the middle of its sector, and the yard has the lowest one" {
  lot = each(0..lot_count)
  angle = pi + F64([1, 2, 3, 5, 6, 7][lot]) * pi / 8.0
  expect F64(lot_center(lot).x) == (500.0 * angle.cos()).round()
  expect F64(lot_center(lot).y) == (500.0 * angle.sin()).round()
}

test "the first ring's barn and windmill make it a little heavy on the left" {
  load = Load.of(Layout.numbered(1).lots.weights())
  expect load == Load { mass: 85_000, moment_x: -2_050_000, moment_y: -32_780_000 }
}

test "any number gives a ring with landmarks and a crop, and always the same one" (number: Int) {
  layout = Layout.numbered(number)
  expect layout == Layout.numbered(number)
  expect layout.lots.landmarks.count(landmark => landmark != :meadow) >= 3
  expect layout.fields.plots.any(plot => plot is not none)
}

test "the first hundred rings are all different" {
  expect Set.of(List.filled_by(100, i => Layout.numbered(i + 1))).size == 100
}
