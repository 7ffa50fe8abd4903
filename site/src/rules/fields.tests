import math { pi }
import ./balance { Load, gram }

test "a field's center is in the middle of its sector" {
  field = each(0..field_count)
  angle = pi - F64(field) * pi / 8.0
  expect F64(field_center(field).x) == (500.0 * angle.cos()).round()
  expect F64(field_center(field).y) == (500.0 * angle.sin()).round()
}

test "a crop gains weight until it's ripe, and then keeps it" {
  var fields = Fields {}
  fields.plots[0] = Planting { crop: :oats }
  fields.plots[4] = Planting { crop: :barley }
  fields.plots[8] = Planting { crop: :wheat }

  for _ in 0..40 { fields.grow(250) }
  expect fields.weights().map(weight => weight.mass / gram) == [50, 0, 0, 0, 60, 0, 0, 0, 50]

  for _ in 0..400 { fields.grow(250) }
  expect fields.weights().map(weight => weight.mass / gram) == [60, 0, 0, 0, 90, 0, 0, 0, 120]
  expect Load.of(fields.weights())
    == Load { mass: 270_000, moment_x: 30_000_000, moment_y: 45_000_000 }
}
