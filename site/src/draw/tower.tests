test "the top bale is drawn as far over as the rules say, and lower ones less" {
  top = swung(Bale { crop: :wheat, base: 12, slip: -5 }, 16, 40.0)
  middle = swung(Bale { crop: :wheat, base: 4, slip: 0 }, 16, 40.0)
  expect top.origin == vec3(35.0, -324.0, 0.0)
  expect middle.origin == vec3(10.0, -436.0, 0.0)
}

test "the note beside a bale gives its distance from the axis, as a share of the floor's" {
  expect pressure_share(Bale { crop: :oats, base: 0, slip: 0 }) == "97%"
  expect pressure_share(Bale { crop: :wheat, base: 28, slip: 9 }) == "19%"
}
