test "the top bale is drawn as far over as the rules say, and lower ones less" {
  top = swung(Bale { crop: :wheat, base: 12, slip: -5 }, 16, 40.0)
  middle = swung(Bale { crop: :wheat, base: 4, slip: 0 }, 16, 40.0)
  expect top.origin == vec3(35.0, -324.0, 0.0)
  expect middle.origin == vec3(10.0, -436.0, 0.0)
}
