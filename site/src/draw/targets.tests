import ../rules/balance { Pin }
import ../rules/fields { field_center }

test "a field is found where its weight is, however the ring has loped" (x: i8, y: i8, clock: u16) {
  field = each(0..field_count)
  camera = Camera.inside(vec2(1280.0, 800.0), Pin { x: Int(x) * 1000, y: Int(y) * 1000 }, clock)
  center = vec3(F64(field_center(field).x), F64(field_center(field).y), 0.0)
  expect target_at(camera, camera.project(center)) == Target.field(field)
}

test "the tower can be pressed, but not the sky or the farm" {
  camera = Camera.inside(vec2(1280.0, 800.0), Pin { x: 0, y: 0 }, 0)
  expect target_at(camera, vec2(640.0, 700.0)) == Target.tower
  expect target_at(camera, vec2(640.0, 280.0)) is none
  expect target_at(camera, vec2(400.0, 640.0)) is none
}
