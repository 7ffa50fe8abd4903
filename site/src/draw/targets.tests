import ../rules/balance { Pin }
import ../rules/fields { field_center }

test "a field is found where its weight is, however the ring has loped" (x: i8, y: i8, clock: u16) {
  field = each(0..field_count)
  camera = Camera.inside(vec2(1280.0, 800.0), Pin { x: Int(x) * 1000, y: Int(y) * 1000 }, clock)
  center = vec3(F64(field_center(field).x), F64(field_center(field).y), 0.0)
  expect target_at(camera, camera.project(center)) == Target.field(field)
}

test "the tower can be pressed, but not the sky or the farm" {
  camera = Camera.inside(vec2(1280.0, 800.0), Pin { x: 0, y: 0 }, 0)
  expect target_at(camera, vec2(640.0, 700.0)) == Target.tower
  expect target_at(camera, vec2(640.0, 280.0)) is none
  expect target_at(camera, vec2(400.0, 640.0)) is none
}

// The pin can be over 700 mm out, which is further than any game can take it.
fn loping(size: Pixel, x: i16, y: i16) -> Camera {
  Camera.inside(size, Pin { x: Int(x) * 16, y: Int(y) * 16 }, 0)
}

test "a tag stands on its own field, however little room it has" (
  x: i16,
  y: i16,
  width: u8,
  height: u8,
) {
  camera = loping(vec2(540.0, 360.0), x, y)
  room = vec2(F64(width), F64(height)) * 2.0
  for field in 0..field_count {
    expect target_at(camera, tag_position(camera, field, room)) == Target.field(field)
  }
}

// The style sheet relies on this share.
test "the tags can keep within 33.4% of the stage's shorter side from its middle" (x: i16, y: i16) {
  camera = loping(vec2(1500.0, 1000.0), x, y)
  for field in 0..field_count {
    offset = tag_position(camera, field, vec2(668.0, 668.0)) - vec2(750.0, 500.0)
    expect max(offset.x.abs(), offset.y.abs()) < 334.001
  }
}

test "a tag that has room stands at its field's weight" (x: i16, y: i16) {
  camera = loping(vec2(1280.0, 800.0), x, y)
  for field in 0..field_count {
    center = vec3(F64(field_center(field).x), F64(field_center(field).y), 0.0)
    expect (tag_position(camera, field, camera.size) - camera.project(center)).length() < 0.5
  }
}
