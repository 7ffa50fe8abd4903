// What's under the pointer, and where the tags go, when the ring is seen from inside.
import vectors { vec2, vec3 }
import ../rules/fields { Field, field_count }
import ./camera { Camera, Pixel, Place, half_width, polar, radius }
import ./grain { field_angle }
import ./hull { arc, sector_angle }
import ./solids { Footing, rectangle }

pub type Target = field(Field) | tower

pub fn target_at(camera: Camera, at: Pixel) -> Target? {
  hub = Footing { origin: vec3(0.0, 0.0, 0.0) }
  if covers(camera, hub.cutout(rectangle(-110.0, -radius - 60.0, 110.0, 60.0), 0.0), at) {
    return :tower
  }

  for field in 0..field_count {
    (from, to) = (field_angle(field) - sector_angle / 2.0, field_angle(field) + sector_angle / 2.0)

    // The far rows of grain stand up in front of the sky, and count as part of the field.
    sector = arc(from, to, radius, half_width) + arc(to, from, radius - 60.0, -half_width)
    if covers(camera, sector, at) { return :field(field) }
  }

  none
}

// A tag stands halfway along its field. If that's outside a box of size `room` in the middle of the
// screen, it slides away from the eye until it's inside, but never past the field's far end.
pub fn tag_position(camera: Camera, field: Field, room: Pixel) -> Pixel {
  halfway = polar(field_angle(field), 500.0, 0.0)
  far_end = vec3(halfway.x, halfway.y, -half_width)
  middle = camera.size / 2.0
  offset = camera.project(halfway) - middle

  // A thing that recedes heads straight for the middle of the screen.
  fits = min(share_within(offset.x, room.x / 2.0), share_within(offset.y, room.y / 2.0))
  middle + offset * max(fits, camera.scale_at(far_end) / camera.scale_at(halfway))
}

fn share_within(offset: F64, most: F64) -> F64 {
  if offset.abs() > most { most / offset.abs() } else { 1.0 }
}

// A point is in a shape if a line from it to the right crosses an odd number of the shape's edges.
fn covers(camera: Camera, shape: [Place], at: Pixel) -> Bool {
  var is_inside = false
  for i, corner in shape {
    (a, b) = (camera.project(corner), camera.project(shape[(i + 1) % shape.size]))
    if (a.y > at.y) != (b.y > at.y) and at.x < a.mix(b, (at.y - a.y) / (b.y - a.y)).x {
      is_inside = not is_inside
    }
  }

  is_inside
}
