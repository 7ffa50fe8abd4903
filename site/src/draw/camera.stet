// Where things on the ring land on the screen. A place on the ring has the rules' x and y, and a z
// that runs along the axis toward the eye.
import vectors { Vec2, Vec3, vec2, vec3 }
import ../rules/balance { Pin, floor_radius }
import ../rules/wobble { heading }

pub type Place = Vec3<F64>
pub type Pixel = Vec2<F64>

pub const radius = F64(floor_radius)
pub const half_width = 170.0

// The eye is just outside the ring's open side, so the fields wrap round the whole view.
const inside_distance = 430.0

// The floor's radius on the screen, as a share of the screen's shorter side.
const inside_share = 0.41

// Beyond `true_lope` millimeters the eye partly follows the hub, so that no field lopes off the
// screen. The swing goes on widening toward `widest_lope`, and never gets there.
const true_lope = 60.0
const widest_lope = 90.0

// At the end, the view takes this many milliseconds to draw back.
const reveal_time = 6000

// By then the finished wheel has been seen to make one whole turn.
pub const upright_again = reveal_time / 2 + wobble.turn_time

pub data Camera {
  size: Pixel,
  // The pixels to a millimeter, halfway across the ring, where the tower stands.
  zoom: F64,
  distance: F64,
  // Where the hub has loped to.
  shift: Vec2<F64>,
  // How far the stars have wheeled.
  sky_angle: F64,
  // How far the view has drawn back, from 0 to 1.
  revealed: F64 = 0.0,
  // The cosine and sine of the ring's turn about its axis, and of the eye's step to one side.
  roll: Vec2<F64> = vec2(1.0, 0.0),
  yaw: Vec2<F64> = vec2(1.0, 0.0),
}

// The view keeps the farmer upright, so the stars turn and the ring only lopes.
pub fn Camera.inside(size: Pixel, pin: Pin, clock: Int) -> Camera {
  lope = wobble.lope(pin, clock)
  Camera {
    size,
    zoom: inside_share * min(size.x, size.y) / radius,
    distance: inside_distance,
    shift: lope.normalize_or_zero() * swing(lope.length()),
    sky_angle: -wobble.spin(clock),
  }
}

// How far the hub is seen to swing, when the pin is `distance` millimeters from it.
fn swing(distance: F64) -> F64 {
  if distance <= true_lope { return distance }
  widest_lope - (widest_lope - true_lope) * true_lope / distance
}

// A pin is placed to a micrometer, and no weight is as much as a meter from the hub.
pub proof fn a_further_pin_swings_wider(nearer: F64, further: F64) {
  require 0.0 <= nearer and nearer + 0.001 <= further and further <= 1000.0

  claim swing(nearer) < swing(further) < 90.0
  claim if nearer <= 60.0 { swing(nearer) == nearer }
  claim if further >= 120.0 { swing(further) >= 70.0 }
}

// The view `elapsed` milliseconds after the tower is finished. It lets go of the ring, until the
// stars stand still and the wheel turns about its pin.
pub fn Camera.drawn_back(self, pin: Pin, elapsed: Int) -> Camera {
  progress = F64(min(elapsed, reveal_time)) / F64(reveal_time)
  revealed = progress * progress * (3.0 - 2.0 * progress)

  // The ring is seen to speed up evenly, so it ends half of the reveal behind.
  turning = if elapsed < reveal_time {
    elapsed * elapsed / (2 * reveal_time)
  } else {
    elapsed - reveal_time / 2
  }

  Camera {
    size: @size,
    zoom: @zoom * (1.0 - 0.16 * revealed),
    distance: @distance / (1.0 - 0.72 * revealed),
    shift: @shift.mix(wobble.lope(pin, turning), revealed),
    sky_angle: @sky_angle + wobble.spin(turning),
    revealed,
    roll: heading(wobble.spin(turning)),
    yaw: heading(0.48 * revealed),
  }
}

// A place as the eye finds it, with z still toward the eye.
pub fn Camera.seen(self, place: Place) -> Place {
  turned = place.xy().rotate(@roll) + @shift
  from_side = vec2(turned.x, place.z).rotate(@yaw)
  vec3(from_side.x, turned.y, from_side.y)
}

// The pixels to a millimeter at this place.
pub fn Camera.scale_at(self, place: Place) -> F64 { @scale_at_depth(@seen(place).z) }

fn Camera.scale_at_depth(self, z: F64) -> F64 { @zoom * @distance / (@distance - z) }

pub fn Camera.project(self, place: Place) -> Pixel {
  seen = @seen(place)
  @size / 2.0 + vec2(seen.x, -seen.y) * @scale_at_depth(seen.z)
}

// The place that's `distance` from the axis, at an angle counterclockwise from the farmer's right.
pub fn polar(angle: F64, distance: F64, z: F64) -> Place { Vec3.of(heading(angle) * distance, z) }
