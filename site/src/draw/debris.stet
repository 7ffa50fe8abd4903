// Bales that have fallen. They no longer bear on the ring, and drift out through its far side.
import browser
import vectors { Vec3, vec2 }
import ../rules/balance { Weight }
import ../rules/wobble { heading, spin }
import ./camera { half_width, radius }
import ./materials { scatter, shaded, straw }
import ./sketch { Sketch }
import ./solids { Footing }
import ./tower { draw_bale, place_of }

// The milliseconds until a bale is out of sight.
pub const lifetime = 6000

pub data Fallen { bale: Weight, since: Int }

// Draws either the bales that are still in the ring, or those that have left it.
pub fn draw(sketch: Sketch, debris: [Fallen], clock: Int, is_outside: Bool = false) {
  for fallen in debris {
    age = clock - fallen.since
    seed = fallen.since + fallen.bale.at.y.abs() * 40
    footing = flight(fallen.bale, age, seed)
    if (footing.origin.z < -half_width) != is_outside { continue }
    sketch.pen.global_alpha = (F64(lifetime - age) / 2000.0).clamp(0.0, 1.0)
    draw_bale(sketch, footing, fallen.bale.mass)
    sketch.begin()
    for wisp in 1..=12 {
      sketch.trace(
        flight(fallen.bale, age, seed + wisp * 3).cutout([(-9.0, 14.0), (9.0, 14.0)], 0.0)
      )
    }

    sketch.pencil(0.9, width: 1.2, color: shaded(straw, 0.4))
    sketch.pen.global_alpha = 1
  }
}

// A loose thing flies straight on while the ring turns, so to the farmer it seems to curl away.
fn flight(from: Weight, age: Int, seed: Int) -> Footing {
  seconds = F64(age) / 1000.0
  start = place_of(from).xy()
  kick = vec2(scatter(seed) - 0.5, 0.4 * scatter(seed + 1)) * 260.0
  free = (start + start.perpendicular() * spin(age) + kick * seconds).rotate(heading(-spin(age)))
  skidding = free * min(1.0, (radius - 12.0) / free.length())
  Footing {
    origin: Vec3.of(skidding, -seconds * (90.0 + 70.0 * scatter(seed + 2))),
    right: heading(-kick.x * seconds / 35.0),
  }
}
