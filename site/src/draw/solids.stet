// The blocks that buildings and bales are made of.
import math { pi, tau }
import vectors { Vec2, Vec3, vec2 }
import ../rules/wobble { heading }
import ./camera { Place, polar, radius }
import ./materials { Color, shaded }
import ./sketch { Sketch }

// Where a thing stands, and which way is to its right.
pub data Footing { origin: Place, right: Vec2<F64> = vec2(1.0, 0.0) }

// Upright on the floor, `along` millimeters to the right of `angle`.
pub fn Footing.on_floor(angle: F64, along: F64, z: F64) -> Footing {
  turned = angle + along / radius
  Footing { origin: polar(turned, radius, z), right: heading(turned + pi / 2.0) }
}

pub fn Footing.at(self, x: F64, y: F64, z: F64) -> Place {
  @origin + Vec3.of(vec2(x, y).rotate(@right), z)
}

// Whether the eye is lower than this height, as it can be on the near side of the finished wheel.
pub fn is_seen_from_below(sketch: Sketch, footing: Footing, height: F64) -> Bool {
  middle = footing.at(0.0, height, 0.0)
  sketch.is_facing([middle, footing.at(1.0, height, 0.0), footing.at(0.0, height, 1.0)])
}

// A flat shape that stands upright, `z` in front of the footing.
pub fn Footing.cutout(self, shape: [(F64, F64)], z: F64) -> List<Place> {
  shape.map(((x, y)) => @at(x, y, z))
}

pub fn rectangle(left: F64, bottom: F64, right: F64, top: F64) -> [(F64, F64); 4] {
  [(left, bottom), (right, bottom), (right, top), (left, top)]
}

pub fn oval(x: F64, y: F64, half_width: F64, half_height: F64) -> List<(F64, F64)> {
  List.filled_by(24, i => {
    way = heading(F64(i) * tau / 24.0)
    (x + way.x * half_width, y + way.y * half_height)
  })
}

// A convex shape, given counterclockwise, that's drawn out to `depth` in front and behind.
pub fn block(sketch: Sketch, footing: Footing, shape: [(F64, F64)], depth: F64, color: Color) {
  (front, back) = (footing.cutout(shape, depth), footing.cutout(shape, -depth))
  for i in 0..shape.size {
    next = (i + 1) % shape.size
    side = [front[i], back[i], back[next], front[next]]
    rise = (shape[next].1 - shape[i].1).atan2((shape[next].0 - shape[i].0).abs())
    if sketch.is_facing(side) { sketch.piece(side, shaded(color, 0.13 * rise.abs())) }
  }

  sketch.piece(front, shaded(color, 0.07))
}

// A round tower or a cone. `bottom` and `top` are each a radius and a height.
pub fn turret(sketch: Sketch, footing: Footing, bottom: (F64, F64), top: (F64, F64), color: Color) {
  for i in 0..12 {
    (a, b) = (heading(F64(i + 1) * tau / 12.0), heading(F64(i) * tau / 12.0))
    side = [
      footing.at(a.x * bottom.0, bottom.1, a.y * bottom.0),
      footing.at(b.x * bottom.0, bottom.1, b.y * bottom.0),
      footing.at(b.x * top.0, top.1, b.y * top.0),
      footing.at(a.x * top.0, top.1, a.y * top.0),
    ]
    if sketch.is_facing(side) {
      sketch.piece(side, shaded(color, 0.1 + 0.1 * a.x), edge: 0.4)
    }
  }
}

// The soft shadow round the foot of a thing.
pub fn shadow(sketch: Sketch, footing: Footing, half_width: F64, depth: F64) {
  for spread in [1.2, 1.4, 1.6] {
    sketch.begin()
    sketch.trace(
      oval(0.0, 0.0, half_width * spread, depth * spread).map(((x, z)) => footing.at(x, 0.0, z))
    )
    sketch.paint(shaded(materials.card, 1.0), opacity: 0.045)
  }
}
