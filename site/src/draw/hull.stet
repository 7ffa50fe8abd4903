// The ring itself: a band of card, on basswood rims and ribs.
import math { tau }
import vectors { Vec3 }
import ../rules/wobble { heading }
import ./camera { Place, half_width, polar, radius }
import ./materials { Color, basswood, card, scatter, shaded, straw }
import ./sketch { Sketch }

const sector_count = 16
pub const sector_angle = tau / F64(sector_count)

// The band is drawn in flat strips, which are narrow enough to pass for a curve.
const strip_count = 96
const strip_angle = tau / F64(strip_count)

pub fn arc(from: F64, to: F64, distance: F64, z: F64) -> List<Place> {
  steps = ((to - from).abs() / strip_angle).round().to_int_clamped(low: 1)
  List.filled_by(steps + 1, i => polar(from + (to - from) * F64(i) / F64(steps), distance, z))
}

// All that's behind the things which stand in the ring.
pub fn draw_inside(sketch: Sketch) {
  for spoke in 0..4 { draw_spoke(sketch, tau * (F64(spoke) + 0.5) / 4.0) }
  draw_rim(sketch, -half_width)
  draw_floor(sketch)
  for sector in 0..sector_count {
    edge = (F64(sector) + 0.5) * sector_angle
    rib = strip(edge - 0.006, edge + 0.006)
    if sketch.is_facing(rib) { sketch.piece(rib, basswood, edge: 0.5) }
  }
}

// All that's in front of them.
pub fn draw_outside(sketch: Sketch) {
  for i in 0..strip_count {
    angle = F64(i) * strip_angle
    plank = strip(angle + strip_angle, angle)
    if sketch.is_facing(plank) {
      sketch.piece(plank, shaded(lit(sketch, basswood), 0.1 * scatter(i)), edge: 0.3)
    }
  }

  draw_rim(sketch, half_width)
}

// The lamp gilds the whole wheel as the view draws back.
pub fn lit(sketch: Sketch, color: Color) -> Color {
  color.mix(straw, 0.55 * sketch.camera.revealed)
}

// A strip across the band. It faces the hub if `from` is less than `to`, and otherwise the stars.
fn strip(from: F64, to: F64) -> [Place; 4] {
  [
    polar(from, radius, half_width),
    polar(to, radius, half_width),
    polar(to, radius, -half_width),
    polar(from, radius, -half_width),
  ]
}

fn draw_floor(sketch: Sketch) {
  for i in 0..strip_count {
    angle = F64(i) * strip_angle

    // Each strip laps over the next, so that no seam shows.
    draw_strip(
      sketch,
      strip(angle, angle + strip_angle * 1.1),
      shaded(lit(sketch, card), 0.035 + 0.035 * (angle - 2.2).cos()),
    )
  }
}

fn draw_strip(sketch: Sketch, corners: [Place], color: Color) {
  if not sketch.is_facing(corners) { return }
  sketch.begin()
  sketch.trace(corners)
  sketch.paint(color)
}

fn draw_rim(sketch: Sketch, z: F64) {
  (inner, outer) = (radius - 13.0, radius + 22.0)
  wood = lit(sketch, basswood.mix(card, 0.2))
  for (face, color) in [(z - 7.0, shaded(wood, 0.25)), (z, wood)] {
    sketch.begin()
    sketch.trace(arc(0.0, tau, outer, face))
    sketch.trace(arc(tau, 0.0, inner, face))
    sketch.paint(color)
    sketch.pencil(0.65)
  }

  // The wood's own grain runs round it.
  sketch.begin()
  for streak in 0..70 {
    from = tau * scatter(streak)
    sketch.trace(
      arc(from, from + 0.2 + 0.4 * scatter(streak + 70), outer - 30.0 * scatter(streak + 140), z)
    )
  }

  sketch.pencil(0.16, color: shaded(wood, 0.8))

  // The rim is marked off like a protractor.
  sketch.begin()
  for mark in 0..sector_count * 10 {
    angle = F64(mark) * sector_angle / 10.0
    reach = if mark % 10 == 5 { outer } else { inner + 5.0 }
    sketch.trace([polar(angle, inner, z), polar(angle, reach, z)])
  }

  sketch.pencil(0.45)
}

fn draw_spoke(sketch: Sketch, angle: F64) {
  hub = polar(angle, 30.0, -70.0)
  rim = polar(angle, radius, -half_width - 7.0)
  side = Vec3.of(heading(angle).perpendicular() * 3.0, 0.0)
  sketch.piece([hub - side, rim - side, rim + side, hub + side], basswood, edge: 0.45)
}
