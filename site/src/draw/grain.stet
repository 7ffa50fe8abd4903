// The fields. A crop comes up as pencil strokes, and takes on color as it takes on weight.
import browser
import math { pi }
import vectors { vec2 }
import ../rules/crops { Crop, Planting }
import ../rules/fields { Field, Fields }
import ./camera { Pixel, half_width, polar, radius }
import ./hull { arc, sector_angle }
import ./materials { Color, card, scatter, shaded, straw }
import ./sketch { Sketch }

const rows = 12
const furrows = 9

// How far a field reaches from its middle, round the ring and across it.
const half_angle = sector_angle * 0.44
const half_length = half_width - 16.0

pub fn field_angle(field: Field) -> F64 { pi - F64(field) * sector_angle }

table ripe_color(crop: Crop) -> Color {
  :oats   => straw.mix(card, 0.25)
  :barley => straw
  :wheat  => straw.mix(materials.brass, 0.3)
}

table ripe_height(crop: Crop) -> F64 {
  :oats   => 62.0
  :barley => 74.0
  :wheat  => 92.0
}

pub fn ripeness(planting: Planting) -> F64 { F64(planting.mass()) / F64(planting.crop.mass()) }

fn outline(field: Field) -> List<camera.Place> {
  (from, to) = (field_angle(field) - half_angle, field_angle(field) + half_angle)
  arc(from, to, radius, half_length) + arc(to, from, radius, -half_length)
}

// `bend` is how far every stalk leans with the ring's wobble, in millimeters.
pub fn draw(sketch: Sketch, fields: Fields, bend: F64) {
  for field, plot in fields.plots { draw_ground(sketch, field, plot) }
  for row in 0..rows {
    for field, plot in fields.plots {
      if plot is some(planting) { draw_row(sketch, field, planting, row, bend) }
    }
  }
}

fn draw_ground(sketch: Sketch, field: Field, plot: Planting?) {
  color = match plot {
    some(planting) => card.mix(ripe_color(planting.crop), 0.08 + 0.5 * ripeness(planting).powi(2))
    none => card
  }

  sketch.piece(outline(field), hull.lit(sketch, color), edge: 0.35)
  sketch.begin()
  for furrow in 0..furrows {
    angle = furrow_angle(field, F64(furrow))
    sketch.trace([polar(angle, radius, half_length - 5.0), polar(angle, radius, 8.0 - half_length)])
  }

  sketch.pencil(0.14)
}

fn furrow_angle(field: Field, furrow: F64) -> F64 {
  field_angle(field) + half_angle * ((2.0 * furrow + 1.0) / F64(furrows) - 1.0)
}

// On the screen: where a stalk stands, where its ear begins, and the way from there to the tip.
type Stalk { foot: Pixel, neck: Pixel, ear: Pixel }

fn stalk_at(sketch: Sketch, field: Field, row: Int, furrow: Int, height: F64, bend: F64) -> Stalk {
  seed = ((field * rows + row) * furrows + furrow) * 4
  angle = furrow_angle(field, F64(furrow) + 0.8 * (scatter(seed) - 0.5))
  z = half_length * (2.0 * (F64(row) + scatter(seed + 1)) / F64(rows) - 1.0)
  tall = height * (0.85 + 0.3 * scatter(seed + 2))
  lean = (bend + 16.0 * (scatter(seed + 3) - 0.5)) * tall / 60.0 / radius
  neck = sketch.camera.project(polar(angle + lean * 0.4, radius - tall * 0.66, z))
  tip = sketch.camera.project(polar(angle + lean, radius - tall, z))
  Stalk { foot: sketch.camera.project(polar(angle, radius, z)), neck, ear: tip - neck }
}

fn draw_row(sketch: Sketch, field: Field, planting: Planting, row: Int, bend: F64) {
  (crop, grown) = (planting.crop, ripeness(planting))
  height = ripe_height(crop) * (0.06 + 0.94 * grown.sqrt())
  stalks = List.filled_by(furrows, furrow => stalk_at(sketch, field, row, furrow, height, bend))

  sketch.begin()
  for stalk in stalks { trace_stem(sketch, stalk, crop, grown) }
  sketch.pencil(0.5, width: 0.7, color: materials.graphite.mix(materials.brass, 0.65 * grown))

  sketch.begin()
  for stalk in stalks { trace_ear(sketch, stalk, crop, grown) }
  sketch.paint(card.mix(ripe_color(crop), if planting.is_ripe() { 1.0 } else { 0.7 * grown }))
  sketch.pencil(0.55, width: 0.7, color: shaded(materials.graphite, grown))
}

// A point that's some way along an ear and some way to its side, both as shares of its length.
fn Stalk.on_ear(self, along: F64, aside: F64) -> Pixel { @neck + vec2(along, aside).rotate(@ear) }

fn trace_stem(sketch: Sketch, stalk: Stalk, crop: Crop, grown: F64) {
  sketch.trace_pixels([stalk.foot, stalk.neck, stalk.on_ear(0.7, 0.0)])

  // Barley has a beard.
  if crop == :barley {
    reach = 0.8 + grown
    sketch.trace_pixels([stalk.on_ear(reach, -0.24), stalk.neck, stalk.on_ear(reach, 0.24)])
    sketch.trace_pixels([stalk.neck, stalk.on_ear(reach + 0.15, 0.0)])
  }
}

fn trace_ear(sketch: Sketch, stalk: Stalk, crop: Crop, grown: F64) {
  match crop {
    :oats => {
      trace_kernel(sketch, stalk.on_ear(0.6, 0.0), stalk.on_ear(1.2, 0.0), 0.22 * grown)
      trace_kernel(sketch, stalk.on_ear(0.4, 0.0), stalk.on_ear(0.6, 0.55 * grown), 0.22)
      trace_kernel(sketch, stalk.neck, stalk.on_ear(0.2, -0.55 * grown), 0.22)
    }
    :barley => trace_kernel(sketch, stalk.neck, stalk.on_ear(1.0, 0.0), 0.13 * grown)
    :wheat => {
      trace_kernel(sketch, stalk.neck, stalk.on_ear(1.0, 0.0), 0.14 * grown)
      for joint in [0.15, 0.38, 0.61] {
        (left, right) =
          (stalk.on_ear(joint + 0.24, -0.16 * grown), stalk.on_ear(joint + 0.24, 0.16 * grown))
        sketch.trace_pixels([left, stalk.on_ear(joint, 0.0), right])
      }
    }
  }
}

// A pointed oval, whose half width is `plumpness` times its length.
fn trace_kernel(sketch: Sketch, from: Pixel, to: Pixel, plumpness: F64) {
  waist = from.mix(to, 0.4)
  bulge = (to - from).perpendicular() * plumpness * 2.0
  sketch.pen.move_to(from.x, from.y)
  sketch.pen.quadratic_curve_to(waist.x + bulge.x, waist.y + bulge.y, to.x, to.y)
  sketch.pen.quadratic_curve_to(waist.x - bulge.x, waist.y - bulge.y, from.x, from.y)
}
