// The farm on the near side of the ring.
import math { pi }
import ../rules/layout { Lot, Lots, lot_center }
import ../rules/wobble { heading }
import ./materials { basswood, card, paper, scatter, shaded }
import ./sketch { Sketch }
import ./solids { Footing, block, oval, rectangle, shadow, turret }

pub fn draw(sketch: Sketch, lots: Lots) {
  for lot, _ in lots.landmarks { draw_grass(sketch, lot) }
  for lot, landmark in lots.landmarks {
    footing = Footing.on_floor(lot_angle(lot), 0.0, 10.0)
    match landmark {
      :meadow => {}
      :orchard => draw_orchard(sketch, lot_angle(lot))
      :cottage => draw_cottage(sketch, footing)
      :windmill => draw_windmill(sketch, footing)
      :pond => draw_pond(sketch, lot_angle(lot))
      :barn => draw_barn(sketch, footing)
      :silo => draw_silo(sketch, footing)
    }
  }
}

fn lot_angle(lot: Lot) -> F64 { F64(lot_center(lot).y).atan2(F64(lot_center(lot).x)) }

fn draw_grass(sketch: Sketch, lot: Lot) {
  sketch.begin()
  for tuft in 0..36 {
    seed = (lot * 36 + tuft) * 2 + 1
    footing = Footing.on_floor(
      lot_angle(lot),
      176.0 * (scatter(seed) - 0.5),
      300.0 * (scatter(seed + 1) - 0.5),
    )
    sketch.trace(
      footing.cutout([(-4.0, 6.0), (-1.0, 0.0), (0.0, 9.0), (1.0, 0.0), (4.0, 5.0)], 0.0)
    )
  }

  sketch.pencil(0.28, width: 0.7)
}

fn draw_orchard(sketch: Sketch, angle: F64) {
  for (along, z) in [(-42.0, -110.0), (48.0, -60.0), (-30.0, 15.0), (50.0, 80.0), (-40.0, 125.0)] {
    footing = Footing.on_floor(angle, along, z)
    shadow(sketch, footing, 16.0, 12.0)
    sketch.piece(footing.cutout(oval(0.0, 54.0, 26.0, 30.0), -3.0), shaded(card, 0.2), edge: 0.3)
    sketch.piece(footing.cutout(oval(0.0, 54.0, 26.0, 30.0), 0.0), card)
    sketch.line(footing.cutout([(-15.0, 54.0), (0.0, 38.0), (14.0, 50.0)], 0.0), 0.5)
    sketch.line(footing.cutout([(-9.0, 68.0), (0.0, 54.0), (11.0, 66.0)], 0.0), 0.5)
    sketch.piece(footing.cutout([(-3.0, 0.0), (3.0, 0.0), (0.0, 72.0)], 1.0), basswood)
  }
}

// Card walls under a basswood roof.
fn draw_house(sketch: Sketch, footing: Footing, half_width: F64, eaves: F64, depth: F64) {
  ridge = eaves + half_width * 0.8
  shadow(sketch, footing, half_width, depth)
  gable = [
    (-half_width, 0.0),
    (half_width, 0.0),
    (half_width, eaves),
    (0.0, ridge),
    (-half_width, eaves),
  ]
  block(sketch, footing, gable, depth, card)
  (reach, low) = (half_width + 6.0, eaves - 5.0)
  left = [(-reach, low), (0.0, ridge), (0.0, ridge + 4.0), (-reach, low + 4.0)]
  right = [(0.0, ridge), (reach, low), (reach, low + 4.0), (0.0, ridge + 4.0)]
  block(sketch, footing, left, depth + 3.0, basswood.mix(card, 0.3))
  block(sketch, footing, right, depth + 3.0, basswood)
  if solids.is_seen_from_below(sketch, footing, eaves) {
    block(sketch, footing, gable, depth, card)
  }
}

fn draw_cottage(sketch: Sketch, footing: Footing) {
  draw_house(sketch, footing, 36.0, 44.0, 30.0)
  sketch.piece(footing.cutout(rectangle(-24.0, 0.0, -7.0, 32.0), 30.0), basswood)
  sketch.piece(footing.cutout(rectangle(6.0, 15.0, 24.0, 32.0), 30.0), paper)
  sketch.line(footing.cutout([(15.0, 15.0), (15.0, 32.0)], 30.0), 0.6)
  sketch.piece(footing.cutout(oval(0.0, 52.0, 5.0, 5.0), 30.0), paper)
}

fn draw_barn(sketch: Sketch, footing: Footing) {
  draw_house(sketch, footing, 50.0, 56.0, 48.0)
  sketch.piece(footing.cutout(rectangle(-8.0, 58.0, 8.0, 74.0), 48.0), shaded(paper, 0.3))
  for hinge in [-24.0, 24.0] {
    sketch.piece(footing.cutout(rectangle(0.0, 0.0, hinge, 44.0), 48.0), basswood)
    sketch.line(footing.cutout([(0.0, 0.0), (hinge, 22.0), (0.0, 44.0)], 48.0), 0.5)
  }
}

fn draw_silo(sketch: Sketch, footing: Footing) {
  shadow(sketch, footing, 36.0, 36.0)
  for hoop in [0.0, 38.0, 76.0] {
    turret(sketch, footing, (36.0, hoop), (36.0, hoop + 38.0), card)
  }

  turret(sketch, footing, (41.0, 114.0), (0.0, 160.0), basswood)
}

fn draw_windmill(sketch: Sketch, footing: Footing) {
  shadow(sketch, footing, 32.0, 32.0)
  turret(sketch, footing, (32.0, 0.0), (19.0, 104.0), card)
  turret(sketch, footing, (23.0, 104.0), (0.0, 140.0), basswood)
  sketch.piece(footing.cutout(rectangle(-7.0, 0.0, 7.0, 26.0), 31.0), basswood)
  for quarter in 0..4 {
    sail = Footing {
      origin: footing.at(0.0, 116.0, 28.0),
      right: heading(F64(quarter) * pi / 2.0 + sketch.camera.sky_angle),
    }

    sketch.piece(sail.cutout(rectangle(14.0, 0.0, 64.0, 16.0), 0.0), card)
    for bar in [24.0, 34.0, 44.0, 54.0] {
      sketch.line(sail.cutout([(bar, 0.0), (bar, 16.0)], 0.0), 0.35)
    }

    sketch.piece(sail.cutout(rectangle(0.0, -1.5, 66.0, 1.5), 0.0), basswood)
  }
}

fn draw_pond(sketch: Sketch, angle: F64) {
  for (size, depth) in [(1.0, 0.03), (0.88, 0.1), (0.62, 0.16)] {
    shore = oval(0.0, 0.0, 72.0 * size, 105.0 * size)
      .map(((along, z)) => Footing.on_floor(angle, along + 12.0 * (z / 35.0).sin(), z).origin)
    sketch.piece(shore, card.mix(materials.graphite, depth * 0.7), edge: 0.35)
  }

  boat = Footing.on_floor(angle, 0.0, 10.0)
  sketch.piece(boat.cutout([(-14.0, 0.0), (14.0, 0.0), (22.0, 9.0), (-22.0, 9.0)], 0.0), basswood)
  sketch.piece(boat.cutout([(-2.0, 12.0), (19.0, 12.0), (-2.0, 50.0)], 0.0), card)
  sketch.piece(boat.cutout([(-5.0, 12.0), (-5.0, 40.0), (-18.0, 12.0)], 0.0), card)
}
