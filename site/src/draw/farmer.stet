// The farmer is cut from card, and climbs a ladder beside the stack.
import vectors { vec2, vec3 }
import ../rules/station { Station, ladder_x }
import ./camera { radius }
import ./materials { basswood, card, paper, straw }
import ./sketch { Sketch }
import ./solids { Footing, oval, rectangle }
import ./tower { draw_bale, place_of }

const ladder_length = 490

pub fn draw_ladder(sketch: Sketch) {
  foot = Footing { origin: vec3(F64(ladder_x), -radius, -4.0) }
  sketch.begin()
  for rung in 14..ladder_length by 14 {
    sketch.trace(foot.cutout([(-11.0, F64(rung)), (11.0, F64(rung))], 0.0))
  }

  sketch.pencil(0.5)
  for x in [-11.0, 11.0] {
    sketch.piece(
      foot.cutout(rectangle(x - 1.5, 0.0, x + 1.5, F64(ladder_length)), 0.0),
      basswood,
      edge: 0.5,
    )
  }
}

pub fn draw(sketch: Sketch, station: Station) {
  body = Footing { origin: place_of(station.farmer()) }
  draw_arm(sketch, body, -6.0, (-15.0, 34.0))
  if station.hands.cargo() is some(cargo) {
    // The last bale hangs still at the axis, while the wheel turns round it.
    level = sketch.camera.roll * vec2(1.0, -1.0)
    draw_bale(sketch, Footing { origin: place_of(cargo.weight()), right: level }, cargo.crop.mass())
  }

  draw_arm(sketch, body, 6.0, match station.hands {
    :empty => (15.0, 2.0)
    :carrying(_) => (39.0, 8.0)
    :released(_) => (24.0, 42.0)
  })

  draw_figure(sketch, body)
}

fn draw_arm(sketch: Sketch, body: Footing, shoulder: F64, hand: (F64, F64)) {
  sleeve = [
    (shoulder * 0.6, 16.0),
    (hand.0, hand.1 - 2.5),
    (hand.0, hand.1 + 2.5),
    (shoulder, 25.0),
  ]
  sketch.piece(body.cutout(sleeve, 0.0), card, edge: 0.9)
  sketch.piece(body.cutout(oval(hand.0, hand.1, 3.0, 3.0), 0.0), card, edge: 0.9)
}

const shirt = [(-8.0, 4.0), (8.0, 4.0), (8.0, 24.0), (0.0, 27.0), (-8.0, 24.0)]

const overalls = [
  (-10.0, -25.0), (-3.0, -25.0), (0.0, -4.0), (3.0, -25.0), (11.0, -25.0), (8.0, 9.0), (4.5, 10.0),
  (4.5, 19.0), (-4.5, 19.0), (-4.5, 10.0), (-8.0, 9.0),
]

const hat = [(-15.0, 35.0), (16.0, 37.0), (7.0, 40.0), (4.0, 46.0), (-5.0, 45.0), (-7.0, 39.0)]

fn draw_figure(sketch: Sketch, body: Footing) {
  sketch.piece(body.cutout(shirt, 0.0), card, edge: 0.9)
  sketch.piece(body.cutout(overalls, 0.0), paper.mix(materials.graphite, 0.55), edge: 0.9)
  sketch.piece(body.cutout(oval(0.5, 32.5, 6.5, 7.0), 0.0), card, edge: 0.9)
  sketch.piece(body.cutout(hat, 0.0), straw, edge: 0.9)
}
