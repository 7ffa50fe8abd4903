// The lamp at the hub, and the brass pin that marks the center of mass.
import browser
import math { tau }
import vectors { vec2, vec3 }
import ../rules/stack { steady_limit }
import ../rules/station { Station }
import ./camera { Place }
import ./hull { arc }
import ./materials { brass, card, css, graphite, lamplight, red_pencil, shaded }
import ./sketch { Sketch }
import ./tower { center_shift }

const lamp: Place = vec3(0.0, 0.0, -80.0)
const lamp_radius = 66.0

// A paper lantern.
pub fn draw_lamp(sketch: Sketch) {
  center = sketch.camera.project(lamp)
  radius = lamp_radius * sketch.camera.scale_at(lamp)
  sketch.glow(center, radius * (5.0 + 5.0 * sketch.camera.revealed), lamplight.mix(card, 0.4), 0.9)
  sketch.begin()
  sketch.trace_circle(center, radius)
  sketch.paint(lamplight.mix(card, 0.75))
  sketch.pencil(0.5, color: brass)
  sketch.glow(center, radius, card, 1.0)
  for rib in [0.3, 0.62, 0.86] {
    sketch.begin()
    sketch.pen.ellipse(center.x, center.y, radius * rib, radius, 0, 0, tau)
    sketch.pencil(0.25, color: brass)
  }
}

// A limit on the moment is a circle for the pin, which shrinks as the whole ring gets heavier. It
// moves with the stack's sway as the pin does, so that swaying alone never takes the pin across it.
fn circle_for(limit: Int, station: Station) -> List<Place> {
  shift = center_shift(station)
  arc(0.0, tau, F64(limit) / F64(station.load().mass), 0.0).map(place => place + shift)
}

fn small_circle(station: Station) -> List<Place> { circle_for(steady_limit, station) }

fn dashed_circle(station: Station) -> List<Place> { circle_for(station.stack.limit(), station) }

pub fn draw_limits(sketch: Sketch, station: Station) {
  sketch.begin()
  sketch.trace(small_circle(station))
  sketch.pencil(0.85, width: 1.1)
  if station.stack.bales.is_empty() { return }

  sketch.begin()
  sketch.trace(dashed_circle(station))
  if station.is_overstrained() {
    sketch.dash(1.0, width: 1.6, color: red_pencil)
  } else {
    sketch.dash(0.6)
  }
}

fn pin_place(station: Station) -> Place {
  pin = station.pin()
  vec3(F64(pin.x), F64(pin.y), 0.0) / 1000.0 + center_shift(station)
}

// The pin is seen end on, so its head is right over the center of mass, and only its shadow has a
// shaft.
pub fn draw_pin(sketch: Sketch, station: Station) {
  place = pin_place(station)
  head = sketch.camera.project(place)
  radius = max(9.5 * sketch.camera.zoom, 4.0)
  sketch.line([vec3(0.0, 0.0, 0.0), place], 0.6)

  shadow = head + vec2(2.4, 1.9) * radius
  sketch.begin()
  sketch.trace_pixels([head, shadow])
  sketch.pencil(0.25, width: 1.4)
  sketch.glow(shadow, radius * 1.4, graphite, 0.45)

  shine = head - radius * 0.35
  metal = sketch.pen.create_radial_gradient(shine.x, shine.y, 0, head.x, head.y, radius)
  metal.add_color_stop(0, css(lamplight.mix(card, 0.5)))
  metal.add_color_stop(0.4, css(brass))
  metal.add_color_stop(1, css(shaded(brass, 0.55)))
  sketch.begin()
  sketch.trace_circle(head, radius)
  sketch.pen.fill_style = metal
  sketch.pen.fill()
  sketch.pencil(0.7)
}
