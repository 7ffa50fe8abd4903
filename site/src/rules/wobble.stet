// How the ring moves. It all follows from the load and the time, and nothing here is random.
import math { tau }
import vectors { Vec2, vec2 }
import ./balance { Load, Pin, gram_meter }

pub const turn_time = 10_000
const sways_a_turn = 4

// A stack sways further as it grows, until it's this many courses tall.
const limber_courses = 16

// How far the ring has turned, counterclockwise in radians, after `clock` milliseconds.
pub fn spin(clock: Int) -> F64 { tau * F64(clock) / F64(turn_time) }

// A free wheel turns about its center of mass, so its hub swings round that. This is where the hub
// is, in millimeters, as the stars see it.
pub fn lope(pin: Pin, clock: Int) -> Vec2<F64> {
  -vec2(F64(pin.x), F64(pin.y)).rotate(heading(spin(clock))) / 1000.0
}

// How many millimeters the top of a stack has swung to the right. The size of the load's moment
// sets how far it goes, and its direction sets when.
pub fn sway(load: Load, courses: Int, clock: Int) -> F64 {
  push = moment(load).rotate(heading(spin(clock) * F64(sways_a_turn))).x
  push * F64(min(courses, limber_courses)) / F64(2 * limber_courses)
}

// A load's moment, in gram-meters.
pub fn moment(load: Load) -> Vec2<F64> {
  vec2(F64(load.moment_x), F64(load.moment_y)) / F64(gram_meter)
}

pub fn heading(angle: F64) -> Vec2<F64> { vec2(angle.cos(), angle.sin()) }
