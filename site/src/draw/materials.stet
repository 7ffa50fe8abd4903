// The model is made of white card, basswood and pencil, with one brass pin.
import random
import vectors { Vec3, vec3 }

// Red, green and blue, from 0 to 255.
pub type Color = Vec3<F64>

pub const paper: Color = vec3(236.0, 233.0, 225.0)
pub const card: Color = vec3(254.0, 253.0, 249.0)
pub const basswood: Color = vec3(229.0, 205.0, 162.0)
pub const straw: Color = vec3(235.0, 195.0, 112.0)
pub const graphite: Color = vec3(62.0, 58.0, 54.0)
pub const red_pencil: Color = vec3(176.0, 66.0, 44.0)
pub const brass: Color = vec3(190.0, 140.0, 36.0)
pub const lamplight: Color = vec3(255.0, 226.0, 150.0)

const shadow: Color = vec3(112.0, 92.0, 70.0)

pub fn shaded(color: Color, amount: F64) -> Color { color.mix(shadow, amount) }

pub fn css(color: Color, opacity: F64 = 1.0) -> Text {
  "rgb({color.x.round()} {color.y.round()} {color.z.round()} / {opacity.round_to(2)})"
}

const noise = {
  var dice = random.new(1)
  List.filled_by(1021, _ => dice.float().round_to(3))
}

// A number from 0 to 1 that looks random, but is the same in every frame.
pub fn scatter(seed: Int) -> F64 { noise[seed % noise.size] }
