// Weights, and the point that they balance on.
//
// The station is a tabletop model, so the rules count in milligrams and millimeters. Places are
// measured from the hub, and turn with the ring: x is to the farmer's right, and y is overhead.

pub const gram = 1000

// The moment of a gram that's a meter from the hub.
pub const gram_meter = 1_000_000

pub data Point { x: Int, y: Int }

pub data Weight { mass: Int, at: Point }

// Some weights taken together. Each moment is the sum of mass times distance along that axis.
pub data Load { mass: Int, moment_x: Int, moment_y: Int }

pub fn Load.of(weights: [Weight]) -> Load {
  Load {
    mass: weights.sum(weight => weight.mass),
    moment_x: weights.sum(weight => weight.mass * weight.at.x),
    moment_y: weights.sum(weight => weight.mass * weight.at.y),
  }
}

// Whether the load is out of balance by no more than `limit`, in whatever direction.
pub fn Load.is_within(self, limit: Int) -> Bool {
  @moment_x * @moment_x + @moment_y * @moment_y <= limit * limit
}

// The answer is in micrometers, so that a pin which is drawn there moves smoothly.
pub fn center_of_mass(weights: [Weight]) -> Point {
  require weights.sum(weight => weight.mass) > 0

  // The weights balance on a knife edge at the answer, or less than a micrometer beyond it.
  claim tipping_x(weights, result.x) >= 0 and tipping_x(weights, result.x + 1) < 0
  claim tipping_y(weights, result.y) >= 0 and tipping_y(weights, result.y + 1) < 0

  load = Load.of(weights)
  x = (load.moment_x * 1000).floor_div(load.mass)
  y = (load.moment_y * 1000).floor_div(load.mass)
  proof law_of_the_lever(weights, x, y)
  proof law_of_the_lever(weights, x + 1, y + 1)
  Point { x, y }
}

// How hard the weights tip to the right, over a knife edge that's `edge` micrometers from the hub.
pub spec fn tipping_x(weights: [Weight], edge: Int) -> Int {
  weights.sum(weight => weight.mass * (weight.at.x * 1000 - edge))
}

pub spec fn tipping_y(weights: [Weight], edge: Int) -> Int {
  weights.sum(weight => weight.mass * (weight.at.y * 1000 - edge))
}

proof fn law_of_the_lever(weights: [Weight], x: Int, y: Int) {
  spec mass = weights.sum(weight => weight.mass)
  claim tipping_x(weights, x) == weights.sum(weight => weight.mass * weight.at.x) * 1000 - mass * x
  claim tipping_y(weights, y) == weights.sum(weight => weight.mass * weight.at.y) * 1000 - mass * y

  if weights.size > 0 { law_of_the_lever(weights[1..], x, y) }
}
