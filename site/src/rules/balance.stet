// Weights, and the point that they balance on.
//
// The station is a tabletop model, so the rules count in milligrams and millimeters. Places are
// measured from the hub, and turn with the ring: x is to the farmer's right, and y is overhead.

pub const gram = 1000

// The moment of a gram that's a meter from the hub.
pub const gram_meter = 1_000_000

pub const floor_radius = 520

pub type Coordinate = Int where -floor_radius <= it <= floor_radius
pub data Point { x: Coordinate, y: Coordinate }

pub const axis = Point { x: 0, y: 0 }

// Nothing in the model weighs over a kilogram.
pub type Mass = Int where 0 <= it <= 1000 * gram
pub data Weight { mass: Mass, at: Point }

// A center of mass. It's in micrometers, so that a pin which is drawn there moves smoothly.
pub data Pin { x: Int, y: Int }

// Some weights taken together. Each moment is the sum of mass times distance along that axis.
pub data Load { mass: Int, moment_x: Int, moment_y: Int }

pub fn Load.of(weights: [Weight]) -> Load {
  Load {
    mass: weights.sum(weight => weight.mass),
    moment_x: weights.sum(weight => weight.mass * weight.at.x),
    moment_y: weights.sum(weight => weight.mass * weight.at.y),
  }
}

pub fn Weight.load(self) -> Load {
  Load { mass: @mass, moment_x: @mass * @at.x, moment_y: @mass * @at.y }
}

pub fn Load.plus(self, other: Load) -> Load {
  Load {
    mass: @mass + other.mass,
    moment_x: @moment_x + other.moment_x,
    moment_y: @moment_y + other.moment_y,
  }
}

pub fn Load.minus(self, other: Load) -> Load {
  @plus(Load { mass: -other.mass, moment_x: -other.moment_x, moment_y: -other.moment_y })
}

pub type Side = near | far | left | right

pub fn Load.heavy_side(self) -> Side {
  if @moment_x.abs() > @moment_y.abs() {
    if @moment_x < 0 { :left } else { :right }
  } else {
    if @moment_y < 0 { :near } else { :far }
  }
}

pub spec fn Load.is_of(self, weights: [Weight]) -> Bool {
  @mass == total_mass(weights) and @moment_x == moment_x(weights) and @moment_y == moment_y(weights)
}

// Whether this is what's left of `before`, once those weights are taken from where they were.
pub spec fn Load.remains_of(self, before: Load, taken: [Weight]) -> Bool {
  @mass == before.mass - total_mass(taken)
    and @moment_x == before.moment_x - moment_x(taken)
    and @moment_y == before.moment_y - moment_y(taken)
}

pub spec fn total_mass(weights: [Weight]) -> Int { weights.sum(weight => weight.mass) }
pub spec fn moment_x(weights: [Weight]) -> Int { weights.sum(weight => weight.mass * weight.at.x) }
pub spec fn moment_y(weights: [Weight]) -> Int { weights.sum(weight => weight.mass * weight.at.y) }

// Whether the load is out of balance by no more than `limit`, in whatever direction.
pub fn Load.is_within(self, limit: Int) -> Bool {
  claim result == (@moment_x * @moment_x + @moment_y * @moment_y <= limit * limit)

  // Two boxes that fit in the circle. With these, other proofs needn't reason about squares.
  claim if @is_in_box(limit * 70 / 100, limit * 70 / 100) { result }
  claim if @is_in_box(limit * 43 / 100, limit * 90 / 100) { result }

  (x, y, radius) = (i128(@moment_x), i128(@moment_y), i128(limit))
  x * x <= radius * radius - y * y
}

spec fn Load.is_in_box(self, half_width: Int, half_height: Int) -> Bool {
  -half_width <= @moment_x <= half_width and -half_height <= @moment_y <= half_height
}

pub fn center_of_mass(weights: [Weight]) -> Pin {
  require weights.sum(weight => weight.mass) > 0

  claim result.balances(weights)

  load = Load.of(weights)
  x = (load.moment_x * 1000).floor_div(load.mass)
  y = (load.moment_y * 1000).floor_div(load.mass)
  proof law_of_the_lever(weights, x, y)
  proof law_of_the_lever(weights, x + 1, y + 1)
  Pin { x, y }
}

// The weights balance on a knife edge at the pin, or less than a micrometer beyond it.
pub spec fn Pin.balances(self, weights: [Weight]) -> Bool {
  tipping_x(weights, @x + 1) < 0 <= tipping_x(weights, @x)
    and tipping_y(weights, @y + 1) < 0 <= tipping_y(weights, @y)
}

// How hard the weights tip to the right, over a knife edge that's `edge` micrometers from the hub.
pub spec fn tipping_x(weights: [Weight], edge: Int) -> Int {
  weights.sum(weight => weight.mass * (weight.at.x * 1000 - edge))
}

pub spec fn tipping_y(weights: [Weight], edge: Int) -> Int {
  weights.sum(weight => weight.mass * (weight.at.y * 1000 - edge))
}

proof fn law_of_the_lever(weights: [Weight], x: Int, y: Int) {
  claim tipping_x(weights, x) == moment_x(weights) * 1000 - total_mass(weights) * x
  claim tipping_y(weights, y) == moment_y(weights) * 1000 - total_mass(weights) * y

  if weights.size > 0 { law_of_the_lever(weights[1..], x, y) }
}
