// The tower of bales, which rises from the floor of the ring toward the hub.
import ./balance { Load, Point, Weight, floor_radius, gram_meter }
import ./crops { Crop, course_mass }

pub const course_height = 14
pub const bale_width = 92

// From a stack of this many courses, the farmer can reach the axis.
pub const summit = 30

// While the ring is out of balance by no more than this, it's steady: a bale lands square, and no
// stack falls.
pub const steady_limit = 40 * gram_meter

// A bale that lands further than this from the middle of the stack doesn't stay on.
pub const widest_slip = 36
pub type Slip = Int where -widest_slip <= it <= widest_slip

// `base` is how many courses lie under it, and `slip` is how far to the right it landed.
pub data Bale { crop: Crop, base: Int, slip: Slip } where 0 <= base < summit

pub fn Bale.top(self) -> Int { @base + @crop.courses }

pub fn Bale.weight(self) -> Weight {
  Weight { mass: @crop.mass(), at: Point { x: @slip, y: resting_y(@crop, @base) } }
}

// Where the middle of a bale is, when it rests on `base` courses.
pub fn resting_y(crop: Crop, base: Int) -> Int {
  base * course_height + crop.courses * (course_height / 2) - floor_radius
}

// What scales under a weight would read, in milligrams. The spin is all the gravity that there is,
// so it fades from full strength at the floor to nothing at the axis.
pub fn pressure(weight: Weight) -> Int { weight.mass * -weight.at.y / floor_radius }

pub proof fn higher_bales_press_more_gently(lower: Bale, higher: Bale) {
  require lower.crop == higher.crop and lower.base < higher.base

  claim 0 < pressure(higher.weight()) < pressure(lower.weight())
}

// A bale of wheat can outweigh the oats beneath it, so different crops are compared gram for gram.
pub proof fn higher_straw_presses_more_gently(lower: Bale, higher: Bale) {
  require lower.top() <= higher.base

  claim pressure(higher.weight()) * lower.crop.mass()
    < pressure(lower.weight()) * higher.crop.mass()
}

pub type Stack { pub readonly bales: List<Bale> }
  claim is_stacked(@bales)
  // No bale has its center past the edge of the one beneath it.
  claim every i in 1..@bales.size {
    2 * (@bales[i].slip - @bales[i - 1].slip).abs() <= bale_width
  }

// The first bale is on the floor, and each of the others rests on the one before.
spec fn is_stacked(bales: [Bale]) -> Bool {
  every i in 0..bales.size {
    bales[i].base == if i == 0 { 0 } else { bales[i - 1].top() }
  }
}

pub fn Stack.new() -> Stack { Stack { bales: [] } }

pub fn Stack.courses(self) -> Int {
  if @bales.last() is some(bale) { bale.top() } else { 0 }
}

pub fn Stack.reaches_hub(self) -> Bool { @courses() >= summit }

pub fn Stack.weights(self) -> List<Weight> { @bales.map(bale => bale.weight()) }

pub fn Stack.load(self) -> Load {
  // Whatever it's made of, a stack weighs on the ring as an even column of its height would.
  spec mass = @courses() * course_mass
  claim result.mass == mass
  claim result.moment_y == mass * (@courses() * (course_height / 2) - floor_radius)
  claim result.moment_x.abs() <= min(@crookedness(), @courses() * widest_slip) * Crop.wheat.mass()

  proof is_a_column(@bales)
  Load.of(@weights())
}

proof fn is_a_column(bales: [Bale]) {
  require is_stacked(bales)

  spec courses = if bales.last() is some(bale) { bale.top() } else { 0 }
  spec weights = bales.map(bale => bale.weight())
  spec slips = bales.sum(bale => bale.slip.abs())
  claim bales.size <= courses and 0 <= slips <= courses * widest_slip
  claim balance.total_mass(weights) == courses * course_mass
  claim balance.moment_y(weights)
    == courses * course_mass * (courses * (course_height / 2) - floor_radius)
  claim balance.moment_x(weights).abs() <= slips * Crop.wheat.mass()

  if bales.size > 0 { is_a_column(bales[..bales.size - 1]) }
}

// How far its bales have slipped altogether, in millimeters.
pub fn Stack.crookedness(self) -> Int { @bales.sum(bale => bale.slip.abs()) }

// How far out of balance the ring can be before the stack begins to give way. A tall or crooked one
// stands less.
pub fn Stack.limit(self) -> Int {
  claim result > steady_limit

  // This only rules out an overflow.
  proof is_a_column(@bales)
  square_limit = (170 - 2 * @courses()) * gram_meter
  max(square_limit - @crookedness() * (gram_meter / 2), 55 * gram_meter)
}

pub proof fn taller_or_more_crooked_stands_no_more(better: Stack, worse: Stack) {
  require better.courses() <= worse.courses() and better.crookedness() <= worse.crookedness()

  claim worse.limit() <= better.limit()
}

// Whether a bale that lands here has the top bale, or else the floor, under its center.
pub fn Stack.supports(self, slip: Slip) -> Bool {
  beneath = @bales.last() else return true
  (slip - beneath.slip).abs() <= bale_width / 2
}

pub fn Stack.add(edit self, crop: Crop, slip: Slip) {
  require not @reaches_hub() and @supports(slip)

  @bales.push(Bale { crop, base: @courses(), slip })
}

// Takes off the top third of the bales, rounded up, and returns them.
pub fn Stack.topple(edit self) -> List<Bale> {
  claim @bales + result == old @bales
  claim result.size == (old @bales.size).ceil_div(3)
  claim @load().remains_of(old @load(), result.map(bale => bale.weight()))

  standing = @bales.size * 2 / 3
  fallen: List<Bale> = @bales[standing..]
  @bales.truncate(standing)
  fallen
}
