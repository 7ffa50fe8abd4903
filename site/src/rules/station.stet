// One game: the ring, all that's on it, and what the farmer can do.
import ./balance { Load, Pin, Point, Weight, axis, center_of_mass, floor_radius, gram }
import ./crops { Crop, Frame, Planting }
import ./fields { Field, Fields, field_center, field_count }
import ./hands { Cargo, Hands }
import ./layout { Layout, Lots }
import ./stack { Bale, Slip, Stack, course_height, resting_y, steady_limit }
import ./wobble

// The empty ring, with its lamp and its ladder, is in balance.
const hull = Weight { mass: 700 * gram, at: axis }

const farmer_mass = 4 * gram
pub const ladder_x = -85

// The farmer holds a bale this far above the stack.
const hold_gap = 10

// How many milliseconds a stack lasts while the ring is out of balance beyond its limit.
pub const endurance = 4000

pub type Refusal =
  | field_in_use
  | field_bare
  | not_ripe
  | hands_full
  | spare_is_last
  | no_bale
  | nothing_to_move
  | on_its_way
  | spare_in_place
  | not_steady
  | finished

pub type Landing = stacked(Slip) | missed(Weight) | floating

pub type Station {
  pub readonly lots: Lots,
  pub readonly fields: Fields,
  pub readonly stack: Stack = Stack(),
  pub readonly hands: Hands = :empty,
  // The crop of the bale that has been put down.
  pub readonly spare: Crop? = none,
  // How far up the ladder the farmer is.
  pub readonly climbed: Int = 0,
  // This rises to `endurance` while the stack is overstrained, and falls again when it isn't.
  pub readonly strain: Int = 0,
  // The milliseconds since the game began.
  pub readonly clock: Int = 0,
}
  claim 0 <= @climbed <= floor_radius and 0 <= @strain < endurance
  // No bale floats until the stack has reached the hub, and then it goes to the very axis.
  claim if @hands is :released(cargo) { @stack.reaches_hub() and cargo.to == axis }
  claim if @hands is :carrying(cargo) { cargo.to == held_weight(cargo.crop, @stack).at }
  // The last bale is never in hand beside a spare, whose weight could keep it from ever floating.
  claim if @stack.reaches_hub() { @hands == :empty or @spare is none }

pub fn Station.new(layout: Layout) -> Station {
  claim result.lots == layout.lots and result.fields == layout.fields
  claim result.stack.bales.is_empty() and result.hands == :empty and result.spare is none
  claim result.climbed == 0 and result.strain == 0 and result.clock == 0

  Station { lots: layout.lots, fields: layout.fields }
}

pub fn Station.is_finished(self) -> Bool { @hands is :released(_) }

pub fn Station.farmer(self) -> Weight { farmer_at(@climbed) }

pub fn farmer_at(climbed: Int) -> Weight {
  Weight { mass: farmer_mass, at: Point { x: ladder_x, y: climbed + 25 - floor_radius } }
}

pub fn Station.spare_weight(self) -> Weight {
  lying_weight(@spare else return Weight { mass: 0, at: axis })
}

// A bale of this crop, where it lies on the ring's floor just beyond the ladder.
pub fn lying_weight(crop: Crop) -> Weight {
  // Its underside is within a millimeter of the floor, and its middle within 130 mm of the stack's.
  spec middle = floor_radius - crop.courses * course_height / 2
  spec square = result.at.x * result.at.x + result.at.y * result.at.y
  claim (middle - 1) * (middle - 1) <= square <= (middle + 1) * (middle + 1)
  claim result.mass == crop.mass() and -130 <= result.at.x < ladder_x and result.at.y < 0

  from_hub = -resting_y(crop, 0)
  Weight { mass: crop.mass(), at: Point { x: -from_hub / 4, y: -from_hub * 31 / 32 } }
}

// Everything that has weight, where it sits now. No total is stored, so none can go stale.
pub fn Station.weights(self) -> List<Weight> {
  others = [hull, @farmer(), @hands.weight(), @spare_weight()]
  @lots.weights() + @fields.weights() + @stack.weights() + others
}

pub fn Station.load(self) -> Load {
  others =
    hull.load().plus(@farmer().load()).plus(@hands.weight().load()).plus(@spare_weight().load())
  @lots.load().plus(@fields.load()).plus(@stack.load()).plus(others)
}

// The pin comes from `weights`, and the sway and the strain from `load`, so the two have to agree.
pub proof fn load_counts_every_weight(station: Station) {
  claim station.load().is_of(station.weights())

  fields.load_counts_every_field(station.fields)
}

// Where the brass pin goes.
pub fn Station.pin(self) -> Pin {
  claim result.balances(@weights())

  center_of_mass(@weights())
}

pub fn Station.sway(self) -> F64 { wobble.sway(@load(), @stack.courses(), @clock) }

// Whether the center of mass is outside the circle for this limit. Its distance from the hub is the
// moment over the mass, and the circle's radius is the limit over the same mass.
pub spec fn Station.is_pin_outside(self, limit: Int) -> Bool {
  (x, y) = (balance.moment_x(@weights()), balance.moment_y(@weights()))
  x * x + y * y > limit * limit
}

pub fn Station.is_steady(self) -> Bool {
  claim result == not @is_pin_outside(steady_limit)

  proof load_counts_every_weight(self)
  @load().is_within(steady_limit)
}

// A finished tower is never overstrained, so that the ending can't be taken away.
pub fn Station.is_overstrained(self) -> Bool {
  spec can_fall = not @stack.bales.is_empty() and not @is_finished()
  claim result == (can_fall and @is_pin_outside(@stack.limit()))
  claim if @is_steady() { not result }

  proof load_counts_every_weight(self)
  not (@stack.bales.is_empty() or @is_finished() or @load().is_within(@stack.limit()))
}

spec fn keeps_other_fields(now: Fields, before: Fields, field: Field) -> Bool {
  every other in 0..field_count { other == field or now.plots[other] == before.plots[other] }
}

pub fn Station.sow(edit self, field: Field, crop: Crop) {
  claim succeeds == (old @fields.plots[field] is none)
  claim if fails { identical(self, old self) } else { @fields.plots[field] == Planting { crop } }
  claim identical(self, Station { ..old self, fields: @fields })
  claim keeps_other_fields(@fields, old @fields, field)
  claim @load() == old @load()

  if @fields.plots[field] is not none { fail Refusal.field_in_use }
  @fields.sow(field, crop)
}

// Plows a crop under, whether or not it's ripe. Its weight is gone.
pub fn Station.plow(edit self, field: Field) {
  claim succeeds == (old @fields.plots[field] is not none and not old @is_finished())
  claim if fails { identical(self, old self) } else { @fields.plots[field] is none }
  claim identical(self, Station { ..old self, fields: @fields })
  claim keeps_other_fields(@fields, old @fields, field)
  claim if succeeds { @load().remains_of(old @load(), [old @fields.weight(field)]) }

  if @is_finished() { fail Refusal.finished }
  if @fields.plots[field] is none { fail Refusal.field_bare }
  @fields.clear(field)
}

pub fn Station.cut(edit self, field: Field) {
  spec is_ripe = old @fields.plots[field] is some(crop) and crop.is_ripe()
  spec has_last_bale = old (@stack.reaches_hub() and @spare is not none)
  claim succeeds == (is_ripe and old @hands == :empty and not has_last_bale)
  claim if fails { identical(self, old self) } else { @fields.plots[field] is none }
  claim identical(self, Station { ..old self, fields: @fields, hands: @hands })
  claim keeps_other_fields(@fields, old @fields, field)

  // The bale starts with all of the field's weight, in the same place, and heads for the farmer's
  // side.
  claim @load() == old @load()
  claim if succeeds {
    @hands is :carrying(cargo) and cargo.from.y >= 0 and cargo.to.y < 0
  }

  // It's a bale of that crop, and is bound for where its underside just clears the top of the
  // stack.
  claim if succeeds and @hands is :carrying(cargo) {
    underside = cargo.to.y - cargo.crop.courses * course_height / 2
    old @fields.plots[field] == Planting.ripe(cargo.crop)
      and cargo.from == field_center(field)
      and cargo.time == 0
      and cargo.to.x == 0
      and underside == @stack.courses() * course_height - floor_radius + hold_gap
  }

  if @is_finished() { fail Refusal.finished }
  planting = @fields.plots[field] else fail Refusal.field_bare
  if @stack.reaches_hub() and @spare is not none { fail Refusal.spare_is_last }
  if not planting.is_ripe() { fail Refusal.not_ripe }
  if @hands != :empty { fail Refusal.hands_full }
  crop = planting.crop
  @hands = :carrying(Cargo { crop, from: field_center(field), to: held_weight(crop, @stack).at })
  @fields.clear(field)
}

// A bale of this crop, where the farmer would hold it.
pub fn held_weight(crop: Crop, stack: Stack) -> Weight {
  Weight { mass: crop.mass(), at: Point { x: 0, y: resting_y(crop, stack.courses()) + hold_gap } }
}

// Lets go of the bale that's in the farmer's hands.
pub fn Station.place(edit self) -> Landing {
  claim succeeds == old (@hands.is_holding() and (@is_steady() or not @stack.reaches_hub()))
  claim if fails { identical(self, old self) }
  claim identical(self, Station { ..old self, stack: @stack, hands: @hands })

  // Whoever waits for a steady ring never loses a bale, or lays one crooked. The ground never
  // sways.
  claim if old (@hands.is_holding() and (@is_steady() or @stack.bales.is_empty())) {
    succeeds and (result == :stacked(0) or result == :floating)
  }

  // Any other bale comes down as far aside as the stack has swung away. It stays on just if that's
  // within 36 mm of the stack's middle, and within 46 mm of where the top bale landed.
  claim if succeeds and not old @is_steady() and old @stack.bales.last() is some(beneath) {
    aside = (-old @sway()).round().to_int_clamped()
    stays_on = aside.abs() <= 36 and (aside - beneath.slip).abs() <= 46
    if stays_on { result is :stacked(slip) and slip == aside } else { result is :missed(_) }
  }

  // Only the last bale floats, and any that's stacked goes on top of those that were there.
  claim if succeeds { (result == :floating) == old @stack.reaches_hub() }
  claim if succeeds { (result == :floating) == @is_finished() }
  claim if succeeds and result == :floating { old @is_steady() }
  claim if succeeds and result is :stacked(slip) and old @hands is :carrying(cargo) {
    @stack.bales == old @stack.bales + [Bale { crop: cargo.crop, base: old @stack.courses(), slip }]
  }

  // Its weight comes down by the gap that it was held at, and is as far to the right as it slipped.
  claim if succeeds and result is :stacked(slip) {
    mass = old @hands.weight().mass
    @load().mass == old @load().mass
      and @load().moment_x == old @load().moment_x + mass * slip
      and @load().moment_y == old @load().moment_y - mass * hold_gap
  }

  claim if succeeds and result is not :stacked(_) { identical(@stack, old @stack) }
  claim if succeeds and result != :floating { @hands == :empty }

  // A bale that misses falls from the farmer's hands, and the ring loses its weight and no other.
  claim if succeeds and result is :missed(bale) {
    bale == old @hands.weight() and @load().remains_of(old @load(), [bale])
  }

  // The last one sets off from where it was held.
  claim if succeeds and result == :floating { @hands.weight() == old @hands.weight() }

  :carrying(cargo) = @hands else fail Refusal.no_bale
  if not cargo.has_arrived() { fail Refusal.no_bale }
  if @stack.reaches_hub() {
    if not @is_steady() { fail Refusal.not_steady }
    @hands = :released(Cargo { crop: cargo.crop, from: cargo.to, to: axis })
    return :floating
  }

  // The bale drops straight down, so it's off center by as far as the stack has swung away.
  is_upright = @is_steady() or @stack.bales.is_empty()
  offset = if is_upright { 0 } else { (-@sway()).round().to_int_clamped() }
  @hands = :empty
  slip = Slip.of(offset) else return :missed(cargo.weight())
  if not @stack.supports(slip) { return :missed(cargo.weight()) }
  @stack.add(cargo.crop, slip)
  :stacked(slip)
}

// Puts down the bale that's in the farmer's hands, or with empty hands picks up the spare.
pub fn Station.move_spare(edit self) {
  spec can_put_down = old (@hands.is_holding() and @spare is none)
  spec can_pick_up = old (@hands == :empty and @spare is not none)
  claim succeeds == (can_put_down or can_pick_up)
  claim if fails { identical(self, old self) }

  // No field and no stacked bale changes, and no straw is made or lost.
  claim identical(self, Station { ..old self, hands: @hands, spare: @spare })
  claim @load().mass == old @load().mass

  // A bale that's put down frees the hands at once, and its weight is then on the ground.
  claim if can_put_down and old @hands is :carrying(cargo) {
    lying = lying_weight(cargo.crop).load()
    @hands == :empty
      and @spare == cargo.crop
      and @load() == old @load().minus(cargo.weight().load()).plus(lying)
  }

  // One that's picked up sets off from where it lay, with the whole trip ahead of it.
  claim if can_pick_up {
    @spare is none
      and @hands is :carrying(cargo)
      and old @spare == cargo.crop
      and cargo.time == 0
      and cargo.weight() == old @spare_weight()
      and @load() == old @load()
  }

  match @hands {
    :released(_) => fail Refusal.finished
    :carrying(cargo) => {
      if not cargo.has_arrived() { fail Refusal.on_its_way }
      if @spare is not none { fail Refusal.spare_in_place }
      @spare = cargo.crop
      @hands = :empty
    }
    :empty => {
      crop = @spare else fail Refusal.nothing_to_move
      (from, to) = (lying_weight(crop).at, held_weight(crop, @stack).at)
      @hands = :carrying(Cargo { crop, from, to })
      @spare = none
    }
  }
}

// Lets time pass, and returns any bales that fall out of the ring.
pub fn Station.advance(edit self, frame: Frame) -> List<Weight> {
  // The stack never falls without a warning.
  claim if old @strain + frame < endurance { result.is_empty() and @stack == old @stack }
  claim @strain <= old @strain + frame
  claim if @strain > old @strain { not @is_steady() }
  claim @is_finished() == old @is_finished()

  // Neither time nor a collapse moves the spare.
  claim @spare == old @spare

  // Strain builds just while the stack is overstrained, and otherwise drains as fast.
  spec moved = (old self).moved_on(frame)
  spec gives_way = moved.is_overstrained() and old @strain + frame >= endurance
  claim result.is_empty() == not gives_way
  claim if not gives_way {
    change = if moved.is_overstrained() { frame } else { -min(frame, old @strain) }
    @strain == old @strain + change and identical(self, Station { ..moved, strain: @strain })
  }

  // A collapse takes the top third of the bales and any that's in hand, each from where it was.
  spec standing = moved.stack.bales.size - moved.stack.bales.size.ceil_div(3)
  claim if gives_way {
    identical(self, Station { ..moved, stack: @stack, hands: :empty, strain: 0 })
      and @stack.bales == moved.stack.bales[..standing]
  }

  claim if gives_way {
    top = moved.stack.bales[standing..].map(bale => bale.weight())
    result == if moved.hands == :empty { top } else { top + [moved.hands.weight()] }
  }

  // The ring loses exactly the weight that falls.
  claim @load().remains_of(moved.load(), result)

  @move_on(frame)
  strain = if @is_overstrained() { @strain + frame } else { max(@strain - frame, 0) }
  if strain >= endurance { return @collapse() }
  @strain = strain
  []
}

// The station as a frame leaves it, before the strain is reckoned.
pub fn Station.moved_on(take self, frame: Frame) -> Station {
  @move_on(frame)
  self
}

fn Station.move_on(edit self, frame: Frame) {
  claim @lots == old @lots and identical(@stack, old @stack) and @strain == old @strain
  claim every field in 0..field_count {
    @fields.plots[field] == fields.grown(old @fields.plots[field], frame)
  }

  claim @hands == old @hands.after(frame) and @spare == old @spare
  claim @clock == min(old @clock + frame, Int.max_value())

  @clock = @clock.saturating_add(frame)
  @fields.grow(frame)
  @climb(frame)
  @hands = @hands.after(frame)
}

fn Station.climb(edit self, frame: Frame) {
  stride = frame.ceil_div(4)
  @climbed = (@stack.courses() * course_height).clamp(@climbed - stride, @climbed + stride)
}

// The farmer grabs the ladder, and so drops any bale that's in hand.
fn Station.collapse(edit self) -> List<Weight> {
  claim @load().remains_of(old @load(), result)

  dropped = @hands.cargo()
  @hands = :empty
  @strain = 0
  var fallen = @stack.topple().map(bale => bale.weight())
  if dropped is some(cargo) { fallen.push(cargo.weight()) }
  fallen
}
