// The nine fields that arch over the farmer's head.
import ./balance { Load, Point, Weight }
import ./crops { Crop, Frame, Planting }

pub const field_count = 9

// Fields are numbered from the farmer's left, so 4 is straight overhead.
pub type Field = Int where 0 <= it < field_count

// The two at the ends are level with the hub, and so pull only sideways.
pub const left_level_field = 0
pub const right_level_field = field_count - 1

// The ring has sixteen equal sectors, and a crop's weight sits 500 mm from the hub.
pub table field_center(field: Field) -> Point {
  0    => Point { x: -500, y: 0 }
  1    => Point { x: -462, y: 191 }
  2    => Point { x: -354, y: 354 }
  3    => Point { x: -191, y: 462 }
  4    => Point { x: 0, y: 500 }
  5    => Point { x: 191, y: 462 }
  6    => Point { x: 354, y: 354 }
  7    => Point { x: 462, y: 191 }
  else => Point { x: 500, y: 0 }
}

// A bare field has no planting.
pub data Fields { plots: [Planting?; field_count] = [none; field_count] }

pub fn Fields.mass(self, field: Field) -> Int {
  if @plots[field] is some(planting) { planting.mass() } else { 0 }
}

pub fn Fields.weight(self, field: Field) -> Weight {
  Weight { mass: @mass(field), at: field_center(field) }
}

pub fn Fields.weights(self) -> List<Weight> { List.filled_by(field_count, field => @weight(field)) }

// This has no loop, which keeps proofs about a change to one field down to plain arithmetic.
pub fn Fields.load(self) -> Load {
  @weight(4).load().plus(@pair(0)).plus(@pair(1)).plus(@pair(2)).plus(@pair(3))
}

// The load of a field on the left, and of its mirror image on the right.
fn Fields.pair(self, left: Field) -> Load { @weight(left).load().plus(@weight(8 - left).load()) }

pub proof fn load_counts_every_field(fields: Fields) {
  claim fields.load().is_of(fields.weights())

  prove fields.weights() == [
    fields.weight(0), fields.weight(1), fields.weight(2), fields.weight(3), fields.weight(4),
    fields.weight(5), fields.weight(6), fields.weight(7), fields.weight(8),
  ]
}

pub fn Fields.sow(edit self, field: Field, crop: Crop) {
  require @plots[field] is none

  // Seed weighs nothing.
  claim @load() == old @load()

  @plots[field] = Planting { crop }
}

pub fn Fields.clear(edit self, field: Field) {
  claim @load().plus(old @weight(field).load()) == old @load()

  @plots[field] = none
}

pub fn Fields.grow(edit self, frame: Frame) {
  claim every field in 0..field_count { @plots[field] == grown(old @plots[field], frame) }

  // The ring feels a crop's weight all the while that it grows, and not just once it's ripe.
  claim every field in 0..field_count {
    (now, before) = (@weight(field).mass, old @weight(field).mass)
    is_growing = old @plots[field] is some(planting) and not planting.is_ripe()
    if is_growing { now > before } else { now == before }
  }

  for edit plot in @plots { plot = grown(plot, frame) }
}

pub fn grown(plot: Planting?, frame: Frame) -> Planting? { (try plot).after(frame) }
