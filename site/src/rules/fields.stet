// The nine fields that arch over the farmer's head.
import ./balance { Point, Weight }
import ./crops { Frame, Planting }

pub const field_count = 9

// Fields are numbered from the farmer's left, so 4 is straight overhead.
pub type Field = Int where 0 <= it < field_count

// The ring has sixteen equal sectors, and a crop's weight sits 500 mm from the hub.
pub table field_center(field: Field) -> Point {
  0    => Point { x: -500, y: 0 }
  1    => Point { x: -462, y: 191 }
  2    => Point { x: -354, y: 354 }
  3    => Point { x: -191, y: 462 }
  4    => Point { x: 0, y: 500 }
  5    => Point { x: 191, y: 462 }
  6    => Point { x: 354, y: 354 }
  7    => Point { x: 462, y: 191 }
  else => Point { x: 500, y: 0 }
}

// A bare field has no planting.
pub data Fields { plots: [Planting?; field_count] = [none; field_count] }

pub fn Fields.mass(self, field: Field) -> Int {
  if @plots[field] is some(planting) { planting.mass() } else { 0 }
}

pub fn Fields.weights(self) -> List<Weight> {
  List.filled_by(field_count, field => Weight { mass: @mass(field), at: field_center(field) })
}

pub fn Fields.grow(edit self, frame: Frame) {
  claim every field in 0..field_count { @plots[field] == grown(old @plots[field], frame) }

  for edit plot in @plots { plot = grown(plot, frame) }
}

pub fn grown(plot: Planting?, frame: Frame) -> Planting? { (try plot).after(frame) }
