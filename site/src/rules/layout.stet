// How a ring starts: what stands on the farmer's side of it, and what's already sown.
import random
import ./balance { Load, Point, Weight, gram }
import ./crops { Crop, Planting }
import ./fields { Fields, field_count }

pub table Landmark | grams: Int {
  meadow           | 0
  orchard          | 5
  cottage          | 10
  windmill         | 15
  pond             | 20
  barn             | 30
  silo             | 50
}

// Three lots lie to each side of the tower's yard. They're numbered from the farmer's left.
pub const lot_count = 6
pub type Lot = Int where 0 <= it < lot_count

pub table lot_center(lot: Lot) -> Point {
  0    => Point { x: -462, y: -191 }
  1    => Point { x: -354, y: -354 }
  2    => Point { x: -191, y: -462 }
  3    => Point { x: 191, y: -462 }
  4    => Point { x: 354, y: -354 }
  else => Point { x: 462, y: -191 }
}

// The fields can make up for this much besides the tower, wherever it stands (see patience.stet).
const most_landmark_grams = 100

pub data Lots { landmarks: [Landmark; lot_count] }
  where total_grams(landmarks) <= most_landmark_grams

fn total_grams(landmarks: [Landmark]) -> Int { landmarks.sum(landmark => landmark.grams) }

pub fn Lots.weights(self) -> List<Weight> {
  List.filled_by(lot_count, lot => Weight {
    mass: @landmarks[lot].grams * gram,
    at: lot_center(lot),
  })
}

pub fn Lots.load(self) -> Load {
  // No lot is more than 462 mm from the hub along either axis.
  spec most = most_landmark_grams * gram * 462
  claim -most <= result.moment_x <= most and -most <= result.moment_y <= 0
  claim 0 <= result.mass <= most_landmark_grams * gram

  Load.of(@weights())
}

pub data Layout { lots: Lots, fields: Fields }

// The same number always gives the same ring, so that times can be compared.
pub fn Layout.numbered(number: Int) -> Layout {
  if number == 1 { return first_ring() }
  var dice = random.new(number)
  Layout { lots: scattered_lots(edit dice), fields: scattered_fields(edit dice) }
}

// It starts in balance, with oats to cut and barley on the way.
fn first_ring() -> Layout {
  var fields = Fields {}
  fields.plots[0] = Planting.ripe(:oats)
  fields.plots[4] = Planting { crop: :barley, age: 6000 }
  fields.plots[8] = Planting.ripe(:oats)
  Layout {
    lots: Lots { landmarks: [:orchard, :windmill, :barn, :cottage, :pond, :orchard] },
    fields,
  }
}

fn scattered_lots(edit dice: random.Rng) -> Lots {
  var landmarks = [Landmark.meadow; lot_count]
  var choices = Landmark.all.filter(landmark => landmark != :meadow) + [Landmark.orchard]
  dice.shuffle(edit choices)
  for lot in 0..lot_count {
    if total_grams(landmarks) + choices[lot].grams <= most_landmark_grams {
      landmarks[lot] = choices[lot]
    }
  }

  dice.shuffle(edit landmarks)
  Lots { landmarks }
}

fn scattered_fields(edit dice: random.Rng) -> Fields {
  var fields = Fields {}
  for _ in 0..4 {
    crop = Crop.all[dice.below(Crop.all.size)]
    age = min(dice.below(2 * crop.ripens_in), crop.ripens_in)
    fields.plots[dice.below(field_count)] = Planting { crop, age }
  }

  fields
}
