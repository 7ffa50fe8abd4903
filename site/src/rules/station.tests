import ./balance { gram_meter }
import ./games
import ./positions { meadow_ring, no_landmarks, pass, ripe_with }

// Only this module can put a station together from its parts.
pub fn assembled(
  lots: Lots,
  fields: Fields,
  stack: Stack,
  hands: Hands = :empty,
  spare: Crop? = none,
  climbed: Int = 0,
) -> Station {
  Station { lots, fields, stack, hands, spare, climbed }
}

// The strains below are worked out for frames of this length.
fn fetch(edit station: Station, field: Field) {
  station.cut(field)
  _ = pass(edit station, 1s, frame: 125)
}

test "a cut crop's weight crosses the ring, and takes the pin with it" {
  // The ring, the farmer and the barley weigh 794 g. The farmer's 4 g are at (-85, -495).
  var station = meadow_ring(ripe_with(:barley, [4]))
  expect station.pin() == Pin { x: -429, y: 54_181 }
  station.cut(4)
  _ = pass(edit station, 500ms)
  expect station.hands.cargo()?.weight() == Weight { mass: 90 * gram, at: Point { x: 0, y: 6 } }
  _ = pass(edit station, 500ms)
  expect station.pin() == Pin { x: -429, y: -57_922 }
  expect station.place() == :stacked(0)
  expect station.pin() == Pin { x: -429, y: -59_056 }
}

test "a move that can't be made says why" {
  var station = meadow_ring(ripe_with(:oats, [0, 8]))
  expect station.sow(0, :wheat) fails Refusal.field_in_use
  expect station.cut(1) fails Refusal.field_bare
  expect station.plow(1) fails Refusal.field_bare
  expect station.place() fails Refusal.no_bale
  station.sow(1, :wheat)
  expect station.cut(1) fails Refusal.not_ripe
  station.cut(0)
  expect station.cut(8) fails Refusal.hands_full
  expect station.place() fails Refusal.no_bale
}

// Two bales are stacked and a third is in hand, with nothing growing: 158 g·m against a limit
// of 154.
fn overloaded() -> Station {
  var station = meadow_ring(ripe_with(:wheat, [0, 4, 8]))
  for field in [0, 8] {
    fetch(edit station, field)
    while station.sway().abs() > 0.4 { _ = station.advance(5) }
    _ = station.place()
  }

  fetch(edit station, 4)
  station
}

test "an overstrained stack lasts four seconds, and then drops its top and the bale in hand" {
  var station = overloaded()
  expect station.is_overstrained() and station.strain == 125
  expect pass(edit station, 3750ms) == 0
  expect pass(edit station, 125ms) == 2
  expect station.stack.courses() == 4 and station.hands == :empty
  expect station.load().mass == (700 + 4 + 120) * gram
  expect pass(edit station, 60s) == 0
  expect station.climbed == 56
}

test "a collapse lets go of the top bale and the one in hand, each from where it was" {
  var station = overloaded()
  _ = pass(edit station, 3750ms)
  expect station.advance(125) == [
    Weight { mass: 120 * gram, at: Point { x: 0, y: -436 } },
    Weight { mass: 120 * gram, at: Point { x: 0, y: -370 } },
  ]
}

test "strain drains as fast as it built, once the pin is back inside" {
  // The barley takes off 3 g·m a second, so it needs 1.1 seconds for the 3.3 that are too many.
  var station = overloaded()
  station.sow(4, :barley)
  var strains = List<Int>()
  for _ in 0..5 {
    _ = pass(edit station, 500ms, frame: 125)
    strains.push(station.strain)
  }

  expect strains == [625, 1125, 625, 125, 0]
}

test "barley that's sown in time saves the stack" {
  var station = overloaded()
  station.sow(4, :barley)
  expect pass(edit station, 60s) == 0
  expect station.strain == 0
}

test "on a loping ring, a bale lands to the left if the stack has swung to the right" {
  var station = overloaded()
  while not 19.5 < station.sway() < 20.5 { _ = station.advance(5) }
  expect station.place() == :stacked(-20)
  expect station.stack.limit() == (170 - 24 - 10) * gram_meter
}

test "a bale misses a stack that has swung too far, and its weight is gone" {
  var station = overloaded()
  while station.sway().abs() < 37.0 { _ = station.advance(5) }
  expect station.place() is :missed(_)
  expect station.load().mass == (700 + 4 + 240) * gram
}

// Four bales of wheat are stacked, and a fifth is in hand. Only the top one has slipped.
fn holding_over(top_slip: Slip, fields: Fields = Fields {}) -> Station {
  var stack = Stack()
  for slip in [0, 0, 0, top_slip] { stack.add(:wheat, slip) }
  cargo = Cargo { crop: :wheat, from: axis, to: held_weight(:wheat, stack).at, time: 1000 }
  assembled(no_landmarks, fields, stack, hands: :carrying(cargo))
}

test "a hasty bale stays on within 46 mm of the one beneath, and 36 mm of the stack's middle" {
  (aside, stays_on) = each((14, true), (15, false), (-36, true), (-37, false))
  right = each(1, -1)
  var station = holding_over(-32 * right)
  while station.sway().round() != F64(-aside * right) { expect station.advance(1).is_empty() }
  (bales, bale) = (copy station.stack.bales, station.hands.weight())
  landing = station.place()
  if stays_on {
    expect landing == :stacked(aside * right) and station.stack.bales[..4] == bales
  } else {
    expect landing == :missed(bale) and station.stack.bales == bales
  }

  expect station.hands == :empty
}

test "on a steady ring a bale lands square, even on one that has slipped as far as can be" {
  var station = holding_over(each(36, -36), fields: ripe_with(:wheat, [2, 3, 5, 6]))
  expect station.is_steady() and station.place() == :stacked(0)
}

test "a plow takes one crop's weight out of the ring, ripe or not" {
  var station = meadow_ring(ripe_with(:oats, [0, 8]))
  station.sow(4, :wheat)
  _ = pass(edit station, 2s)
  station.plow(8)
  expect station.fields.weights().map(weight => weight.mass / gram) == [60, 0, 0, 0, 10, 0, 0, 0, 0]
  station.plow(4)
  expect station.load().mass == (700 + 4 + 60) * gram and station.hands == :empty
}

test "a bale is held 10 mm above the stack" {
  // Eight courses reach from -520 to -408, and half a bale of wheat is 28 mm.
  expect overloaded().hands.weight() == Weight { mass: 120 * gram, at: Point { x: 0, y: -370 } }
}

test "a bale that's put down weighs on the ground, and comes back as the same crop" {
  var station = meadow_ring(ripe_with(:barley, [4]))
  fetch(edit station, 4)
  station.move_spare()
  expect station.hands == :empty and station.spare == Crop.barley

  // The barley's 90 g are at (-124, -483), and the farmer's 4 g at (-85, -495), of 794 g in all.
  expect station.pin() == Pin { x: -14_484, y: -57_242 }
  station.move_spare()
  expect station.spare is none and station.pin() == Pin { x: -14_484, y: -57_242 }
  _ = pass(edit station, 875ms)
  expect station.place() fails Refusal.no_bale
  _ = pass(edit station, 125ms)
  expect station.place() == :stacked(0)
  expect station.stack.bales == [Bale { crop: :barley, base: 0, slip: 0 }]
}

test "a bale that can't be put down or picked up says why" {
  var station = meadow_ring(ripe_with(:oats, [0, 8]))
  expect station.move_spare() fails Refusal.nothing_to_move
  station.cut(0)
  expect station.move_spare() fails Refusal.on_its_way
  _ = pass(edit station, 1s)
  station.move_spare()
  station.move_spare()
  expect station.move_spare() fails Refusal.on_its_way
  _ = pass(edit station, 1s)
  station.move_spare()
  fetch(edit station, 8)
  expect station.move_spare() fails Refusal.spare_in_place
}

test "a collapse leaves the spare lying, but takes one that has just been picked up" {
  (is_picked_up, fallen, spare) = each<(Bool, Int, Crop?)>((false, 1, Crop.wheat), (true, 2, none))
  var station = overloaded()
  station.move_spare()
  expect pass(edit station, 3750ms) == 0
  if is_picked_up { station.move_spare() }
  expect pass(edit station, 125ms) == fallen
  expect station.spare == spare and station.hands == :empty
}

test "no field can be cut for the last bale while there's a spare, which floats instead" {
  (game, second) = each((games.wheat_left_over, 185), (games.oats_left_over, 134))
  var station = game.at(1s * second)
  expect station.fields.plots[0]?.is_ripe() == true
  expect station.cut(0) fails Refusal.spare_is_last
  station.plow(0)
  station.sow(0, :oats)
  expect station.cut(0) fails Refusal.spare_is_last
  expect game.then("{second}:d {second + 1}:_").at(1s * (second + 1)).is_finished()
}

test "the last bale can be cut if there's no spare, but not another once it's been put down" {
  game = games.two_bare_fields.then(
    "158:w7o1 182:p4 183:w4 187:p2 188:w2 207:_ 208:9 209:w9 210:p6 211:w6 228:_ 229:1 230:d"
  )
  var station = game.at(230s)
  expect station.cut(2) fails Refusal.spare_is_last
  expect game.then("230:do1 233:_").at(233s).is_finished()
}
