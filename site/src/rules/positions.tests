// Positions for tests to start from, and the way that they let time pass.
import random
import ./crops { Crop, Frame, Planting, longest_frame }
import ./fields { Field, Fields, field_count }
import ./layout { Layout, Lots }
import ./logbook { RingNumber }
import ./moves { Move }
import ./order { Order }
import ./stack { Stack, course_height }
import ./station { Station, assembled }

// Returns how many bales fell. The last frame is cut short, if it has to be.
pub fn pass(edit station: Station, time: Duration, frame: Frame = longest_frame) -> Int {
  var fallen = 0
  for gone in 0..time.ms() by frame { fallen += station.advance(min(frame, time.ms() - gone)).size }
  fallen
}

// In half a minute, every crop has ripened and any strain has had time to tell.
pub fn falls_if_left(take station: Station) -> Bool {
  for _ in 0..4 * 30 {
    if not station.advance(250).is_empty() { return true }
  }

  false
}

pub const no_landmarks = Lots { landmarks: [:meadow; 6] }

pub fn meadow_ring(fields: Fields) -> Station { Station(Layout { lots: no_landmarks, fields }) }

// The same ripe crop in each of these fields, and the others bare.
pub fn ripe_with(crop: Crop, ripe: [Field]) -> Fields {
  var fields = Fields {}
  for field in ripe { fields.plots[field] = Planting.ripe(crop) }
  fields
}

// The seed of these crops, from the farmer's left.
pub fn sown_with(crops: [Crop]) -> Fields {
  var fields = Fields {}
  for field, crop in crops { fields.plots[field] = Planting { crop } }
  fields
}

pub type Blunder = work(Move) | hurry(Field) | dawdle(frames: u8) | move_spare

pub fn commit(edit station: Station, blunder: Blunder) {
  match blunder {
    :work(move) => move.make(edit station)
    :move_spare => station.move_spare()
    :dawdle(frames) => _ = pass(edit station, 250ms * Int(frames))
    :hurry(field) => {
      station.cut(field)
      station.sow(field, :wheat)
      _ = pass(edit station, 1s)
      _ = station.place()
    }
  }
}

// Fields have been cut and sown at random, and each bale set the moment that it arrived.
pub fn after_haste(number: Int, moves: Int) -> Station {
  var station = Station(Layout.numbered(number))
  var dice = random.new(number)
  for _ in 0..moves {
    field = dice.below(field_count)
    for blunder in [Blunder.hurry(field), :work(:sow(field, Crop.all[dice.below(3)])), :dawdle(3)] {
      commit(edit station, blunder) catch _ {}
    }
  }

  station
}

// Like `after_haste`, but only the crop that the order wants has been cut.
pub fn after_orderly_haste(ring: RingNumber, moves: Int) -> Station {
  var station = Station(Layout.numbered(ring)), dice = random.new(ring)
  order = Order.numbered(ring)
  for _ in 0..moves {
    field = dice.below(field_count)
    if station.fields.plots[field]?.crop == order.next_crop(station.stack) {
      commit(edit station, :hurry(field)) catch _ {}
    }

    commit(edit station, :work(:sow(field, Crop.all[dice.below(3)]))) catch _ {}
    _ = pass(edit station, 1750ms)
  }

  station
}

// The farmer may have another bale in hand too.
pub fn after_haste_with_a_spare(ring: RingNumber, is_orderly: Bool) -> Station {
  var station = if is_orderly {
    after_orderly_haste(ring, 10 + ring % 150)
  } else {
    after_haste(ring, 25 + ring % 40)
  }

  for _ in 0..=ring % 2 {
    field = station.fields.plots.find_last_where(plot => plot?.is_ripe() else false) else break
    for blunder in [Blunder.work(:cut(field)), :dawdle(4), :move_spare] {
      commit(edit station, blunder) catch _ {}
    }
  }

  station
}

// A tall stack that's on order, under a sky that was sown at random and only has to hold it up for
// now. There may be a spare, and a bale on its way. No bale has slipped further than `most_slip`.
pub fn drawn_position(ring: RingNumber, seed: Int, most_slip: Int) -> Station {
  var dice = random.new(seed), stack = Stack()
  height = 16 + dice.below(15)
  for crop in Order.numbered(ring).crops() {
    if stack.courses() < height { stack.add(crop, dice.below(2 * most_slip + 1) - most_slip) }
  }

  loop {
    var fields = Fields {}
    for edit plot in fields.plots {
      crop = Crop.all[dice.below(3)]
      plot = match dice.below(8) {
        0 => none
        1 => Planting { crop, age: dice.below(crop.ripens_in) }
        else => Planting.ripe(crop)
      }
    }

    (lots, spare) = (Layout.numbered(ring).lots, Crop.all.get(dice.below(6)))
    var station =
      assembled(lots, fields, stack, spare: spare, climbed: stack.courses() * course_height)
    if dice.below(3) == 0 {
      station.cut(dice.below(field_count)) catch _ {}
    }

    if not station.is_overstrained() { return station }
  }
}
