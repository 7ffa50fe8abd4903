// What the load will be, if the farmer only waits.
//
// Only `is_safe_to_leave`, in safety.stet, is proved to mean that the stack will stand. The checks
// here are for choosing a hint: `bears_shift` judges loads that are still to come, and
// `stands_in_rehearsal` gives a second opinion on a ring that isn't safe to leave.
import ./balance { Load, gram_meter }
import ./crops { Crop, Planting, longest_frame }
import ./fields { Field, Fields }
import ./hands { Cargo, trip_time }
import ./stack { Stack, steady_limit }
import ./station { Station, endurance, held_weight }

// By then, every crop is ripe.
pub const longest_wait = Crop.wheat.ripens_in

// Going up or down the ladder changes the balance by less than this.
const climbing_moment = 21 * gram_meter / 10

// The station's load with these fields, `wait` milliseconds older, once any bale has arrived.
pub fn forecast(station: Station, fields: Fields, wait: Int = longest_wait) -> Load {
  claim if wait == 0 and fields == station.fields and station.hands.is_holding() {
    result == station.load()
  }

  load = station.load().minus(station.fields.load()).plus(aged(fields, wait).load())
  cargo = station.hands.cargo() else return load
  load.minus(cargo.weight().load()).plus(Cargo { ..cargo, time: trip_time }.weight().load())
}

pub fn is_steady_after(station: Station, wait: Int) -> Bool {
  forecast(station, station.fields, wait: wait).is_within(steady_limit)
}

// The forecast with this field's bale in hands that are empty now.
pub fn forecast_harvest(station: Station, field: Field, wait: Int = longest_wait) -> Load {
  var harvested = copy station.fields
  planting = harvested.plots[field].take() else return forecast(station, harvested, wait: wait)
  forecast(station, harvested, wait: wait).plus(held_weight(planting.crop, station.stack).load())
}

// Whether the stack would stand all the way from one load to the other, wherever the farmer is.
pub fn bears_shift(stack: Stack, before: Load, after: Load) -> Bool {
  furthest = Load {
    mass: 0,
    moment_x: max(before.moment_x.abs(), after.moment_x.abs()),
    moment_y: max(before.moment_y.abs(), after.moment_y.abs()) + climbing_moment,
  }

  furthest.is_within(stack.limit())
}

// Plays the wait through, frame by frame, until everything is ripe and any strain has told. Returns
// the station as that leaves it, unless a bale falls on the way.
pub fn rehearse_waiting(take station: Station) -> Station? {
  for _ in 0..=longest_wait + endurance by longest_frame {
    if not station.advance(longest_frame).is_empty() { return none }
  }

  station
}

// This is less cautious than `is_safe_to_leave`, but it costs more and goes by just one frame rate.
pub fn stands_in_rehearsal(take station: Station) -> Bool { rehearse_waiting(station) is not none }

fn aged(take fields: Fields, wait: Int) -> Fields {
  claim if wait == 0 { result == old fields }

  for edit plot in fields.plots {
    planting = plot else continue
    plot = Planting { ..planting, age: planting.age + min(wait, planting.time_left()) }
  }

  fields
}
