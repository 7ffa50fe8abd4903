// What the load will be, if the farmer only waits.
import ./balance { Load }
import ./crops { Crop, Planting }
import ./fields { Fields }
import ./hands { Cargo, trip_time }
import ./station { Station }

// By then, every crop is ripe.
pub const longest_wait = Crop.wheat.ripens_in

// The station's load with these fields, `wait` milliseconds older, once any bale has arrived.
pub fn forecast(station: Station, fields: Fields, wait: Int = longest_wait) -> Load {
  claim if wait == 0 and fields == station.fields and station.hands.is_holding() {
    result == station.load()
  }

  load = station.load().minus(station.fields.load()).plus(aged(fields, wait).load())
  cargo = station.hands.cargo() else return load
  load.minus(cargo.weight().load()).plus(Cargo { ..cargo, time: trip_time }.weight().load())
}

fn aged(take fields: Fields, wait: Int) -> Fields {
  claim if wait == 0 { result == old fields }

  for edit plot in fields.plots {
    planting = plot else continue
    plot = Planting { ..planting, age: planting.age + min(wait, planting.time_left()) }
  }

  fields
}
