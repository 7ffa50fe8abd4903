// What a press on a field does.
import ./balance { Load }
import ./crops { Crop, Planting }
import ./fields { Field, Fields }
import ./forecast { forecast }
import ./station { Station }

pub type Tool = seed(Crop) | plow

pub type Move = sow(field: Field, crop: Crop) | cut(Field) | plow(Field)

pub fn Move.on(field: Field, fields: Fields, tool: Tool) -> Move {
  // Only the plow ever throws a crop away.
  claim (result is :plow(_)) == (tool == :plow)

  // A press works the field that's pressed, and sows it just when it's bare, with the chosen seed.
  claim match result {
    :sow(worked, crop) => worked == field and tool == :seed(crop) and fields.plots[field] is none
    :cut(worked) => worked == field and fields.plots[field] is not none
    :plow(worked) => worked == field
  }

  match tool {
    :plow => :plow(field)
    :seed(crop) => if fields.plots[field] is none { :sow(field, crop) } else { :cut(field) }
  }
}

// The first move toward having this crop in the field, or none: to sow it if the field is bare, and
// otherwise to plow.
pub fn Move.to_replant(field: Field, wanted: Crop?, fields: Fields) -> Move {
  if fields.plots[field] is none and wanted is some(crop) {
    :sow(field, crop)
  } else {
    :plow(field)
  }
}

pub fn Move.make(self, edit station: Station) {
  claim if fails { identical(station, old station) }
  claim if succeeds {
    match self {
      :sow(field, crop) => station.fields.plots[field] == Planting { crop }
      :cut(field) =>
        station.hands.weight() == old station.fields.weight(field) and station.hands != :empty
      :plow(field) => station.fields.plots[field] is none and station.hands == old station.hands
    }
  }

  match self {
    :sow(field, crop) => station.sow(field, crop)
    :cut(field) => station.cut(field)
    :plow(field) => station.plow(field)
  }
}

// The station as this move would leave it. A move that's refused changes nothing.
pub fn Move.made_on(self, take station: Station) -> Station {
  @make(edit station) catch _ {}
  station
}

// The load that this move leads to, once everything is ripe.
pub fn Move.outlook(self, station: Station) -> Load {
  after = @made_on(station)
  forecast(after, after.fields)
}
