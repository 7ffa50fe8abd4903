// The terms in which each step of the patient plan says what it needs and what it leaves.
part of patience

// Nothing is growing, moving or straining, and the stack is plumb.
spec fn is_at_rest(station: Station) -> Bool {
  station.hands == :empty and is_sound(station) and is_grown(station.fields)
}

// The plan never cuts a wrong bale, and so never leaves a spare.
spec fn is_sound(station: Station) -> Bool {
  station.strain == 0 and station.stack.crookedness() == 0 and station.spare is none
}

spec fn is_grown(fields: Fields) -> Bool {
  every field in 0..field_count { time_left(fields, field) == 0 }
}

spec fn is_trimmed(station: Station) -> Bool {
  -16_200_000 <= resting_load(station).moment_x <= 16_200_000
}

spec fn is_free(fields: Fields, source: Field) -> Bool {
  (source == 0 or source == 8) and fields.plots[source] is none
}

// Until the first stage is planted, nothing makes up for the landmarks.
spec fn lowest_moment(stage: Stage) -> Int {
  if stage == 0 { -47 * gram_meter } else { -leeway - 2 * gram_meter }
}

spec fn is_ready(station: Station, source: Field, stage: Stage) -> Bool {
  is_at_rest(station)
    and is_trimmed(station)
    and is_free(station.fields, source)
    and has_sky(station.fields, stage)
    and resting_load(station).moment_y >= lowest_moment(stage)
}

spec fn is_between_bales(station: Station, source: Field, stage: Stage) -> Bool {
  is_ready(station, source, stage) and resting_load(station).moment_y <= leeway
}

// The seven fields overhead weigh what they should at this stage.
spec fn has_sky(fields: Fields, stage: Int) -> Bool {
  oats = Crop.oats.mass()
  wheat = Crop.wheat.mass()
  fields.mass(3) == (if stage >= 2 { wheat } else if stage == 1 { oats } else { 0 })
    and fields.mass(2) == (if stage >= 4 { wheat } else if stage == 3 { oats } else { 0 })
    and fields.mass(4) == (if stage >= 5 { wheat } else { 0 })
    and fields.mass(1) == (if stage >= 6 { wheat } else { 0 })
    and fields.mass(5) == fields.mass(3)
    and fields.mass(6) == fields.mass(2)
    and fields.mass(7) == fields.mass(1)
}

// Half the width of a square of moments that fits inside a plumb stack's limit.
spec fn safe_moment(station: Station) -> Int { 119_000_000 - 1_400_000 * station.stack.courses() }

// It leaves room for the farmer's weight, at either end of the ladder.
spec fn is_safe(station: Station, x: Int, y: Int) -> Bool {
  most = safe_moment(station)
  340_000 - most <= x <= most and 1_980_000 - most <= y <= most - 100_000
}

// Whether the resting load would be safe with this mass in the field.
spec fn is_safe_with(station: Station, field: Field, mass: Int) -> Bool {
  gain = mass - station.fields.mass(field)
  x = resting_load(station).moment_x + gain * field_center(field).x
  y = resting_load(station).moment_y + gain * field_center(field).y
  is_safe(station, x, y)
}

// Whether the load would be safe with these fields and hands.
spec fn is_safe_later(station: Station, fields: Fields, hands: Hands) -> Bool {
  load =
    station.lots.load().plus(fields.load()).plus(station.stack.load()).plus(hands.weight().load())
  is_safe(station, load.moment_x, load.moment_y)
}

// The farmer's place on the ladder and the clock don't count.
spec fn only_fields_differ(now: Station, before: Station) -> Bool {
  now.lots == before.lots
    and identical(now.stack, before.stack)
    and now.hands == before.hands
    and now.spare == before.spare
    and now.strain == before.strain
}

spec fn has_only_ripened(now: Station, before: Station) -> Bool {
  only_fields_differ(now, before)
    and (now.fields == before.fields or not is_grown(before.fields))
    and every field in 0..field_count {
      (now.fields.plots[field] is none) == (before.fields.plots[field] is none)
    }
}

spec fn is_raising(now: Station, before: Station, field: Field, crop: Crop) -> Bool {
  only_fields_differ(now, before)
    and now.fields.plots[field] is some(planting)
    and planting.crop == crop
    and every other in 0..field_count {
      other == field or now.fields.plots[other] == before.fields.plots[other]
    }
}

spec fn has_raised(now: Station, before: Station, field: Field, crop: Crop) -> Bool {
  is_raising(now, before, field, crop) and time_left(now.fields, field) == 0
}

// A floating bale of anything but oats could be too much for a stack of 33 courses.
spec fn can_use(station: Station, crop: Crop) -> Bool {
  crop == :oats or not station.stack.reaches_hub()
}

spec fn is_hauling(station: Station) -> Bool {
  is_sound(station)
    and is_grown(station.fields)
    and is_trimmed(station)
    and station.hands is :carrying(cargo)
    and -leeway <= moment_with_bale(station, cargo.crop) <= leeway
    and can_use(station, cargo.crop)
    and cargo.from.y == 0
    and cargo.from.x.abs() == 500
}

spec fn is_same_haul(now: Station, before: Station) -> Bool {
  now.lots == before.lots
    and identical(now.stack, before.stack)
    and now.fields == before.fields
    and now.strain == 0
    and now.spare is none
    and now.hands is :carrying(cargo)
    and before.hands is :carrying(first)
    and cargo.crop == first.crop
    and cargo.from == first.from
    and cargo.to == first.to
}

// A load that's safe with a field bare, and with it ripe, is safe all the while that it grows.
proof fn growing_is_safe(station: Station, later: Fields, field: Field, crop: Crop) {
  require is_safe_with(station, field, 0) and is_safe_with(station, field, crop.mass())
  require 0 <= later.mass(field) <= crop.mass()
  require every other in 0..field_count {
    other == field or later.plots[other] == station.fields.plots[other]
  }

  claim is_safe_later(station, later, :empty)
}

// A bale comes from a level field, so it pulls aside no more than that did, and down no more than
// it will when it's held.
proof fn hauling_is_safe(station: Station, hands: Hands) {
  require is_hauling(station)
  require station.hands is :carrying(first)
    and hands is :carrying(cargo)
    and cargo == Cargo { ..first, time: cargo.time }

  claim is_safe_later(station, station.fields, hands)

  if hands is :carrying(cargo) {
    (bale, held) = (cargo.weight().load(), held_weight(cargo.crop, station.stack).load())
    prove held.moment_y <= bale.moment_y <= 0
  }
}

proof fn safe_is_not_overstrained(station: Station) {
  require station.stack.crookedness() == 0 and station.spare is none
  require is_safe_later(station, station.fields, station.hands)

  claim not station.is_overstrained()
}

// It only just is, for 33 courses and the heaviest buildings.
proof fn full_sky_is_enough(station: Station, crop: Crop) {
  require has_sky(station.fields, last_stage) and can_use(station, crop)

  claim moment_with_bale(station, crop) >= -leeway

  // The sky pulls by this much, against up to 46.2 gram-meters of buildings and the tower's share.
  prove station.fields.load().moment_y == 301_680_000
  prove station.stack.load().moment_y + held_weight(crop, station.stack).load().moment_y
    >= -288_480_000
}
