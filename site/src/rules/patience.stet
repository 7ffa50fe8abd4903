// On every starting layout, any order can be filled with patient planting, and no bale lost. This
// file proves that by playing.
//
// The patient farmer does one thing at a time. Every bale comes from the level field on the ring's
// heavier side, and the level field opposite trims the balance. Before any bale that would make the
// farmer's side too heavy, more stages of the sky are planted.
import ./balance { Load, gram_meter }
import ./crops { Crop, Frame }
import ./fields { Field, Fields, field_center, field_count, grown }
import ./hands { Cargo, Hands }
import ./layout { Layout }
import ./order { Order }
import ./stack { Bale, summit }
import ./station { Station, held_weight }

part patience_terms

// A browser's frames vary, and so does a person's pace. The prover knows nothing about this port's
// answers but their types, so the claims hold for every sequence of them.
pub port Frames {
  next() -> Frame

  // How many go by before the farmer's next move.
  hesitation() -> Size
}

pub fn finish_patiently(layout: Layout, order: Order) -> Station {
  claim succeeds and result.is_finished() and result.lots == layout.lots
  claim succeeds and order.is_kept_by(result.stack)
  claim terminates

  // The plan would panic if a bale fell or missed, so none does.
  claim never panics

  var station = Station(layout)
  source = prepare(edit station)
  var stage: Stage = 0
  while not station.is_finished() {
    invariant station.is_finished() or is_between_bales(station, source, stage)
    invariant order.is_kept_by(station.stack)
    decreases if station.is_finished() { 0 } else { summit + 4 - station.stack.courses() }

    // The floating bale may be any crop, and oats are the lightest.
    crop = order.next_crop(station.stack) else Crop.oats
    stage = make_up_for(edit station, crop, source, stage)
    add_bale(edit station, crop, source)
  }

  station
}

// How heavy either side may be when a bale is set. It leaves room for the farmer's own weight, and
// for a ring that's a little heavier to the left or right.
const leeway = 33 * gram_meter

const last_stage = 6
type Stage = Int where 0 <= it <= last_stage

// What comes after each stage, in this field and in its mirror image. Each adds 42 to 60
// gram-meters.
table next_planting(stage: Stage) -> (Field, Crop) {
  0    => (3, :oats)
  1    => (3, :wheat)
  2    => (2, :oats)
  3    => (2, :wheat)
  4    => (4, :wheat)
  else => (1, :wheat)
}

// The load of all but the farmer and any bale in hand.
fn resting_load(station: Station) -> Load {
  station.lots.load().plus(station.fields.load()).plus(station.stack.load())
}

fn moment_with_bale(station: Station, crop: Crop) -> Int {
  resting_load(station).moment_y + held_weight(crop, station.stack).load().moment_y
}

// Clears the fields and trims the ring. Returns the field that the bales will come from.
fn prepare(edit station: Station) -> Field {
  proved require station.stack.bales.is_empty() and station.hands == :empty and is_sound(station)

  claim succeeds and is_between_bales(station, result, 0) and station.stack.bales.is_empty()

  plow_all(edit station)
  lean = station.lots.load().moment_x
  source: Field = if lean < 0 { 0 } else { 8 }
  if lean.abs() > 15 * gram_meter { raise(edit station, 8 - source, :oats) }
  source
}

fn plow_all(edit station: Station) {
  proved require station.stack.bales.is_empty() and station.hands == :empty and is_sound(station)

  claim succeeds and only_fields_differ(station, old station)
  claim every field in 0..field_count { station.fields.plots[field] is none }

  for field in 0..field_count {
    hesitate(edit station)
    if station.fields.plots[field] is not none { station.plow(field) }
  }
}

// Plants the sky until it can balance a bale of this crop. Returns the stage that it's then at.
fn make_up_for(edit station: Station, crop: Crop, source: Field, planted: Stage) -> Stage {
  proved require is_between_bales(station, source, planted) and can_use(station, crop)

  claim succeeds and is_ready(station, source, result) and only_fields_differ(station, old station)
  claim -leeway <= moment_with_bale(station, crop) <= leeway

  var stage = planted
  while stage < last_stage and moment_with_bale(station, crop) < -leeway {
    invariant is_ready(station, source, stage) and only_fields_differ(station, old station)
    invariant moment_with_bale(station, crop) <= leeway
    decreases last_stage - stage

    plant_sky(edit station, stage)
    stage += 1
  }

  proof if stage == last_stage { full_sky_is_enough(station, crop) }
  stage
}

fn plant_sky(edit station: Station, stage: Stage) {
  proved require stage < last_stage and is_at_rest(station) and has_sky(station.fields, stage)
  proved require is_trimmed(station) and lowest_moment(stage) <= resting_load(station).moment_y
  proved require resting_load(station).moment_y + 61 * gram_meter <= safe_moment(station)

  claim succeeds and is_at_rest(station) and only_fields_differ(station, old station)
  claim has_sky(station.fields, stage + 1)
  claim station.fields.plots[0] == old station.fields.plots[0]
  claim station.fields.plots[8] == old station.fields.plots[8]
  claim station.fields.load().moment_x == old station.fields.load().moment_x

  (field, crop) = next_planting(stage)
  replant(edit station, field, crop)
  if field != 4 { replant(edit station, 8 - field, crop) }
}

fn replant(edit station: Station, field: Field, crop: Crop) {
  proved require is_at_rest(station) and is_safe_later(station, station.fields, :empty)
  proved require is_safe_with(station, field, 0) and is_safe_with(station, field, crop.mass())

  claim succeeds and has_raised(station, old station, field, crop)

  hesitate(edit station)
  if station.fields.plots[field] is not none { station.plow(field) }
  raise(edit station, field, crop)
}

// Sows a bare field, and waits for it to ripen.
fn raise(edit station: Station, field: Field, crop: Crop) {
  proved require is_at_rest(station) and station.fields.plots[field] is none
  proved require is_safe_with(station, field, 0) and is_safe_with(station, field, crop.mass())

  claim succeeds and has_raised(station, old station, field, crop)

  hesitate(edit station)
  station.sow(field, crop)
  while time_left(station.fields, field) > 0 {
    invariant is_raising(station, old station, field, crop)
    decreases time_left(station.fields, field)

    frame = Frames.next()
    proof growing_is_safe(old station, station.moved_on(frame).fields, field, crop)
    wait(edit station, frame)
  }
}

fn time_left(fields: Fields, field: Field) -> Int { fields.plots[field]?.time_left() else 0 }

fn add_bale(edit station: Station, crop: Crop, source: Field) {
  proved require is_at_rest(station) and is_trimmed(station) and is_free(station.fields, source)
  proved require -leeway <= moment_with_bale(station, crop) <= leeway
  proved require can_use(station, crop)

  claim succeeds and station.lots == old station.lots and station.fields == old station.fields
  claim if old station.stack.reaches_hub() {
    station.is_finished() and identical(station.stack, old station.stack)
  } else {
    bale = Bale { crop, base: old station.stack.courses(), slip: 0 }
    is_at_rest(station) and station.stack.bales == old station.stack.bales + [bale]
  }

  raise(edit station, source, crop)
  hesitate(edit station)
  station.cut(source)
  prove station.fields == old station.fields
  haul(edit station)
  hesitate(edit station)
  prove station.hands.weight() == held_weight(crop, station.stack)
  prove station.is_steady()
  if station.place() is :missed(_) { panic("a bale missed") }
}

// Waits for a bale to reach the farmer's hands.
fn haul(edit station: Station) {
  proved require is_hauling(station)

  claim is_same_haul(station, old station) and trip_left(station) == 0

  while trip_left(station) > 0 {
    invariant is_same_haul(station, old station)
    decreases trip_left(station)

    frame = Frames.next()
    spec hands = station.hands.after(frame)
    proof hauling_is_safe(station, hands)
    wait(edit station, frame)
    prove station.hands == hands
  }
}

fn trip_left(station: Station) -> Int { station.hands.cargo()?.time_left() else 0 }

// However long the farmer takes over a move, it's still the right one.
fn hesitate(edit station: Station) {
  proved require is_sound(station) and trip_left(station) == 0
  proved require station.stack.bales.is_empty()
    or (is_grown(station.fields) and is_safe_later(station, station.fields, station.hands))

  claim has_only_ripened(station, old station)

  for _ in 0..Frames.hesitation() {
    invariant has_only_ripened(station, old station)

    wait(edit station, Frames.next())
  }
}

// Lets a frame pass, which does no harm if there's no stack, or it leaves the load in the safe box.
fn wait(edit station: Station, frame: Frame) {
  proved require is_sound(station)
  proved require station.stack.bales.is_empty()
    or is_safe_later(station, station.moved_on(frame).fields, station.hands.after(frame))

  claim station.lots == old station.lots and identical(station.stack, old station.stack)
  claim station.strain == 0 and station.spare is none
  claim station.hands == old station.hands.after(frame)
  claim every field in 0..field_count {
    station.fields.plots[field] == grown(old station.fields.plots[field], frame)
  }

  proof if not station.stack.bales.is_empty() { safe_is_not_overstrained(station.moved_on(frame)) }
  if not station.advance(frame).is_empty() { panic("a bale fell") }
}
