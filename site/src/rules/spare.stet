// What the hints do about the spare: when to put a bale down, when to pick it up, and how to get on
// while it weighs on the ring.
import ./balance { gram_meter }
import ./choices { counterweight, put_off_risky_plowing, waiting }
import ./crops { Crop, Planting }
import ./fields { Fields, field_count, left_level_field, right_level_field }
import ./filling { toward_crop }
import ./forecast { forecast, is_steady_after, rehearse_waiting }
import ./moves { Move }
import ./order { Order }
import ./remedy { remedy, remedy_by_sowing, uses_for }
import ./safety { is_safe_to_leave }
import ./stack { steady_limit }
import ./station { Station, held_weight }
import ./steps { Step, is_rash, is_riskier_than_waiting }

// No sky pulls harder than this.
const all_wheat = Fields { plots: [Planting.ripe(:wheat); field_count] }

// Whether the farmer's bale would spoil the order, and there's room for it on the ground.
pub fn can_set_aside(station: Station, order: Order) -> Bool {
  station.spare is none
    and station.hands is :carrying(cargo)
    and order.next_crop(station.stack) is some(wanted)
    and cargo.crop != wanted
}

// A step toward putting a wrong bale down, unless it would only have to be picked up again.
pub fn toward_putting_down(station: Station, order: Order) -> Step? {
  claim if result is some(chosen) {
    can_set_aside(station, order)
      and (chosen.is_tending() or (chosen == :put_down and station.hands.is_holding()))
  }

  if not can_set_aside(station, order) { return none }
  if not station.hands.is_holding() {
    return if is_safe_to_leave(station) { Step.wait(none) } else { none }
  }

  step = try take_or_make_safe(station, :put_down)
  if step != :put_down { return step }
  wanted = try order.next_crop(station.stack)
  later = try rehearse_waiting(step.taken_on(station))
  can_stay = toward_picking_up(later, order) is none and toward_crop(later, wanted) is not none
  if can_stay { step } else { none }
}

// With no crooked bale the order is never given up, so a wrong bale goes on the ground and not on
// the stack, even if it can't stay there.
pub fn must_put_down(station: Station, order: Order) -> Bool {
  station.stack.crookedness() == 0 and can_set_aside(station, order)
}

// A step toward picking up the spare, if it's of the next crop, any crop will do, or the stack
// wouldn't stand with both the spare and the next crop.
pub fn toward_picking_up(station: Station, order: Order) -> Step? {
  if station.hands != :empty or station.spare is none { return none }
  if order.next_crop(station.stack) is some(wanted) and station.spare != wanted {
    if wheat_sky_could_bear(station, wanted) { return none }
  }

  // No other bale can be cut to float in its place.
  step = take_or_make_safe(station, :pick_up)
  if step is none and station.stack.reaches_hub() { Step.pick_up } else { step }
}

// This step if it's safe, or else one that may make it so.
fn take_or_make_safe(station: Station, step: Step) -> Step? {
  claim if not is_rash(station, step) { result == step }
  claim if result is some(chosen) { chosen == step or chosen.is_tending() }

  if not is_rash(station, step) { return step }
  if remedy(step.taken_on(station)) is some(move)
      and not is_riskier_than_waiting(station, :prepare(move)) {
    return put_off_risky_plowing(station, :prepare(move))
  }

  Step.wait(try counterweight(station))
}

// With empty hands, to pick up a wrong spare and hold it, if that leaves room to replant for the
// crop that's wanted. On a steady ring, nothing would be replanted.
pub fn lifting_to_replant(station: Station, wanted: Crop) -> Step? {
  is_worth_it = station.spare is not none
    and wheat_sky_could_bear(station, wanted)
    and not is_rash(station, :lift_spare)
    and not is_steady_after(Step.lift_spare.taken_on(station), 0)
  if is_worth_it { Step.lift_spare } else { none }
}

// With empty hands, to pick up a wrong spare and stack it, which is the safest way to give up on
// the order.
pub fn picking_up_to_give_up(station: Station) -> Step? {
  if station.spare is not none and not is_rash(station, :pick_up) { Step.pick_up } else { none }
}

// Whether a sky full of wheat could keep the stack standing with one more bale, of this crop. It
// leaves some room for a crooked landing, and for a ring that's heavier to the left or right.
fn wheat_sky_could_bear(station: Station, crop: Crop) -> Bool {
  claim if station.stack.crookedness() == 0 and station.hands == :empty { result }

  var taller = copy station.stack
  taller.add(crop, 0)
  load = forecast(station, all_wheat).plus(held_weight(crop, station.stack).load())
  -load.moment_y <= taller.limit() - 10 * gram_meter
}

// Whether there's a spare, and even a sky full of wheat would leave the farmer's side too heavy to
// be steady, however a remedy trimmed it with the level fields.
pub fn outweighs_any_sky(station: Station) -> Bool {
  if station.spare is none { return false }
  var fields = all_wheat
  for left in uses_for(left_level_field, station.stack) {
    for right in uses_for(right_level_field, station.stack) {
      fields.plots[left_level_field] = left.map(Planting.ripe)
      fields.plots[right_level_field] = right.map(Planting.ripe)
      load = forecast(station, fields)
      if load.moment_y >= 0 or load.is_within(steady_limit) { return false }
    }
  }

  true
}

// With a bale in hand and a spare that no remedy makes up for, a step toward setting the bale on a
// loping ring. The heavier the sky, the easier the stack is to catch, and the more it will stand.
pub fn toward_timing(station: Station) -> Step? {
  claim if result is some(chosen) {
    station.spare is not none
      and station.hands.is_holding()
      and (chosen == :time_bale or chosen.is_tending())
  }

  if station.spare is none or not station.hands.is_holding() { return none }
  for field in left_level_field + 1..right_level_field {
    if station.fields.plots[field]?.crop == Crop.wheat { continue }
    replanted = Move.sow(field, :wheat).made_on(Move.plow(field).made_on(copy station))
    if is_safe_to_leave(replanted) {
      return Step.rebalance(Move.to_replant(field, Crop.wheat, station.fields))
    }
  }

  if remedy_by_sowing(station) is some(move) {
    sowing = Step.rebalance(move)
    if is_riskier_than_waiting(station, sowing) and waiting(station) is some(wait) { return wait }
    return sowing
  }

  waiting(station) else :time_bale
}
