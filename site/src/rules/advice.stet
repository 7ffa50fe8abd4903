// What a careful farmer would do next, from any position. This file has the order in which things
// are tried, and the first step that's found is the advice. The steps themselves come from
// spare.stet, from filling.stet for the miller's order, and from climbing.stet for the plain climb.
import ./climbing
import ./crops { Crop }
import ./fields { Field }
import ./filling
import ./forecast { stands_in_rehearsal }
import ./order { Order }
import ./safety { is_safe_to_leave }
import ./spare { can_set_aside }
import ./station { Station }
import ./steps { Step, is_rash, would_land_square }

// A step is a gamble if the stack might fall after it, or a bale has to be timed. It `gives_up` if
// it's toward stacking another crop than the order wants.
pub data Advice { step: Step, is_gamble: Bool, gives_up: Bool }

pub fn advise(station: Station, order: Order) -> Advice {
  spec is_safe = is_safe_to_leave(result.step.taken_on(station))
  claim result.is_gamble == (result.step == :time_bale or not is_safe)
  claim result.gives_up == result.step.abandons(order, station)
  claim if result.step == :time_bale { station.spare is not none and station.hands.is_holding() }
  claim if result.step == :set_bale { would_land_square(station) }

  // Only a wrong bale is put down, and a spare of the next crop is picked up whenever that's safe.
  claim if result.step == :put_down {
    station.hands.is_holding()
      and station.spare is none
      and order.next_crop(station.stack) is some(wanted)
      and station.hands.cargo()?.crop != wanted
  }

  claim if station.hands == :empty and station.spare is some(crop) {
    is_wanted = order.next_crop(station.stack) == crop
    if is_wanted and not is_rash(station, :pick_up) { result.step == :pick_up }
  }

  // With no crooked bale, the order is never given up: no wrong crop is cut, and no wrong bale is
  // set while there's room to put it down.
  claim if station.stack.crookedness() == 0 and order.next_crop(station.stack) is some(wanted) {
    not result.step.abandons(order, station)
      and (if result.step.move() is some(:cut(field)) {
        station.fields.plots[field]?.crop == wanted
      })
      and (if result.step == :set_bale and station.spare is none {
        station.hands.cargo()?.crop == wanted
      })
  }

  step: Step = match station.hands {
    :empty => with_empty_hands(station, order)
    :carrying(_) => with_a_bale(station, order)
    :released(_) => :admire
  }

  is_gamble = step == :time_bale or is_rash(station, step)
  Advice { step, is_gamble, gives_up: step.abandons(order, station) }
}

fn with_empty_hands(station: Station, order: Order) -> Step {
  proved require station.hands == :empty

  claim result.suits(station)
  claim if station.stack.crookedness() == 0 and order.next_crop(station.stack) is some(wanted) {
    result.fetches_only(wanted, station)
  }

  claim if station.spare is some(crop) and order.next_crop(station.stack) == crop {
    is_rash(station, :pick_up) or result == :pick_up
  }

  if spare.toward_picking_up(station, order) is some(step) { return step }
  wanted = order.next_crop(station.stack) else return climbing.toward_any_bale(station)
  if filling.toward_crop(station, wanted) is some(step) { return step }

  // All is ripe, and no change to one field makes the next crop safe to cut.
  if station.stack.crookedness() == 0 {
    when_stuck_on_a_square_stack(station, wanted)
  } else {
    when_stuck_on_a_crooked_stack(station, order, wanted)
  }
}

// The order is kept, even at the risk of a collapse.
fn when_stuck_on_a_square_stack(station: Station, wanted: Crop) -> Step {
  proved require station.hands == :empty

  claim result.suits(station) and result.fetches_only(wanted, station)

  filling.replanting_in_stages(station)
    else spare.lifting_to_replant(station, wanted)
    else filling.gamble_for_crop(station, wanted)
}

// The order may be given up, since such a stack stands less. The plain climb comes first if its
// step is safe and gives nothing up, and otherwise last.
fn when_stuck_on_a_crooked_stack(station: Station, order: Order, wanted: Crop) -> Step {
  proved require station.hands == :empty

  claim result.suits(station)

  climb = climbing.toward_any_bale(station)
  if not climb.abandons(order, station) and not is_rash(station, climb) { return climb }
  spare.lifting_to_replant(station, wanted) else spare.picking_up_to_give_up(station) else climb
}

fn with_a_bale(station: Station, order: Order) -> Step {
  claim result.suits(station)
    or (result == :put_down and station.hands.is_holding() and can_set_aside(station, order))
  claim result is not :pick_up | :lift_spare and result.move() is not some(:cut(_))
  claim if result == :set_bale { not spare.must_put_down(station, order) }

  if spare.toward_putting_down(station, order) is some(step) { return step }
  if climbing.is_time_to_set(station) {
    return if spare.must_put_down(station, order) { :put_down } else { :set_bale }
  }

  // The ring has to be steadied by waiting, or else by replanting, or else the bale has to be
  // timed.
  if climbing.waiting_to_set(station) is some(step) { return step }
  if not spare.outweighs_any_sky(station) and climbing.replanting_to_set(station) is some(step) {
    return step
  }

  spare.toward_timing(station) else :wait(none)
}

// How a gamble puts the stack at risk.
pub type Risk =
  // A wait for this crop, or a sowing of this field, fails the cautious check, and yet the stack
  // stands in a rehearsal.
  | close_wait(Crop)
  | close_sowing(Field)
  // The ring is safe to leave, but waiting gets nowhere.
  | needed_to_go_on
  // The ring isn't safe to leave as it is.
  | even_by_waiting

// It's none for a safe step, and for a timed bale, whose risk is in the timing. This is no part of
// `advise`, since a rehearsal is slow and only the running note needs one.
pub fn Advice.risk(self, station: Station) -> Risk? {
  if not @is_gamble or @step == :time_bale { return none }
  close: Risk? = match @step {
    :wait(some(crop)) => Risk.close_wait(crop)
    :rebalance(:sow(field, _)) | :prepare(:sow(field, _)) => Risk.close_sowing(field)
    else => none
  }

  if close is not none and stands_in_rehearsal(@step.taken_on(station)) { return close }
  if is_safe_to_leave(station) { Risk.needed_to_go_on } else { Risk.even_by_waiting }
}

// What to do with the bale that's in the way of a cut. A wrong one that there's room to put down is
// never to be set, though it may not be safe to put down yet.
pub type FullHands = set_it | put_it_down | hold_it

pub fn advise_on_full_hands(station: Station, order: Order) -> FullHands {
  if not can_set_aside(station, order) { return :set_it }
  advice = advise(station, order)
  if advice.step == :put_down and not advice.is_gamble { :put_it_down } else { :hold_it }
}
