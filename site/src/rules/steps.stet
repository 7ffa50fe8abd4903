// The steps that the hints can name, and what each would do.
import ./crops { Crop }
import ./moves { Move }
import ./order { Order }
import ./safety { is_safe_to_leave }
import ./spare { can_set_aside }
import ./station { Station }

pub type Step =
  | set_bale
  | put_down
  | pick_up
  // Pick up a spare of the wrong crop, which weighs less in hand, until the sky can bear it.
  | lift_spare
  // Set the bale on a loping ring, since the spare's weight leaves no way to steady it.
  | time_bale
  // Sow or plow, since the ring won't come right by itself.
  | rebalance(Move)
  // Sow or plow, since it won't be right once the next bale is cut.
  | prepare(Move)
  // Sow or cut for the next bale, or plow to make room for it.
  | supply(Move)
  | wait(Crop?)
  | admire

pub fn Step.move(self) -> Move? {
  if self is :rebalance(move) | :prepare(move) | :supply(move) { move } else { none }
}

// The station as this step would leave it, before any time has passed.
pub fn Step.taken_on(self, take station: Station) -> Station {
  match self {
    :set_bale | :time_bale => _ = station.place() catch _ {}
    :put_down | :pick_up | :lift_spare => station.move_spare() catch _ {}
    :rebalance(move) | :prepare(move) | :supply(move) => move.make(edit station) catch _ {}
    :wait(_) | :admire => {}
  }

  station
}

// Whether the ring wouldn't be safe to leave after this step.
pub fn is_rash(station: Station, step: Step) -> Bool {
  not is_safe_to_leave(step.taken_on(station))
}

pub fn is_riskier_than_waiting(station: Station, step: Step) -> Bool {
  is_rash(station, step) and is_safe_to_leave(station)
}

// Whether this step fetches another crop than the one that the order wants next, or stacks one that
// there's room to put down.
pub fn Step.abandons(self, order: Order, station: Station) -> Bool {
  wanted = order.next_crop(station.stack) else return false
  match self {
    :supply(:cut(field)) => station.fields.plots[field]?.crop != wanted
    :pick_up => station.spare != wanted
    :set_bale => can_set_aside(station, order)
    else => false
  }
}

pub spec fn Step.is_fieldwork(self) -> Bool {
  self is :rebalance(_) | :prepare(_) | :supply(_) | :wait(_)
}

// Whether it only sows, plows or waits.
pub spec fn Step.is_tending(self) -> Bool { @is_fieldwork() and @move() is not some(:cut(_)) }

// Whether any bale that it fetches for the stack is of this crop.
pub spec fn Step.fetches_only(self, crop: Crop, station: Station) -> Bool {
  match self {
    :pick_up => station.spare == crop
    _ if @move() is some(:cut(field)) => station.fields.plots[field]?.crop == crop
    else => true
  }
}

// What has to hold of a step that's chosen for some other reason than to put a wrong bale down.
pub spec fn Step.suits(self, station: Station) -> Bool {
  match self {
    :set_bale => would_land_square(station)
    :time_bale => station.spare is not none and station.hands.is_holding()
    :put_down => false
    :pick_up | :lift_spare => station.hands == :empty
    else => station.hands == :empty or @move() is not some(:cut(_))
  }
}

pub spec fn would_land_square(station: Station) -> Bool {
  station.hands.is_holding() and (station.stack.bales.is_empty() or station.is_steady())
}
