// A farmer who does just as the hints say never loses a bale, at whatever pace. This file proves
// that by playing. That the order also gets filled is only tested.
import ./advice { advise }
import ./crops { Frame }
import ./layout { Layout }
import ./order { Order }
import ./safety { is_safe_to_leave, leave_alone }
import ./station { Landing, Station }

// These may come in any order, so there can be many hints in a frame, or hours between two.
pub type Turn = frame(Frame) | hint

// Returns how many bales fell, missed or landed crooked.
pub fn obey_from_the_start(layout: Layout, order: Order, turns: [Turn]) -> Int {
  claim result == 0

  var station = Station(layout)
  obey(edit station, order, turns)
}

// The same holds after mistakes, from any ring that's safe to leave.
fn obey(edit station: Station, order: Order, turns: [Turn]) -> Int {
  proved require is_safe_to_leave(station)

  claim result == 0 and station.strain <= old station.strain

  var spoiled = 0
  for turn in turns {
    // Neither a frame nor a hint ever spoils this.
    invariant is_safe_to_leave(station) and spoiled == 0

    match turn {
      :frame(frame) => spoiled += leave_alone(edit station, frame).size
      :hint => if take_hint(edit station, order) is some(landing) and not is_square(landing) {
        spoiled += 1
      }
    }
  }

  spoiled
}

fn is_square(landing: Landing) -> Bool { landing is :stacked(0) | :floating }

// A gamble's hint says that it may cost some bales, so this farmer declines it.
fn take_hint(edit station: Station, order: Order) -> Landing? {
  claim if is_safe_to_leave(old station) { is_safe_to_leave(station) }

  // Whatever mistakes came before, a hint that gives no warning can be trusted.
  claim if not advise(old station, order).is_gamble { is_safe_to_leave(station) }
  claim station.strain == old station.strain
  claim if result is some(landing) { is_square(landing) }

  advice = advise(station, order)
  if advice.is_gamble { return none }
  proof safety.always_answers(advice.step.taken_on(station))
  var landing: Landing? = none
  match advice.step {
    :set_bale => landing = station.place() catch _ { return none }
    :put_down | :pick_up | :lift_spare => station.move_spare() catch _ {}
    :rebalance(move) | :prepare(move) | :supply(move) => move.make(edit station) catch _ {}
    :wait(_) | :admire => {}
    :time_bale => panic("timing a bale is always a gamble")
  }

  landing
}
