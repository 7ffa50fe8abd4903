// A farmer who does as the advice says, for the tests of the hints.
import ./advice { Advice, advise }
import ./choices { ripe_fields }
import ./crops { Frame }
import ./layout { Layout }
import ./logbook { RingNumber }
import ./order { Order }
import ./positions { pass }
import ./station { Station }
import ./steps { Step }

pub data Mishaps { fallen: Int = 0, gambles: Int = 0 }

// The farmer looks at the advice, and then lets `frames` frames of this length go by.
pub type Frames = Int where 1 <= it <= 120

pub data Pause { frame: Frame, frames: Frames }

// The pauses come round in turn.
pub type Pace = List<Pause> where it.size > 0

pub fn every_few_frames(frames: Frames) -> Pace { [Pause { frame: 250, frames }] }

// Does as it's advised, until the tower is finished or else `until` holds, which has to happen in
// ample time. `watch` sees each position that's advised on.
pub fn follow_advice(
  edit station: Station,
  order: Order,
  pace: Pace,
  until: fn(Station) -> Bool = is_finished,
  watch: fn(Station) = look_away,
) -> Mishaps {
  longest_pause = pace.map(pause => pause.frame * pause.frames).max() else 0
  deadline = station.clock + 20 * 60_000 + 100 * max(longest_pause - 250, 0)
  var mishaps = Mishaps {}, looks = 0
  while not until(station) {
    expect not station.is_finished() and station.clock < deadline

    // The page shows its warning in place of any advice.
    if not station.is_overstrained() {
      watch(station)
      advice = advise(station, order)
      if advice.is_gamble { mishaps.gambles += 1 }
      obey(advice, edit station)
    }

    pause = pace[looks % pace.size]
    mishaps.fallen += pass(edit station, 1ms * pause.frame * pause.frames, frame: pause.frame)
    looks += 1
  }

  mishaps
}

pub fn is_finished(station: Station) -> Bool { station.is_finished() }

pub fn look_away(_: Station) {}

pub fn obey(advice: Advice, edit station: Station) {
  match advice.step {
    :set_bale => { expect station.place() is :stacked(0) | :floating }
    :time_bale => {
      // The farmer lets go within 5 mm of upright, unless the stack falls first.
      while station.hands.is_holding() and station.sway().abs() > 5.0 { _ = station.advance(20) }
      if station.hands.is_holding() { _ = station.place() }
    }
    :put_down | :pick_up | :lift_spare => {
      station.move_spare()
      expect (station.hands == :empty) == (advice.step == :put_down)
    }
    :rebalance(move) | :prepare(move) | :supply(move) => move.make(edit station)
    :wait(_) | :admire => {}
  }
}

// Follows the advice until `is_there` holds of its next step.
pub fn follow_to_step(edit station: Station, order: Order, is_there: fn(Step) -> Bool) {
  _ = follow_advice(edit station, order, every_few_frames(1), until: now => {
    is_there(advise(now, order).step)
  })

  expect station.clock <= 20 * 60_000
}

// Follows the advice until the stack is this tall, and the farmer's hands are empty.
pub fn build_to(edit station: Station, order: Order, courses: Int) {
  _ = follow_advice(edit station, order, every_few_frames(1), until: now => {
    now.stack.courses() >= courses and now.hands == :empty
  })
}

// The ring has been built as advised, and then a field of the wrong crop cut, if one was ripe.
pub fn after_a_wrong_cut(ring: RingNumber, courses: Int) -> Station {
  order = Order.numbered(ring)
  var station = Station(Layout.numbered(ring))
  build_to(edit station, order, courses)
  wrong = ripe_fields(station).filter(field => not order.wants_cut(station, field))
  if not wrong.is_empty() { station.cut(wrong[ring % wrong.size]) }
  _ = pass(edit station, 1s)
  station
}

pub fn expect_a_clean_finish(layout: Layout, order: Order, pace: Pace) {
  var station = Station(layout)
  expect follow_advice(edit station, order, pace) == Mishaps {}
  expect station.is_finished() and station.stack.bales == order.stack.bales
}

// Some of these tests have layouts from beyond the last ring.
pub fn order_for(number: Int) -> Order {
  if RingNumber.of(number) is some(ring) { Order.numbered(ring) } else { Order.drawn(number) }
}
