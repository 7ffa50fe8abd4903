// What the farmer is carrying. Its weight counts wherever it has got to.
import ./balance { Point, Weight, axis }
import ./crops { Crop, Frame }

// How many milliseconds a bale takes to reach the farmer's hands, or to drift from them to the
// axis.
pub const trip_time = 1000

// A bale that's in neither a field nor the stack. It's `time` milliseconds along its way.
pub data Cargo { crop: Crop, from: Point, to: Point, time: Int = 0 } where 0 <= time <= trip_time

pub fn Cargo.time_left(self) -> Int { trip_time - @time }

pub fn Cargo.has_arrived(self) -> Bool { @time_left() == 0 }

pub fn Cargo.weight(self) -> Weight {
  at = Point { x: part_way(@from.x, @to.x, @time), y: part_way(@from.y, @to.y, @time) }
  Weight { mass: @crop.mass(), at }
}

fn part_way(from: Int, to: Int, time: Int) -> Int {
  require 0 <= time <= trip_time

  claim min(from, to) <= result <= max(from, to)
  claim if time == 0 { result == from } else if time == trip_time { result == to }

  // It moves at an even speed, to within a millimeter.
  claim ((result - from) * (trip_time - time) - (to - result) * time).abs() < trip_time

  from + (to - from) * time / trip_time
}

fn Cargo.after(self, frame: Frame) -> Cargo {
  Cargo { ..self, time: min(@time + frame, trip_time) }
}

// Once the last bale is `released`, the tower is finished.
pub type Hands = empty | carrying(Cargo) | released(Cargo)

pub fn Hands.cargo(self) -> Cargo? {
  match self {
    :empty => none
    :carrying(cargo) | :released(cargo) => cargo
  }
}

pub fn Hands.is_holding(self) -> Bool { self is :carrying(cargo) and cargo.has_arrived() }

pub fn Hands.weight(self) -> Weight { @cargo()?.weight() else Weight { mass: 0, at: axis } }

pub fn Hands.after(self, frame: Frame) -> Hands {
  // Time only takes a bale further along its way.
  claim (result == :empty) == (self == :empty)
  claim if @cargo() is some(before) and result.cargo() is some(now) {
    now == Cargo { ..before, time: now.time }
      and now.time_left() == max(before.time_left() - frame, 0)
  }

  match self {
    :empty => :empty
    :carrying(cargo) => :carrying(cargo.after(frame))
    :released(cargo) => :released(cargo.after(frame))
  }
}
