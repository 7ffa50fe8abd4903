// What grows in a field.

// `gain` is in milligrams a millisecond, and `ripens_in` in milliseconds. A bale is `courses` tall.
// Straw always packs to the same weight a course, so no choice of crop makes a tower too heavy.
pub table Crop | title: Str | gain: Int | ripens_in: Int | courses: Int {
  oats         | "Oats"     | 5         | 12_000         | 2
  barley       | "Barley"   | 6         | 15_000         | 3
  wheat        | "Wheat"    | 5         | 24_000         | 4
}

pub const course_mass = 30_000

// The weight of a ripe field, and so of the bale that's cut from it.
pub fn Crop.mass(self) -> Int {
  claim result == @gain * @ripens_in

  @courses * course_mass
}

// The milliseconds from one frame to the next.
pub const longest_frame = 250
pub type Frame = Int where 1 <= it <= longest_frame

// The frame between two readings of a browser's clock. A hidden tab gets no frames, so a long gap
// counts as a short one.
pub fn frame_between(earlier: F64, later: F64) -> Frame? {
  Frame.of((later.floor() - earlier.floor()).to_int_clamped(high: longest_frame))
}

pub data Planting { crop: Crop, age: Int = 0 } where 0 <= age <= crop.ripens_in

pub fn Planting.ripe(crop: Crop) -> Planting { Planting { crop, age: crop.ripens_in } }

pub fn Planting.time_left(self) -> Int { @crop.ripens_in - @age }

pub fn Planting.is_ripe(self) -> Bool { @time_left() == 0 }

pub fn Planting.mass(self) -> Int {
  claim 0 <= result <= @crop.mass()
  claim (result == @crop.mass()) == @is_ripe()

  @crop.gain * @age
}

pub fn Planting.after(self, frame: Frame) -> Planting {
  claim if @is_ripe() { result == self } else { result.mass() > @mass() }
  claim result.crop == @crop and result.time_left() == max(@time_left() - frame, 0)

  Planting { crop: @crop, age: min(@age + frame, @crop.ripens_in) }
}
