// A bale that's put down stays there until it's picked up, and comes back as one bale of the same
// crop. This file proves that by playing.
import ./crops { Frame }
import ./moves { Move }
import ./station { Station }

// All else that can happen in a game, including the frames in which a stack falls.
pub type Event = frame(Frame) | work(Move) | set_bale

pub fn put_down_and_come_back(edit station: Station, meanwhile: [Event]) {
  proved require station.hands.is_holding() and station.spare is none

  // If the farmer's hands are full by then, it's still on the ground.
  spec crop = old station.hands.cargo()?.crop
  claim if succeeds {
    station.hands is :carrying(cargo) and cargo.crop == crop and station.spare is none
  } else {
    station.hands != :empty and station.spare == crop
  }

  station.move_spare()
  for event in meanwhile {
    invariant station.spare == crop

    match event {
      :frame(frame) => _ = station.advance(frame)
      :work(move) => move.make(edit station) catch _ {}
      :set_bale => _ = station.place() catch _ {}
    }
  }

  station.move_spare()
}
