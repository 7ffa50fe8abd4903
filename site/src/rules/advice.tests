import random
import ../words
import ./crops { Frame }
import ./fields { Fields }
import ./layout { Layout, Lots }
import ./logbook { RingNumber, last_ring }

data Mishaps { fallen: Int = 0, gambles: Int = 0 }

// The farmer looks at the advice, and then lets `frames` frames of this length go by.
type Frames = Int where 1 <= it <= 120
data Pause { frame: Frame, frames: Frames }

// The pauses come round in turn.
type Pace = List<Pause> where it.size > 0

fn every_few_frames(frames: Frames) -> Pace { [Pause { frame: 250, frames }] }

// Does as it's advised, until the tower is finished or it has had ample time.
fn follow_advice(edit station: Station, pace: Pace) -> Mishaps {
  longest_pause = pace.map(pause => pause.frame * pause.frames).max() else 0
  deadline = station.clock + 20 * 60_000 + 100 * max(longest_pause - 250, 0)
  var mishaps = Mishaps {}, looks = 0
  while station.clock < deadline {
    // The page shows its warning in place of any advice.
    if not station.is_overstrained() {
      advice = advise(station)
      if advice.is_gamble { mishaps.gambles += 1 }
      if advice.step == :admire { break }
      obey(advice, edit station)
    }

    pause = pace[looks % pace.size]
    for _ in 0..pause.frames { mishaps.fallen += station.advance(pause.frame).size }
    looks += 1
  }

  mishaps
}

fn obey(advice: Advice, edit station: Station) {
  match advice.step {
    :set_bale => { expect station.place() is :stacked(0) | :floating }
    :rebalance(move) | :supply(move) => move.make(edit station)
    :wait(_) | :admire => {}
  }
}

fn expect_a_clean_finish(layout: Layout, pace: Pace) {
  var station = Station(layout)
  expect follow_advice(edit station, pace) == Mishaps {}
  expect station.is_finished()
}

test "following the advice finishes every numbered ring without dropping a bale" {
  set_time_limit(5m)
  pace = every_few_frames(each(1, 4, 20))
  for ring in 1..=last_ring { expect_a_clean_finish(Layout.numbered(ring), pace) }
}

test "the advice doesn't plow a counterweight while the others are still green" {
  (ring, frames) = each((79, 1), (913, 2), (416, 4), (900, 20))
  expect_a_clean_finish(Layout.numbered(ring), every_few_frames(frames))
}

test "following the advice at an uneven pace drops no bale" (ring: RingNumber, pace: Pace) {
  set_time_limit(5m)
  expect_a_clean_finish(Layout.numbered(ring), pace)
}

test "following the advice drops no bale on any layout" (layout: Layout, frames: Frames) {
  expect_a_clean_finish(layout, every_few_frames(frames))
}

fn sown_with(crops: [Crop]) -> Fields {
  var fields = Fields {}
  for field, crop in crops { fields.plots[field] = Planting { crop } }
  fields
}

test "if every cut is rash, the advice thins the sky before it gambles" {
  lots = Lots { landmarks: [:meadow, :pond, :windmill, :cottage, :orchard, :orchard] }
  expect_a_clean_finish(Layout { lots, fields: sown_with([:wheat; 9]) }, every_few_frames(1))
}

test "if the best cut is rash, the advice finds another before it gambles" {
  fields = sown_with([:oats, :wheat, :wheat, :wheat, :barley, :oats, :wheat, :wheat, :wheat])
  lots = Lots { landmarks: [:orchard, :orchard, :orchard, :orchard, :meadow, :meadow] }
  expect_a_clean_finish(Layout { lots, fields }, every_few_frames(30))
}

type Blunder = work(Move) | hurry(Field) | dawdle(u8)

test "following the advice finishes a ring after any mistakes" (
  number: u8,
  blunders: List<Blunder>,
) {
  var station = Station(Layout.numbered(number))
  for blunder in blunders {
    commit(edit station, blunder) catch _ {}
  }

  _ = follow_advice(edit station, every_few_frames(1))
  expect station.is_finished()
}

test "following the advice finishes a ring after a long spell of haste" (number: u16, moves: u8) {
  expect recovers_from_haste(number, moves)
}

test "the advice gets out of a position where no change to just one field helps" {
  expect recovers_from_haste(3, 244)
}

test "the advice doesn't keep rebuilding a crooked stack to fall in the same way" {
  (number, moves) =
    each((126, 31), (16, 41), (17, 42), (427, 80), (2014, 30), (6564, 29), (1662, 47))
  expect recovers_from_haste(number, moves, frames: each(1, 4, 8))
}

// This much haste tends to leave a stack that's both tall and crooked.
test "following the advice finishes every numbered ring after a short spell of haste" {
  set_time_limit(5m)
  frames = each(1, 8)
  for ring in 1..=last_ring {
    expect recovers_from_haste(ring, 25 + ring % 40, frames: frames)
  }
}

test "a hint says so if its move is a gamble" {
  var station = after_haste(1, 40)
  while not (advise(station).is_gamble and is_safe_to_leave(station)) {
    expect not station.is_finished()
    obey(advise(station), edit station)
    _ = station.advance(250)
  }

  // Every field is ripe wheat, and the loss of any is 60 g·m.
  expect station.fields.load().mass == 9 * 120_000 and station.stack.limit() < 60_000_000
  expect words.guidance(station) == "Waiting won’t help. You may have to risk some bales."
  expect words.hint(station) == "Cut field 9, though it may cost you some bales."
}

test "a hint warns of a cut, a wait or a bale that brings the stack down after mistakes" {
  (number, moves, seconds, expected) =
    each((11, 12, 0, "Cut field 9"), (75, 16, 2, "Wait"), (555, 16, 3, "Let go of the bale now"))
  var station = after_haste(number, moves)
  for _ in 0..seconds {
    obey(advise(station), edit station)
    commit(edit station, :dawdle(4))
  }

  hint = words.hint(station)
  expect not station.is_overstrained()
  expect words.guidance(station) == "The pin may cross the dashed circle, even if you only wait."
  obey(advise(station), edit station)
  expect falls_if_left(station)
  expect hint == "{expected}, though it may cost you some bales."
}

test "no hint's words leave out the warning if following them brings the stack down" {
  set_time_limit(5m)
  var falls = 0
  for ring in 1..=last_ring {
    var station = after_haste(ring, 1 + ring % 60)
    for _ in 0..4 {
      hint = words.hint(station)
      obey(advise(station), edit station)
      if falls_if_left(copy station) {
        expect hint.ends_with(", though it may cost you some bales.")
        falls += 1
      }

      commit(edit station, :dawdle(4))
    }
  }

  expect falls > 0
}

test "the note doesn't offer to sow when no field is bare" {
  lots = Lots { landmarks: [:meadow; 6] }
  station = Station(Layout { lots, fields: sown_with([:oats; 9]) })
  expect words.guidance(station) == "Wait for the oats to ripen."
}

test "the note doesn't say that a steady ring is loping" {
  var station = after_haste(270, 31)
  obey(advise(station), edit station)
  commit(edit station, :dawdle(4))
  expect words.verdict(station) == "Steady" and station.hands.is_holding()
  expect words.guidance(station) == "Hold on to the bale, and wait for the wheat to catch up."
}

test "what the note says of the ring is so, and what it asks for can be done" {
  set_time_limit(5m)
  for ring in 1..=last_ring {
    var station = after_haste(ring, 1 + ring % 60)
    for _ in 0..60 {
      if station.is_finished() { break }
      if not station.is_overstrained() {
        expect_a_true_note(station)
        obey(advise(station), edit station)
      }

      commit(edit station, :dawdle(4))
    }
  }
}

fn expect_a_true_note(station: Station) {
  note = words.guidance(station).lower_ascii()
  (plots, hands) = (station.fields.plots, station.hands)
  if note.contains("sow ") { expect plots.any(plot => plot is none) }
  if note.contains("plow ") { expect plots.any(plot => plot is not none) }
  if note.contains("cut ") {
    expect hands == :empty and not ripe_fields(station).is_empty()
  }

  if note.contains("set the") or note.contains("let it go") { expect hands.is_holding() }
  if note.contains("hold on") { expect hands != :empty }
  if note.contains("here comes") { expect hands != :empty and not hands.is_holding() }
  if note.contains("steady") or note.contains("let it go") { expect station.is_steady() }
  if note.contains("loping") { expect not station.is_steady() }
  for crop in Crop.all {
    if note.contains("wait for the {crop.name}") {
      expect plots.any(plot => plot is some(sown) and sown.crop == crop and not sown.is_ripe())
    }
  }
}

// In half a minute, every crop has ripened and any strain has had time to tell.
fn falls_if_left(take station: Station) -> Bool {
  for _ in 0..4 * 30 {
    if not station.advance(250).is_empty() { return true }
  }

  false
}

fn recovers_from_haste(number: Int, moves: Int, frames: Frames = 1) -> Bool {
  var station = after_haste(number, moves)
  _ = follow_advice(edit station, every_few_frames(frames))
  station.is_finished()
}

fn after_haste(number: Int, moves: Int) -> Station {
  var station = Station(Layout.numbered(number))
  var dice = random.new(number)
  for _ in 0..moves {
    field = dice.below(field_count)
    for blunder in [Blunder.hurry(field), :work(:sow(field, Crop.all[dice.below(3)])), :dawdle(3)] {
      commit(edit station, blunder) catch _ {}
    }
  }

  station
}

fn commit(edit station: Station, blunder: Blunder) {
  match blunder {
    :work(move) => move.make(edit station)
    :dawdle(frames) => for _ in 0..frames { _ = station.advance(250) }
    :hurry(field) => {
      station.cut(field)
      station.sow(field, :wheat)
      for _ in 0..4 { _ = station.advance(250) }
      _ = station.place()
    }
  }
}
