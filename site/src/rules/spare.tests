import ../words
import ./choices { ripe_fields }
import ./following {
  Mishaps, after_a_wrong_cut, build_to, every_few_frames, follow_advice, follow_to_step,
}
import ./games
import ./layout { Layout }
import ./logbook { last_ring }
import ./positions { after_haste_with_a_spare, drawn_position, pass }
import ./station { Refusal }

// The first ring's order, with a spare of barley that it has no more use for.
fn with_barley_to_spare() -> Station {
  var station = Station(Layout.numbered(1))
  build_to(edit station, Order.numbered(1), 22)
  station.sow(8, :barley)
  _ = pass(edit station, 15s)
  station.cut(8)
  _ = pass(edit station, 1s)
  follow_to_step(edit station, Order.numbered(1), step => step == :put_down)
  station.move_spare()
  station
}

test "a wrong bale is put down if there's room, and is otherwise set like any other" {
  order = Order.numbered(2)
  var station = Station(Layout.numbered(1))
  station.cut(0)
  expect words.guidance(station, order) == "Here comes the bale."
  expect words.refusal(:hands_full, station, order)
    == "Your hands are full, with a bale that isn’t the next crop."
  _ = pass(edit station, 1s)
  expect words.guidance(station, order) == "That isn’t the next crop. Put the bale down."
  station.move_spare()
  station.cut(8)
  _ = pass(edit station, 1s)
  expect words.hint(station, order) == "Let go of the bale now."
  expect words.refusal(:hands_full, station, order) == "Your hands are full. Set this bale first."

  // The stack is now off order, so any crop will do.
  _ = station.place()
  expect words.hint(station, order) == "Pick up the spare."
}

test "after one wrong cut, following the advice fills every numbered ring's order" {
  set_time_limit(5m)
  frames = each(2, 5)
  var put_down = 0
  for ring in 1..=last_ring {
    order = Order.numbered(ring)
    var station = after_a_wrong_cut(ring, if frames == 2 { ring % 27 } else { 24 })
    if station.hands != :empty and is_safe_to_leave(station) {
      // It may need a counterweight first, but it's never stacked.
      follow_to_step(edit station, order, step => step is :put_down | :set_bale | :time_bale)
      expect words.hint(station, order) == "Put the bale down."
      put_down += 1
    }

    _ = follow_advice(edit station, order, every_few_frames(frames))
    expect station.is_finished() and order.progress(station.stack) == :complete
  }

  expect put_down > 300
}

test "following the advice finishes every numbered ring after haste that leaves a spare" {
  set_time_limit(5m)
  is_orderly = each(false, true)
  for ring in 1..=last_ring {
    var station = after_haste_with_a_spare(ring, is_orderly)
    _ = follow_advice(edit station, Order.numbered(ring), every_few_frames(4))
    expect station.is_finished()
  }
}

test "if the spare keeps the ring from steadying, the hints offer to time the bale, as a gamble" {
  order = Order.numbered(1)
  var station = with_barley_to_spare()
  follow_to_step(edit station, order, step => step == :time_bale)
  expect station.fields.plots[1..=7].all(plot => plot == Planting.ripe(:wheat))
  expect station.load().moment_y < -steady_limit and is_safe_to_leave(station)
  expect words.guidance(station, order)
    == "The spare keeps the ring loping. Set the bale as the stack swings upright."
  expect words.hint(station, order)
    == "Set the bale as the stack swings upright, though it may cost you some bales."

  // It's then the spare that floats.
  build_to(edit station, order, 30)
  expect words.hint(station, order) == "Pick up the spare."
  expect follow_advice(edit station, order, every_few_frames(1)) == Mishaps {}
  expect station.is_finished() and station.spare is none
  expect order.progress(station.stack) == :complete
}

test "after a last cut is refused for a spare that's still lying, the hints float that spare" {
  set_time_limit(5m)
  var refused = 0
  for ring in 1..=300 {
    order = Order.numbered(ring)
    var station = after_a_wrong_cut(ring, 24)
    build_to(edit station, order, 30)
    field = ripe_fields(station).first() else continue
    if station.spare is none { continue }
    expect station.cut(field) fails Refusal.spare_is_last
    refused += 1
    _ = follow_advice(edit station, order, every_few_frames(4))
    expect station.is_finished() and order.progress(station.stack) == :complete
  }

  expect refused > 100
}

test "the hints don't wait forever, where a spare leaves the ring three changes from steady" {
  ring = 745
  var station = drawn_position(ring, 288_456, 1)
  _ = follow_advice(edit station, Order.numbered(ring), every_few_frames(1))
  expect station.is_finished()
}

test "the hints say so before they stack a spare that a crooked stack won't stand beside" {
  order = Order.numbered(24)
  var station = after_haste_with_a_spare(24, true)
  follow_to_step(edit station, order, step => step == :pick_up)
  expect station.stack.crookedness() > 0
  expect words.guidance(station, order) == "The order looks out of reach. Pick up the spare."
  expect words.hint(station, order) == "Pick up the spare and give up on the order."
  station.move_spare()
  follow_to_step(edit station, order, step => step is :put_down | :set_bale)
  expect words.guidance(station, order) == "The order looks out of reach. Set the bale."
  expect words.hint(station, order) == "Let go of the bale now and give up on the order."
}

test "the hints have a heavy spare held while the sky is replanted, and then put down again" {
  order = games.wheat_left_over.order()
  var station = games.wheat_left_over.at(134s)
  _ = pass(edit station, 1s)
  expect words.guidance(station, order) == "Pick up the spare, and hold it while you replant."
  var hints = List<Text>()
  _ = follow_advice(
    edit station,
    order,
    every_few_frames(4),
    until: now => now.clock == 142_000,
    watch: now => hints.push(words.hint(now, order)),
  )
  hints.retain(hint => hint != "There’s nothing to do but wait.")
  expect hints == ["Pick up the spare.", "Sow wheat in field 7.", "Put the bale down."]
}
