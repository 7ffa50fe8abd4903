import random
import ./following {
  Frames, Mishaps, Pace, Pause, every_few_frames, expect_a_clean_finish, follow_advice, order_for,
}
import ./layout { Layout, Lots }
import ./logbook { RingNumber, last_ring }
import ./positions { Blunder, after_haste, commit, sown_with }

fn scattered_pace(seed: Int) -> Pace {
  var dice = random.new(seed)
  List.filled_by(50, _ => Pause { frame: 250, frames: 1 + dice.below([1, 50][dice.below(2)]) })
}

fn recovers_from_haste(number: Int, moves: Int, frames: Frames = 1) -> Bool {
  var station = after_haste(number, moves)
  _ = follow_advice(edit station, order_for(number), every_few_frames(frames))
  station.is_finished()
}

// What climbing.stet would do alone, which knows nothing of orders.
fn plain_climb(station: Station) -> Step {
  if station.hands == :empty { return climbing.toward_any_bale(station) }
  if climbing.is_time_to_set(station) { return :set_bale }
  climbing.waiting_to_set(station) else climbing.replanting_to_set(station) else :wait(none)
}

test "following the advice fills every numbered ring's order without dropping a bale" {
  set_time_limit(5m)
  pace = every_few_frames(each(1, 4, 20))
  for ring in 1..=last_ring {
    expect_a_clean_finish(Layout.numbered(ring), Order.numbered(ring), pace)
  }
}

test "the advice doesn't plow a counterweight while the others are still green" {
  (ring, frames) = each((79, 1), (913, 2), (416, 4), (900, 20))
  expect_a_clean_finish(Layout.numbered(ring), Order.numbered(ring), every_few_frames(frames))
}

// At these paces, the last wheat is cut from the sky, and it's then rash to plow the barley there.
test "the advice sows another counterweight, if that makes it safe to plow" {
  expect_a_clean_finish(Layout.numbered(600), Order.numbered(600), scattered_pace(each(311, 324)))
}

test "following the advice at an uneven pace drops no bale" (ring: RingNumber, pace: Pace) {
  set_time_limit(5m)
  expect_a_clean_finish(Layout.numbered(ring), Order.numbered(ring), pace)
}

test "following the advice fills any order on any layout" (
  layout: Layout,
  seed: Int,
  frames: Frames,
) {
  expect_a_clean_finish(layout, Order.drawn(seed), every_few_frames(frames))
}

test "if every cut is rash, the advice thins the sky before it gambles" {
  lots = Lots { landmarks: [:meadow, :pond, :windmill, :cottage, :orchard, :orchard] }
  expect_a_clean_finish(
    Layout { lots, fields: sown_with([:wheat; 9]) },
    Order.numbered(each(1..=5)),
    every_few_frames(1),
  )
}

test "if the best cut is rash, the advice finds another before it gambles" {
  fields = sown_with([:oats, :wheat, :wheat, :wheat, :barley, :oats, :wheat, :wheat, :wheat])
  lots = Lots { landmarks: [:orchard, :orchard, :orchard, :orchard, :meadow, :meadow] }
  expect_a_clean_finish(Layout { lots, fields }, Order.numbered(each(1..=5)), every_few_frames(30))
}

test "following the advice finishes a ring after any mistakes" (
  number: u8,
  blunders: List<Blunder>,
) {
  var station = Station(Layout.numbered(number))
  for blunder in blunders {
    commit(edit station, blunder) catch _ {}
  }

  _ = follow_advice(edit station, Order.drawn(number), every_few_frames(1))
  expect station.is_finished()
}

test "following the advice finishes a ring after a long spell of haste" (number: u16, moves: u8) {
  expect recovers_from_haste(number, moves)
}

test "the advice gets out of a position where no change to just one field helps" {
  expect recovers_from_haste(3, 244)
}

test "the advice doesn't keep rebuilding a crooked stack to fall in the same way" {
  (number, moves) =
    each((126, 31), (16, 41), (17, 42), (427, 80), (2014, 30), (6564, 29), (1662, 47))
  expect recovers_from_haste(number, moves, frames: each(1, 4, 8))
}

// This much haste tends to leave a stack that's both tall and crooked.
test "following the advice finishes every numbered ring after a short spell of haste" {
  set_time_limit(5m)
  frames = each(1, 8)
  for ring in 1..=last_ring {
    expect recovers_from_haste(ring, 25 + ring % 40, frames: frames)
  }
}

test "with a wrong bale in the stack, the advice doesn't depend on the order" {
  // These all begin with barley or wheat.
  orders = [Order.numbered(2), Order.numbered(500), Order.numbered(999)]
  var station = Station(Layout.numbered(1))
  commit(edit station, :hurry(0))
  mishaps = follow_advice(edit station, orders[0], every_few_frames(1), watch: now => {
    advice = Advice { step: plain_climb(now), is_gamble: false, gives_up: false }
    expect orders.all(order => advise(now, order) == advice)
  })

  expect mishaps == Mishaps {} and station.clock <= 300_000
}
