import random
import ../words
import ./balance { gram_meter }
import ./choices { ripe_fields }
import ./crops { Frame, Planting }
import ./fields { field_count }
import ./games
import ./layout { Layout, Lots }
import ./logbook { RingNumber, last_ring }
import ./positions {
  Blunder, after_haste, after_haste_with_a_spare, after_orderly_haste, commit, drawn_position,
  meadow_ring, pass, sown_with,
}
import ./stack { steady_limit }
import ./station { Refusal }
import ./wobble { moment }

data Mishaps { fallen: Int = 0, gambles: Int = 0 }

// The farmer looks at the advice, and then lets `frames` frames of this length go by.
type Frames = Int where 1 <= it <= 120
data Pause { frame: Frame, frames: Frames }

// The pauses come round in turn.
type Pace = List<Pause> where it.size > 0

fn every_few_frames(frames: Frames) -> Pace { [Pause { frame: 250, frames }] }

// Does as it's advised, until the tower is finished or else `until` holds, which has to happen in
// ample time. `watch` sees each position that's advised on.
fn follow_advice(
  edit station: Station,
  order: Order,
  pace: Pace,
  until: fn(Station) -> Bool = is_finished,
  watch: fn(Station) = look_away,
) -> Mishaps {
  longest_pause = pace.map(pause => pause.frame * pause.frames).max() else 0
  deadline = station.clock + 20 * 60_000 + 100 * max(longest_pause - 250, 0)
  var mishaps = Mishaps {}, looks = 0
  while not until(station) {
    expect not station.is_finished() and station.clock < deadline

    // The page shows its warning in place of any advice.
    if not station.is_overstrained() {
      watch(station)
      advice = advise(station, order)
      if advice.is_gamble { mishaps.gambles += 1 }
      obey(advice, edit station)
    }

    pause = pace[looks % pace.size]
    mishaps.fallen += pass(edit station, 1ms * pause.frame * pause.frames, frame: pause.frame)
    looks += 1
  }

  mishaps
}

fn is_finished(station: Station) -> Bool { station.is_finished() }
fn look_away(_: Station) {}

fn obey(advice: Advice, edit station: Station) {
  match advice.step {
    :set_bale => { expect station.place() is :stacked(0) | :floating }
    :time_bale => {
      // The farmer lets go within 5 mm of upright, unless the stack falls first.
      while station.hands.is_holding() and station.sway().abs() > 5.0 { _ = station.advance(20) }
      if station.hands.is_holding() { _ = station.place() }
    }
    :put_down | :pick_up | :lift_spare => {
      station.move_spare()
      expect (station.hands == :empty) == (advice.step == :put_down)
    }
    :rebalance(move) | :prepare(move) | :supply(move) => move.make(edit station)
    :wait(_) | :admire => {}
  }
}

fn expect_a_clean_finish(layout: Layout, order: Order, pace: Pace) {
  var station = Station(layout)
  expect follow_advice(edit station, order, pace) == Mishaps {}
  expect station.is_finished() and station.stack.bales == order.stack.bales
}

test "following the advice fills every numbered ring's order without dropping a bale" {
  set_time_limit(5m)
  pace = every_few_frames(each(1, 4, 20))
  for ring in 1..=last_ring {
    expect_a_clean_finish(Layout.numbered(ring), Order.numbered(ring), pace)
  }
}

test "the advice doesn't plow a counterweight while the others are still green" {
  (ring, frames) = each((79, 1), (913, 2), (416, 4), (900, 20))
  expect_a_clean_finish(Layout.numbered(ring), Order.numbered(ring), every_few_frames(frames))
}

fn scattered_pace(seed: Int) -> Pace {
  var dice = random.new(seed)
  List.filled_by(50, _ => Pause { frame: 250, frames: 1 + dice.below([1, 50][dice.below(2)]) })
}

// At these paces, the last wheat is cut from the sky, and it's then rash to plow the barley there.
test "the advice sows another counterweight, if that makes it safe to plow" {
  expect_a_clean_finish(Layout.numbered(600), Order.numbered(600), scattered_pace(each(311, 324)))
}

test "following the advice at an uneven pace drops no bale" (ring: RingNumber, pace: Pace) {
  set_time_limit(5m)
  expect_a_clean_finish(Layout.numbered(ring), Order.numbered(ring), pace)
}

test "following the advice fills any order on any layout" (
  layout: Layout,
  seed: Int,
  frames: Frames,
) {
  expect_a_clean_finish(layout, Order.drawn(seed), every_few_frames(frames))
}

test "if every cut is rash, the advice thins the sky before it gambles" {
  lots = Lots { landmarks: [:meadow, :pond, :windmill, :cottage, :orchard, :orchard] }
  expect_a_clean_finish(
    Layout { lots, fields: sown_with([:wheat; 9]) },
    Order.numbered(each(1..=5)),
    every_few_frames(1),
  )
}

test "if the best cut is rash, the advice finds another before it gambles" {
  fields = sown_with([:oats, :wheat, :wheat, :wheat, :barley, :oats, :wheat, :wheat, :wheat])
  lots = Lots { landmarks: [:orchard, :orchard, :orchard, :orchard, :meadow, :meadow] }
  expect_a_clean_finish(Layout { lots, fields }, Order.numbered(each(1..=5)), every_few_frames(30))
}

test "following the advice finishes a ring after any mistakes" (
  number: u8,
  blunders: List<Blunder>,
) {
  var station = Station(Layout.numbered(number))
  for blunder in blunders {
    commit(edit station, blunder) catch _ {}
  }

  _ = follow_advice(edit station, Order.drawn(number), every_few_frames(1))
  expect station.is_finished()
}

test "following the advice finishes a ring after a long spell of haste" (number: u16, moves: u8) {
  expect recovers_from_haste(number, moves)
}

test "the advice gets out of a position where no change to just one field helps" {
  expect recovers_from_haste(3, 244)
}

test "the advice doesn't keep rebuilding a crooked stack to fall in the same way" {
  (number, moves) =
    each((126, 31), (16, 41), (17, 42), (427, 80), (2014, 30), (6564, 29), (1662, 47))
  expect recovers_from_haste(number, moves, frames: each(1, 4, 8))
}

// This much haste tends to leave a stack that's both tall and crooked.
test "following the advice finishes every numbered ring after a short spell of haste" {
  set_time_limit(5m)
  frames = each(1, 8)
  for ring in 1..=last_ring {
    expect recovers_from_haste(ring, 25 + ring % 40, frames: frames)
  }
}

test "following the advice fills every numbered ring's order after haste that keeps to it" {
  set_time_limit(5m)
  for ring in 1..=last_ring {
    order = Order.numbered(ring)
    var station = after_orderly_haste(ring, 10 + ring % 150)
    _ = follow_advice(edit station, order, every_few_frames(4))
    expect station.is_finished() and order.progress(station.stack) == :complete
  }
}

test "a hint says so if a stack is so crooked that it gives up on the order" {
  (ring, guidance, hint) = each(
    (
      344,
      "The order looks out of reach. Cut any ripe field.",
      "Cut field 1 and give up on the order.",
    ),
    (
      505,
      "Waiting won’t help. You may have to risk some bales.",
      "Cut field 9 and give up on the order, though it may cost you some bales.",
    ),
  )
  order = Order.numbered(ring)
  var station = after_orderly_haste(ring, 60)
  _ = follow_advice(
    edit station,
    order,
    every_few_frames(4),
    until: now => advise(now, order).gives_up,
    watch: now => { expect order.next_crop(now.stack) is not none },
  )
  expect station.stack.limit() < 65 * gram_meter
  expect words.guidance(station, order) == guidance and words.hint(station, order) == hint
  _ = follow_advice(edit station, order, every_few_frames(4))
  expect station.is_finished()
}

// What climbing.stet would do alone, which knows nothing of orders.
fn plain_climb(station: Station) -> Step {
  if station.hands == :empty { return climbing.toward_any_bale(station) }
  if climbing.is_time_to_set(station) { return :set_bale }
  climbing.waiting_to_set(station) else climbing.replanting_to_set(station) else :wait(none)
}

test "with a wrong bale in the stack, the advice doesn't depend on the order" {
  // These all begin with barley or wheat.
  orders = [Order.numbered(2), Order.numbered(500), Order.numbered(999)]
  var station = Station(Layout.numbered(1))
  commit(edit station, :hurry(0))
  mishaps = follow_advice(edit station, orders[0], every_few_frames(1), watch: now => {
    advice = Advice { step: plain_climb(now), is_gamble: false, gives_up: false }
    expect orders.all(order => advise(now, order) == advice)
  })

  expect mishaps == Mishaps {} and station.clock <= 300_000
}

test "a wrong bale is put down if there's room, and is otherwise set like any other" {
  order = Order.numbered(2)
  var station = Station(Layout.numbered(1))
  station.cut(0)
  expect words.guidance(station, order) == "Here comes the bale."
  expect words.refusal(:hands_full, station, order)
    == "Your hands are full, with a bale that isn’t the next crop."
  _ = pass(edit station, 1s)
  expect words.guidance(station, order) == "That isn’t the next crop. Put the bale down."
  station.move_spare()
  station.cut(8)
  _ = pass(edit station, 1s)
  expect words.hint(station, order) == "Let go of the bale now."
  expect words.refusal(:hands_full, station, order) == "Your hands are full. Set this bale first."

  // The stack is now off order, so any crop will do.
  _ = station.place()
  expect words.hint(station, order) == "Pick up the spare."
}

// Follows the advice until the stack is this tall, and the farmer's hands are empty.
fn build_to(edit station: Station, order: Order, courses: Int) {
  _ = follow_advice(edit station, order, every_few_frames(1), until: now => {
    now.stack.courses() >= courses and now.hands == :empty
  })
}

// The ring has been built as advised, and then a field of the wrong crop cut, if one was ripe.
fn after_a_wrong_cut(ring: RingNumber, courses: Int) -> Station {
  order = Order.numbered(ring)
  var station = Station(Layout.numbered(ring))
  build_to(edit station, order, courses)
  wrong = ripe_fields(station).filter(field => not order.wants_cut(station, field))
  if not wrong.is_empty() { station.cut(wrong[ring % wrong.size]) }
  _ = pass(edit station, 1s)
  station
}

test "after one wrong cut, following the advice fills every numbered ring's order" {
  set_time_limit(5m)
  frames = each(2, 5)
  var put_down = 0
  for ring in 1..=last_ring {
    order = Order.numbered(ring)
    var station = after_a_wrong_cut(ring, if frames == 2 { ring % 27 } else { 24 })
    if station.hands != :empty and is_safe_to_leave(station) {
      // It may need a counterweight first, but it's never stacked.
      follow_to_step(edit station, order, step => step is :put_down | :set_bale | :time_bale)
      expect words.hint(station, order) == "Put the bale down."
      put_down += 1
    }

    _ = follow_advice(edit station, order, every_few_frames(frames))
    expect station.is_finished() and order.progress(station.stack) == :complete
  }

  expect put_down > 300
}

test "following the advice finishes every numbered ring after haste that leaves a spare" {
  set_time_limit(5m)
  is_orderly = each(false, true)
  for ring in 1..=last_ring {
    var station = after_haste_with_a_spare(ring, is_orderly)
    _ = follow_advice(edit station, Order.numbered(ring), every_few_frames(4))
    expect station.is_finished()
  }
}

// Follows the advice until `is_there` holds of its next step.
fn follow_to_step(edit station: Station, order: Order, is_there: fn(Step) -> Bool) {
  _ = follow_advice(edit station, order, every_few_frames(1), until: now => {
    is_there(advise(now, order).step)
  })

  expect station.clock <= 20 * 60_000
}

// The first ring's order, with a spare of barley that it has no more use for.
fn with_barley_to_spare() -> Station {
  var station = Station(Layout.numbered(1))
  build_to(edit station, Order.numbered(1), 22)
  station.sow(8, :barley)
  _ = pass(edit station, 15s)
  station.cut(8)
  _ = pass(edit station, 1s)
  follow_to_step(edit station, Order.numbered(1), step => step == :put_down)
  station.move_spare()
  station
}

test "if the spare keeps the ring from steadying, the hints offer to time the bale, as a gamble" {
  order = Order.numbered(1)
  var station = with_barley_to_spare()
  follow_to_step(edit station, order, step => step == :time_bale)
  expect station.fields.plots[1..=7].all(plot => plot == Planting.ripe(:wheat))
  expect station.load().moment_y < -steady_limit and is_safe_to_leave(station)
  expect words.guidance(station, order)
    == "The spare keeps the ring loping. Set the bale as the stack swings upright."
  expect words.hint(station, order)
    == "Set the bale as the stack swings upright, though it may cost you some bales."

  // It's then the spare that floats.
  build_to(edit station, order, 30)
  expect words.hint(station, order) == "Pick up the spare."
  expect follow_advice(edit station, order, every_few_frames(1)) == Mishaps {}
  expect station.is_finished() and station.spare is none
  expect order.progress(station.stack) == :complete
}

test "after a last cut is refused for a spare that's still lying, the hints float that spare" {
  set_time_limit(5m)
  var refused = 0
  for ring in 1..=300 {
    order = Order.numbered(ring)
    var station = after_a_wrong_cut(ring, 24)
    build_to(edit station, order, 30)
    field = ripe_fields(station).first() else continue
    if station.spare is none { continue }
    expect station.cut(field) fails Refusal.spare_is_last
    refused += 1
    _ = follow_advice(edit station, order, every_few_frames(4))
    expect station.is_finished() and order.progress(station.stack) == :complete
  }

  expect refused > 100
}

test "the hints don't wait forever, where a spare leaves the ring three changes from steady" {
  ring = 745
  var station = drawn_position(ring, 288_456, 1)
  _ = follow_advice(edit station, Order.numbered(ring), every_few_frames(1))
  expect station.is_finished()
}

test "the hints say so before they stack a spare that a crooked stack won't stand beside" {
  order = Order.numbered(24)
  var station = after_haste_with_a_spare(24, true)
  follow_to_step(edit station, order, step => step == :pick_up)
  expect station.stack.crookedness() > 0
  expect words.guidance(station, order) == "The order looks out of reach. Pick up the spare."
  expect words.hint(station, order) == "Pick up the spare and give up on the order."
  station.move_spare()
  follow_to_step(edit station, order, step => step is :put_down | :set_bale)
  expect words.guidance(station, order) == "The order looks out of reach. Set the bale."
  expect words.hint(station, order) == "Let go of the bale now and give up on the order."
}

test "the hints don't give up on an order that takes more than one change to the fields" {
  (game, time) =
    each((games.heavy_on_the_right, 126s), (games.thin_sky, 183s), (games.wheat_left_over, 135s))
  order = game.order()

  // It's before any key that was pressed in that second.
  var station = game.at(time - 1s)
  _ = pass(edit station, 1s)
  _ = follow_advice(edit station, order, every_few_frames(4), watch: now => {
    expect not gives_up(now, order)
  })

  expect order.progress(station.stack) == :complete
}

test "the hints have a heavy spare held while the sky is replanted, and then put down again" {
  order = games.wheat_left_over.order()
  var station = games.wheat_left_over.at(134s)
  _ = pass(edit station, 1s)
  expect words.guidance(station, order) == "Pick up the spare, and hold it while you replant."
  var hints = List<Text>()
  _ = follow_advice(
    edit station,
    order,
    every_few_frames(4),
    until: now => now.clock == 142_000,
    watch: now => hints.push(words.hint(now, order)),
  )
  hints.retain(hint => hint != "There’s nothing to do but wait.")
  expect hints == ["Pick up the spare.", "Sow wheat in field 7.", "Put the bale down."]
}

fn gives_up(station: Station, order: Order) -> Bool {
  words.hint(station, order).contains("give up")
    or words.guidance(station, order).contains("out of reach")
}

test "the hints fill that order wherever within 5 mm a timed bale lands" {
  (order, aside) = (games.heavy_on_the_right.order(), F64(each(-5..=5)))
  var station = games.heavy_on_the_right.at(126s)
  while not station.stack.reaches_hub() {
    follow_to_step(edit station, order, step => step is :set_bale | :time_bale)
    while not station.is_steady() and station.sway().round() != aside {
      expect station.advance(2).is_empty()
    }

    expect station.place() is :stacked(_)
  }

  expect follow_advice(edit station, order, every_few_frames(4)).fallen == 0
  expect station.is_finished() and order.progress(station.stack) == :complete
}

test "from a square stack under any sky, the hints fill the order and never say to give it up" {
  set_time_limit(5m)
  for ring in 1..=last_ring {
    order = Order.numbered(ring)
    var station = drawn_position(ring, last_ring + ring, 0)

    // With no room to put it down, a wrong bale has to be stacked.
    is_wrong = station.hands.cargo() is some(cargo) and order.next_crop(station.stack) != cargo.crop
    if is_wrong and station.spare is not none { continue }
    _ = follow_advice(edit station, order, every_few_frames(4), watch: now => {
      if now.stack.crookedness() == 0 { expect not gives_up(now, order) }
    })

    expect order.progress(station.stack) == :complete
  }
}

test "the hints make room for the crop that's wanted, and leave the ripe ones that aren't" {
  var station = meadow_ring(sown_with([:oats; 9]))
  _ = pass(edit station, 12s)
  order = Order.numbered(999)
  expect words.guidance(station, order) == "Plow a field under, to make room for your next bale."
  expect words.hint(station, order) == "Plow field 9 under."
  obey(advise(station, order), edit station)
  expect words.guidance(station, order) == "Sow wheat for your next bale."
  expect words.hint(station, order) == "Sow wheat in field 9."
}

test "the hints sow or wait, where plowing first would bring the stack down" {
  (game, time, hint, guidance) = each(
    (
      games.two_bare_fields,
      158s,
      "Sow oats in field 7.",
      "Sow a field on the right, to draw the pin toward the hub.",
    ),
    (
      games.green_wheat,
      143s,
      "Wait, though it may cost you some bales.",
      "It may be close, but wait for the wheat to catch up.",
    ),
  )
  var station = game.at(time)
  expect words.hint(station, game.order()) == hint
  expect words.guidance(station, game.order()) == guidance
  expect follow_advice(edit station, game.order(), every_few_frames(each(1, 4, 20))).fallen == 0
  expect station.is_finished() and game.order().progress(station.stack) == :complete
}

test "no hint plows at a risk, if a sowing or a wait would help and leave the stack standing" {
  set_time_limit(5m)
  most_slip = each(0, 8)
  var risks = 0
  for ring in 1..=last_ring {
    order = Order.numbered(ring)
    var station = drawn_position(ring, ring, most_slip)
    _ = follow_advice(edit station, order, every_few_frames(4), watch: now => {
      advice = advise(now, order)
      if advice.is_gamble and words.hint(now, order).starts_with("Plow") {
        expect gentler_moves(now) == []
        risks += 1
      }
    })
  }

  expect risks > 100
}

test "if a sowing is a gamble and yet leaves the stack standing, the note says to sow" {
  set_time_limit(5m)
  var sowings = 0
  for ring in 1..=200 {
    order = Order.numbered(ring)
    var station = drawn_position(ring, ring, 0)
    _ = follow_advice(edit station, order, every_few_frames(4), watch: now => {
      expect_a_true_note(now, order)
      advice = advise(now, order)
      if advice.is_gamble and advice.step.move() is some(:sow(_, _)) {
        is_told = words.guidance(now, order).starts_with("It may be close, but sow a field")
        expect is_told == not falls_if_left(advice.step.taken_on(now))
        if is_told { sowings += 1 }
      }
    })
  }

  expect sowings > 10
}

// Each wait or sowing after which no bale falls, and the ring is the better balanced for it.
fn gentler_moves(station: Station) -> List<Text> {
  var found = List<Text>()
  waited = after_half_a_minute(copy station)
  is_growing = waited.fields != station.fields
  if is_growing and not falls_if_left(copy station) and imbalance(waited) < imbalance(station) {
    found.push("wait")
  }

  for field in 0..field_count {
    for crop in Crop.all {
      var sown = copy station
      sown.sow(field, crop) catch _ { continue }
      if falls_if_left(copy sown) { continue }
      is_better = imbalance(after_half_a_minute(sown)) < imbalance(waited)
      if is_better or falls_if_left(copy station) { found.push("{crop.name} in field {field + 1}") }
    }
  }

  found
}

fn after_half_a_minute(take station: Station) -> Station {
  _ = pass(edit station, 30s)
  station
}

fn imbalance(station: Station) -> F64 { moment(station.load()).length() }

test "a hint says so if its move is a gamble" {
  var station = after_haste(1, 40)
  order = order_for(1)
  _ = follow_advice(edit station, order, every_few_frames(1), until: now => {
    advise(now, order).is_gamble and is_safe_to_leave(now)
  })

  // Every field is ripe wheat, and the loss of any is 60 g·m.
  expect station.fields.load().mass == 9 * 120_000 and station.stack.limit() < 60_000_000
  expect words.guidance(station, order) == "Waiting won’t help. You may have to risk some bales."
  expect words.hint(station, order) == "Cut field 9, though it may cost you some bales."
}

test "a hint warns of a cut, a wait or a bale that brings the stack down after mistakes" {
  (number, moves, seconds, expected) =
    each((11, 12, 0, "Cut field 9"), (75, 16, 2, "Wait"), (555, 16, 3, "Let go of the bale now"))
  var station = after_haste(number, moves)
  order = order_broken_by(station)
  end = station.clock + 1000 * seconds
  _ = follow_advice(edit station, order, every_few_frames(4), until: now => now.clock == end)
  hint = words.hint(station, order)
  expect not station.is_overstrained()
  expect words.guidance(station, order)
    == "The pin may cross the dashed circle, even if you only wait."
  obey(advise(station, order), edit station)
  expect falls_if_left(station)
  expect hint == "{expected}, though it may cost you some bales."
}

test "no hint's words leave out the warning if following them brings the stack down" {
  set_time_limit(5m)
  var falls = 0
  for ring in 1..=last_ring {
    var station = after_haste(ring, 1 + ring % 60)
    order = order_for(ring)
    for _ in 0..4 {
      hint = words.hint(station, order)
      obey(advise(station, order), edit station)
      if falls_if_left(copy station) {
        expect hint.ends_with(", though it may cost you some bales.")
        falls += 1
      }

      _ = pass(edit station, 1s)
    }
  }

  expect falls > 0
}

test "the note doesn't offer to sow when no field is bare" {
  station = meadow_ring(sown_with([:oats; 9]))
  expect words.guidance(station, order_for(1)) == "Wait for the oats to ripen."
}

test "the note doesn't say that a steady ring is loping" {
  var station = after_haste(270, 31)
  order = order_for(270)
  obey(advise(station, order), edit station)
  _ = pass(edit station, 1s)
  expect words.verdict(station) == "Steady" and station.hands.is_holding()
  expect words.guidance(station, order)
    == "Hold on to the bale, and wait for the wheat to catch up."
}

test "what the note says of the ring is so, and what it asks for can be done" {
  set_time_limit(5m)
  (is_orderly, has_spare) = (each(false, true), each(false, true))
  for ring in 1..=last_ring {
    moves = 1 + ring % 60
    var station = if has_spare {
      after_haste_with_a_spare(ring, is_orderly)
    } else if is_orderly {
      after_orderly_haste(ring, moves)
    } else {
      after_haste(ring, moves)
    }

    order = order_for(ring)
    end = station.clock + 60_000
    _ = follow_advice(
      edit station,
      order,
      every_few_frames(4),
      until: now => now.is_finished() or now.clock == end,
      watch: now => expect_a_true_note(now, order),
    )
  }
}

fn expect_a_true_note(station: Station, order: Order) {
  note = words.guidance(station, order).lower_ascii()
  (plots, hands) = (station.fields.plots, station.hands)
  if note.contains("sow ") { expect plots.any(plot => plot is none) }
  if note.contains("plow ") { expect plots.any(plot => plot is not none) }
  if note.contains("cut ") {
    expect hands == :empty and not ripe_fields(station).is_empty()
  }

  if note.contains("set the") or note.contains("let it go") { expect hands.is_holding() }
  if note.contains("put the") { expect hands.is_holding() and station.spare is none }
  if note.contains("pick up") { expect hands == :empty }
  if note.contains("spare") { expect station.spare is not none }
  if note.contains("hold on") { expect hands != :empty }
  if note.contains("here comes") { expect hands != :empty and not hands.is_holding() }
  if note.contains("steady") or note.contains("let it go") { expect station.is_steady() }
  if note.contains("loping") { expect not station.is_steady() }
  for crop in Crop.all {
    if note.contains("field of {crop.name}") {
      expect plots.has(Planting.ripe(crop)) and order.next_crop(station.stack) == crop
    }

    if note.contains("sow {crop.name}") { expect order.next_crop(station.stack) == crop }
    if note.contains("wait for the {crop.name}") {
      expect plots.any(plot => plot is some(sown) and sown.crop == crop and not sown.is_ripe())
    }
  }
}

test "no refusal says to set a bale that would spoil the order, if there's room to put it down" {
  set_time_limit(5m)
  var told = 0
  for ring in 1..=last_ring {
    order = Order.numbered(ring)
    var station = after_orderly_haste(ring, 10 + ring % 60)
    wanted = order.next_crop(station.stack) else continue
    wrong = ripe_fields(station).filter(field => not order.wants_cut(station, field))
    station.cut(wrong.first() else continue)

    // It's tried both on its way, and once it has arrived.
    for _ in 0..2 {
      if station.hands == :empty or order.next_crop(station.stack) != wanted { break }
      for reason in refusals(station) {
        said = words.refusal(reason, station, order).lower_ascii()
        expect not said.contains("set ") and not said.contains("let ")
        if said.starts_with("your hands are full") { told += 1 }
      }

      _ = pass(edit station, 1s)
    }
  }

  expect told > 1000
}

// The reason for each move that would be refused now.
fn refusals(station: Station) -> List<Refusal> {
  var reasons = List<Refusal>(), tried = copy station
  _ = tried.place() catch reason { reasons.push(reason) }
  var blunders: List<Blunder> = [:move_spare]
  for field in 0..field_count {
    blunders.extend([:work(:sow(field, :oats)), :work(:cut(field)), :work(:plow(field))])
  }

  for blunder in blunders {
    tried = copy station
    commit(edit tried, blunder) catch reason { reasons.push(reason) }
  }

  reasons
}

// In half a minute, every crop has ripened and any strain has had time to tell.
fn falls_if_left(take station: Station) -> Bool {
  for _ in 0..4 * 30 {
    if not station.advance(250).is_empty() { return true }
  }

  false
}

fn recovers_from_haste(number: Int, moves: Int, frames: Frames = 1) -> Bool {
  var station = after_haste(number, moves)
  _ = follow_advice(edit station, order_for(number), every_few_frames(frames))
  station.is_finished()
}

// Some of these tests have layouts from beyond the last ring.
fn order_for(number: Int) -> Order {
  if RingNumber.of(number) is some(ring) { Order.numbered(ring) } else { Order.drawn(number) }
}

fn order_broken_by(station: Station) -> Order {
  orders = List.filled_by(20, i => Order.numbered(i + 1))
  orders.first_where(order => order.progress(station.stack) is :off_order(_))
    else panic("the stack is empty")
}
