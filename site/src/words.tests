import ./rules/choices { ripe_fields }
import ./rules/crops { Planting }
import ./rules/fields { field_count }
import ./rules/following { every_few_frames, follow_advice, obey, order_for }
import ./rules/positions {
  Blunder, after_haste, after_haste_with_a_spare, after_orderly_haste, commit, drawn_position,
  falls_if_left, meadow_ring, pass, ripe_with, sown_with,
}
import ./rules/safety { is_safe_to_leave }

fn expect_a_true_note(station: Station, order: Order) {
  note = guidance(station, order).lower_ascii()
  (plots, hands) = (station.fields.plots, station.hands)
  if note.contains("sow ") { expect plots.any(plot => plot is none) }
  if note.contains("plow ") { expect plots.any(plot => plot is not none) }
  if note.contains("cut ") {
    expect hands == :empty and not ripe_fields(station).is_empty()
  }

  if note.contains("set the") or note.contains("let it go") { expect hands.is_holding() }
  if note.contains("put the") { expect hands.is_holding() and station.spare is none }
  if note.contains("pick up") { expect hands == :empty }
  if note.contains("spare") { expect station.spare is not none }
  if note.contains("hold on") { expect hands != :empty }
  if note.contains("here comes") { expect hands != :empty and not hands.is_holding() }
  if note.contains("steady") or note.contains("let it go") { expect station.is_steady() }
  if note.contains("loping") { expect not station.is_steady() }
  for crop in Crop.all {
    if note.contains("field of {crop.name}") {
      expect plots.has(Planting.ripe(crop)) and order.next_crop(station.stack) == crop
    }

    if note.contains("sow {crop.name}") { expect order.next_crop(station.stack) == crop }
    if note.contains("wait for the {crop.name}") {
      expect plots.any(plot => plot is some(sown) and sown.crop == crop and not sown.is_ripe())
    }
  }
}

// The reason for each move that would be refused now.
fn refusals(station: Station) -> List<Refusal> {
  var reasons = List<Refusal>(), tried = copy station
  _ = tried.place() catch reason { reasons.push(reason) }
  var blunders: List<Blunder> = [:move_spare]
  for field in 0..field_count {
    blunders.extend([:work(:sow(field, :oats)), :work(:cut(field)), :work(:plow(field))])
  }

  for blunder in blunders {
    tried = copy station
    commit(edit tried, blunder) catch reason { reasons.push(reason) }
  }

  reasons
}

fn order_broken_by(station: Station) -> Order {
  orders = List.filled_by(20, i => Order.numbered(i + 1))
  orders.first_where(order => order.progress(station.stack) is :off_order(_))
    else panic("the stack is empty")
}

test "the verdict names the heavy side, and the note names the other" {
  (field, heavy_side, light_side) = each((0, "left", "right"), (8, "right", "left"))
  var fields = ripe_with(:wheat, [field])
  fields.plots[4] = Planting.ripe(:oats)
  var station = meadow_ring(fields)
  station.cut(4)
  _ = pass(edit station, 1s)
  _ = station.place()
  expect verdict(station) == "The {heavy_side} is heavy"

  // The second ring's order begins with barley, so only the balance is left to think of.
  expect guidance(station, Order.numbered(2))
    == "Sow a field on the {light_side}, to draw the pin toward the hub."
}

test "the ending names everything that kept a game from its next seal" {
  wrong = Progress.off_order(Mismatch { beneath: 4, found: :oats, wanted: :barley })
  expect shortfall(wrong, 2, true)
    == "The order isn’t filled: bale 5 is oats, and should be barley."
  expect shortfall(:complete, 1, true)
    == "The order is filled, but 1 bale was lost and you asked for a hint."
  expect shortfall(:complete, 3, false) == "The order is filled, but 3 bales were lost."
  expect shortfall(:complete, 0, true) == "The order is filled, but you asked for a hint."
}

test "a hint says so if its move is a gamble" {
  var station = after_haste(1, 40)
  order = order_for(1)
  _ = follow_advice(edit station, order, every_few_frames(1), until: now => {
    advise(now, order).is_gamble and is_safe_to_leave(now)
  })

  // Every field is ripe wheat, and the loss of any is 60 g·m.
  expect station.fields.load().mass == 9 * 120_000 and station.stack.limit() < 60_000_000
  expect guidance(station, order) == "Waiting won’t help. You may have to risk some bales."
  expect hint(station, order) == "Cut field 9, though it may cost you some bales."
}

test "a hint warns of a cut, a wait or a bale that brings the stack down after mistakes" {
  (number, moves, seconds, expected) =
    each((11, 12, 0, "Cut field 9"), (75, 16, 2, "Wait"), (555, 16, 3, "Let go of the bale now"))
  var station = after_haste(number, moves)
  order = order_broken_by(station)
  end = station.clock + 1000 * seconds
  _ = follow_advice(edit station, order, every_few_frames(4), until: now => now.clock == end)
  said = hint(station, order)
  expect not station.is_overstrained()
  expect guidance(station, order) == "The pin may cross the dashed circle, even if you only wait."
  obey(advise(station, order), edit station)
  expect falls_if_left(station)
  expect said == "{expected}, though it may cost you some bales."
}

test "no hint's words leave out the warning if following them brings the stack down" {
  set_time_limit(5m)
  var falls = 0
  for ring in 1..=last_ring {
    var station = after_haste(ring, 1 + ring % 60)
    order = order_for(ring)
    for _ in 0..4 {
      said = hint(station, order)
      obey(advise(station, order), edit station)
      if falls_if_left(copy station) {
        expect said.ends_with(", though it may cost you some bales.")
        falls += 1
      }

      _ = pass(edit station, 1s)
    }
  }

  expect falls > 0
}

test "if a sowing is a gamble and yet leaves the stack standing, the note says to sow" {
  set_time_limit(5m)
  var sowings = 0
  for ring in 1..=200 {
    order = Order.numbered(ring)
    var station = drawn_position(ring, ring, 0)
    _ = follow_advice(edit station, order, every_few_frames(4), watch: now => {
      expect_a_true_note(now, order)
      advice = advise(now, order)
      if advice.is_gamble and advice.step.move() is some(:sow(_, _)) {
        is_told = guidance(now, order).starts_with("It may be close, but sow a field")
        expect is_told == not falls_if_left(advice.step.taken_on(now))
        if is_told { sowings += 1 }
      }
    })
  }

  expect sowings > 10
}

test "the note doesn't offer to sow when no field is bare" {
  station = meadow_ring(sown_with([:oats; 9]))
  expect guidance(station, order_for(1)) == "Wait for the oats to ripen."
}

test "the note doesn't say that a steady ring is loping" {
  var station = after_haste(270, 31)
  order = order_for(270)
  obey(advise(station, order), edit station)
  _ = pass(edit station, 1s)
  expect verdict(station) == "Steady" and station.hands.is_holding()
  expect guidance(station, order) == "Hold on to the bale, and wait for the wheat to catch up."
}

test "what the note says of the ring is so, and what it asks for can be done" {
  set_time_limit(5m)
  (is_orderly, has_spare) = (each(false, true), each(false, true))
  for ring in 1..=last_ring {
    moves = 1 + ring % 60
    var station = if has_spare {
      after_haste_with_a_spare(ring, is_orderly)
    } else if is_orderly {
      after_orderly_haste(ring, moves)
    } else {
      after_haste(ring, moves)
    }

    order = order_for(ring)
    end = station.clock + 60_000
    _ = follow_advice(
      edit station,
      order,
      every_few_frames(4),
      until: now => now.is_finished() or now.clock == end,
      watch: now => expect_a_true_note(now, order),
    )
  }
}

test "no refusal says to set a bale that would spoil the order, if there's room to put it down" {
  set_time_limit(5m)
  var told = 0
  for ring in 1..=last_ring {
    order = Order.numbered(ring)
    var station = after_orderly_haste(ring, 10 + ring % 60)
    wanted = order.next_crop(station.stack) else continue
    wrong = ripe_fields(station).filter(field => not order.wants_cut(station, field))
    station.cut(wrong.first() else continue)

    // It's tried both on its way, and once it has arrived.
    for _ in 0..2 {
      if station.hands == :empty or order.next_crop(station.stack) != wanted { break }
      for reason in refusals(station) {
        said = refusal(reason, station, order).lower_ascii()
        expect not said.contains("set ") and not said.contains("let ")
        if said.starts_with("your hands are full") { told += 1 }
      }

      _ = pass(edit station, 1s)
    }
  }

  expect told > 1000
}
