import ../words
import ./advice { advise }
import ./balance { gram_meter }
import ./following { every_few_frames, follow_advice, follow_to_step, obey }
import ./games
import ./logbook { last_ring }
import ./order { Order }
import ./positions { after_orderly_haste, drawn_position, meadow_ring, pass, sown_with }

fn gives_up(station: Station, order: Order) -> Bool {
  words.hint(station, order).contains("give up")
    or words.guidance(station, order).contains("out of reach")
}

test "the hints make room for the crop that's wanted, and leave the ripe ones that aren't" {
  var station = meadow_ring(sown_with([:oats; 9]))
  _ = pass(edit station, 12s)
  order = Order.numbered(999)
  expect words.guidance(station, order) == "Plow a field under, to make room for your next bale."
  expect words.hint(station, order) == "Plow field 9 under."
  obey(advise(station, order), edit station)
  expect words.guidance(station, order) == "Sow wheat for your next bale."
  expect words.hint(station, order) == "Sow wheat in field 9."
}

test "following the advice fills every numbered ring's order after haste that keeps to it" {
  set_time_limit(5m)
  for ring in 1..=last_ring {
    order = Order.numbered(ring)
    var station = after_orderly_haste(ring, 10 + ring % 150)
    _ = follow_advice(edit station, order, every_few_frames(4))
    expect station.is_finished() and order.progress(station.stack) == :complete
  }
}

test "the hints don't give up on an order that takes more than one change to the fields" {
  (game, time) =
    each((games.heavy_on_the_right, 126s), (games.thin_sky, 183s), (games.wheat_left_over, 135s))
  order = game.order()

  // It's before any key that was pressed in that second.
  var station = game.at(time - 1s)
  _ = pass(edit station, 1s)
  _ = follow_advice(edit station, order, every_few_frames(4), watch: now => {
    expect not gives_up(now, order)
  })

  expect order.progress(station.stack) == :complete
}

test "the hints fill that order wherever within 5 mm a timed bale lands" {
  (order, aside) = (games.heavy_on_the_right.order(), F64(each(-5..=5)))
  var station = games.heavy_on_the_right.at(126s)
  while not station.stack.reaches_hub() {
    follow_to_step(edit station, order, step => step is :set_bale | :time_bale)
    while not station.is_steady() and station.sway().round() != aside {
      expect station.advance(2).is_empty()
    }

    expect station.place() is :stacked(_)
  }

  expect follow_advice(edit station, order, every_few_frames(4)).fallen == 0
  expect station.is_finished() and order.progress(station.stack) == :complete
}

test "from a square stack under any sky, the hints fill the order and never say to give it up" {
  set_time_limit(5m)
  for ring in 1..=last_ring {
    order = Order.numbered(ring)
    var station = drawn_position(ring, last_ring + ring, 0)

    // With no room to put it down, a wrong bale has to be stacked.
    is_wrong = station.hands.cargo() is some(cargo) and order.next_crop(station.stack) != cargo.crop
    if is_wrong and station.spare is not none { continue }
    _ = follow_advice(edit station, order, every_few_frames(4), watch: now => {
      if now.stack.crookedness() == 0 { expect not gives_up(now, order) }
    })

    expect order.progress(station.stack) == :complete
  }
}

test "a hint says so if a stack is so crooked that it gives up on the order" {
  (ring, guidance, hint) = each(
    (
      344,
      "The order looks out of reach. Cut any ripe field.",
      "Cut field 1 and give up on the order.",
    ),
    (
      505,
      "Waiting won’t help. You may have to risk some bales.",
      "Cut field 9 and give up on the order, though it may cost you some bales.",
    ),
  )
  order = Order.numbered(ring)
  var station = after_orderly_haste(ring, 60)
  _ = follow_advice(
    edit station,
    order,
    every_few_frames(4),
    until: now => advise(now, order).gives_up,
    watch: now => { expect order.next_crop(now.stack) is not none },
  )
  expect station.stack.limit() < 65 * gram_meter
  expect words.guidance(station, order) == guidance and words.hint(station, order) == hint
  _ = follow_advice(edit station, order, every_few_frames(4))
  expect station.is_finished()
}
