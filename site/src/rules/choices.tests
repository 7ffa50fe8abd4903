import ../words
import ./advice { advise }
import ./following { every_few_frames, follow_advice }
import ./games
import ./logbook { last_ring }
import ./order { Order }
import ./positions { drawn_position, falls_if_left, pass }

// Each wait or sowing after which no bale falls, and the ring is the better balanced for it.
fn gentler_moves(station: Station) -> List<Text> {
  var found = List<Text>()
  waited = after_half_a_minute(copy station)
  is_growing = waited.fields != station.fields
  if is_growing and not falls_if_left(copy station) and imbalance(waited) < imbalance(station) {
    found.push("wait")
  }

  for field in 0..field_count {
    for crop in Crop.all {
      var sown = copy station
      sown.sow(field, crop) catch _ { continue }
      if falls_if_left(copy sown) { continue }
      is_better = imbalance(after_half_a_minute(sown)) < imbalance(waited)
      if is_better or falls_if_left(copy station) { found.push("{crop.name} in field {field + 1}") }
    }
  }

  found
}

fn after_half_a_minute(take station: Station) -> Station {
  _ = pass(edit station, 30s)
  station
}

fn imbalance(station: Station) -> F64 { moment(station.load()).length() }

test "the hints sow or wait, where plowing first would bring the stack down" {
  (game, time, hint, guidance) = each(
    (
      games.two_bare_fields,
      158s,
      "Sow oats in field 7.",
      "Sow a field on the right, to draw the pin toward the hub.",
    ),
    (
      games.green_wheat,
      143s,
      "Wait, though it may cost you some bales.",
      "It may be close, but wait for the wheat to catch up.",
    ),
  )
  var station = game.at(time)
  expect words.hint(station, game.order()) == hint
  expect words.guidance(station, game.order()) == guidance
  expect follow_advice(edit station, game.order(), every_few_frames(each(1, 4, 20))).fallen == 0
  expect station.is_finished() and game.order().progress(station.stack) == :complete
}

test "no hint plows at a risk, if a sowing or a wait would help and leave the stack standing" {
  set_time_limit(5m)
  most_slip = each(0, 8)
  var risks = 0
  for ring in 1..=last_ring {
    order = Order.numbered(ring)
    var station = drawn_position(ring, ring, most_slip)
    _ = follow_advice(edit station, order, every_few_frames(4), watch: now => {
      advice = advise(now, order)
      if advice.is_gamble and words.hint(now, order).starts_with("Plow") {
        expect gentler_moves(now) == []
        risks += 1
      }
    })
  }

  expect risks > 100
}
