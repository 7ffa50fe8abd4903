import ./forecast { forecast }
import ./positions { meadow_ring, pass, ripe_with }

// A ring with no landmarks and one bale of oats, which stands 166 g·m and puts 30.36 on the near
// side.
fn one_bale_up() -> Station {
  var station = meadow_ring(ripe_with(:oats, [0]))
  station.cut(0)
  _ = pass(edit station, 1s)
  _ = station.place()
  station
}

fn is_ever_overstrained(take station: Station) -> Bool {
  for _ in 0..4 * 30 {
    _ = station.advance(250)
    if station.is_overstrained() { return true }
  }

  false
}

test "a ring isn't safe to leave if its seed will be too heavy once it's ripe" {
  // Three fields of wheat come to 170.88 g·m, and the fourth adds 42.48 along each axis.
  var station = one_bale_up()
  for field in 3..=5 { station.sow(field, :wheat) }
  expect is_safe_to_leave(station) and not is_ever_overstrained(station)
  station.sow(2, :wheat)
  expect station.is_steady()
  expect not is_safe_to_leave(station) and is_ever_overstrained(station)
}

test "nor is it if one side ripens before the other, though they balance in the end" {
  var station = one_bale_up()
  for field in 0..=3 { station.sow(field, :wheat) }
  _ = pass(edit station, 19s)
  station.sow(8, :wheat)
  expect not station.is_overstrained()
  expect forecast(station, station.fields).is_within(station.stack.limit())
  expect not is_safe_to_leave(station) and is_ever_overstrained(station)
}

test "a spare's weight counts, and can be what makes a ring safe to leave" {
  var station = one_bale_up()
  station.sow(0, :oats)
  _ = pass(edit station, 12s)
  station.cut(0)
  _ = pass(edit station, 1s)

  // The sky comes to 213 g·m. The stack and the farmer take off 32, and the spare another 29.
  station.move_spare()
  for field in 3..=5 { station.sow(field, :wheat) }
  for field in [2, 6] { station.sow(field, :oats) }
  expect is_safe_to_leave(station) and not is_ever_overstrained(station)
}
