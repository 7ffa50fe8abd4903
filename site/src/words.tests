import ./rules/crops { Planting }
import ./rules/positions { meadow_ring, pass, ripe_with }

test "the verdict names the heavy side, and the note names the other" {
  (field, heavy_side, light_side) = each((0, "left", "right"), (8, "right", "left"))
  var fields = ripe_with(:wheat, [field])
  fields.plots[4] = Planting.ripe(:oats)
  var station = meadow_ring(fields)
  station.cut(4)
  _ = pass(edit station, 1s)
  _ = station.place()
  expect verdict(station) == "The {heavy_side} is heavy"

  // The second ring's order begins with barley, so only the balance is left to think of.
  expect guidance(station, Order.numbered(2))
    == "Sow a field on the {light_side}, to draw the pin toward the hub."
}

test "the ending names everything that kept a game from its next seal" {
  wrong = Progress.off_order(Mismatch { beneath: 4, found: :oats, wanted: :barley })
  expect shortfall(wrong, 2, true)
    == "The order isn’t filled: bale 5 is oats, and should be barley."
  expect shortfall(:complete, 1, true)
    == "The order is filled, but 1 bale was lost and you asked for a hint."
  expect shortfall(:complete, 3, false) == "The order is filled, but 3 bales were lost."
  expect shortfall(:complete, 0, true) == "The order is filled, but you asked for a hint."
}
