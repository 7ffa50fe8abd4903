import ./rules/crops { Planting }
import ./rules/fields { Fields }
import ./rules/layout { Layout, Lots }

test "the verdict names the heavy side, and the note names the other" {
  (field, heavy_side, light_side) = each((0, "left", "right"), (8, "right", "left"))
  var fields = Fields {}
  fields.plots[field] = Planting.ripe(:wheat)
  fields.plots[4] = Planting.ripe(:oats)
  var station = Station(Layout { lots: Lots { landmarks: [:meadow; 6] }, fields })
  station.cut(4)
  for _ in 0..4 { _ = station.advance(250) }
  _ = station.place()
  expect verdict(station) == "The {heavy_side} is heavy"

  // The second ring's order begins with barley, so only the balance is left to think of.
  expect guidance(station, Order.numbered(2))
    == "Sow a field on the {light_side}, to draw the pin toward the hub."
}
