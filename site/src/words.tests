import ./rules/crops { Planting }
import ./rules/fields { Fields }
import ./rules/layout { Layout, Lots }

test "the verdict names the heavy side, and the note names the other" {
  (field, heavy_side, light_side) = each((0, "left", "right"), (8, "right", "left"))
  var fields = Fields {}
  fields.plots[field] = Planting.ripe(:wheat)
  station = Station(Layout { lots: Lots { landmarks: [:meadow; 6] }, fields })
  expect verdict(station) == "The {heavy_side} is heavy"
  expect guidance(station) == "Sow a field on the {light_side}, to draw the pin toward the hub."
}
