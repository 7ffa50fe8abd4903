import ./layout { Lots }

test "patience finishes the numbered rings, with fifteen square bales and one afloat" {
  station = finish_patiently(Layout.numbered(each(1..=20)), 250)
  expect station.is_finished()
  expect station.stack.bales.size == 15 and station.stack.crookedness() == 0
}

test "patience finishes the most lopsided rings" {
  landmarks = each(
    [layout.Landmark.silo, :silo, :meadow, :meadow, :meadow, :meadow],
    [layout.Landmark.meadow, :meadow, :silo, :silo, :meadow, :meadow],
    [layout.Landmark.meadow, :meadow, :meadow, :meadow, :silo, :silo],
  )
  expect finish_patiently(Layout { lots: Lots { landmarks }, fields: Fields {} }, 17).is_finished()
}
