test "a landmark is drawn where its weight is" {
  lot = each(0..layout.lot_count)
  drawn = Footing.on_floor(lot_angle(lot), 0.0, 0.0).at(0.0, 20.0, 0.0)
  expect (drawn.x.round(), drawn.y.round()) == (F64(lot_center(lot).x), F64(lot_center(lot).y))
}
