// A farmer who did nothing would lose no bales either.
test "the obedient farmer does build the tower" {
  var station = Station(Layout.numbered(79))
  turns = List.filled_by(2000, i => if i % 2 == 0 { Turn.hint } else { Turn.frame(250) })
  expect obey(edit station, Order.numbered(79), turns) == 0
  expect station.is_finished()
}
