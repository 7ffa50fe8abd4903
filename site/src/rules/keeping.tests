import ./layout { Layout }
import ./positions { pass }

test "the spare lies through a collapse, and can then be picked up" {
  var station = Station(Layout.numbered(1))
  station.cut(0)
  _ = pass(edit station, 1s)
  hauling = List.filled(4, Event.frame(250))
  sowing = [1, 2, 3, 5, 6, 7].map(field => Event.work(:sow(field, :wheat)))
  waiting = List.filled(4 * 28, Event.frame(250))
  put_down_and_come_back(
    edit station,
    [Event.work(:cut(8))] + hauling + [Event.set_bale] + sowing + waiting,
  )
  expect station.stack.bales.is_empty() and station.hands.cargo()?.crop == crops.Crop.oats
}
