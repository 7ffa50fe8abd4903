import ./layout { Layout }
import ./positions { pass }

test "a forecast comes true" (number: u16, frames: u8) {
  var station = Station(Layout.numbered(number))
  if station.fields.plots.find_where(plot => plot?.is_ripe() else false) is some(field) {
    station.cut(field)
  }

  expected = forecast(station, station.fields, wait: trip_time + 250 * Int(frames))
  _ = pass(edit station, 1s + 250ms * Int(frames))
  expect station.load() == expected
}

test "no crop is still growing after the longest wait" {
  expect Crop.all.all(crop => crop.ripens_in <= longest_wait)
}
