import ../rules/layout { Layout }

// The first ring, with one bale of oats stacked.
fn one_bale_up() -> Station {
  var station = Station(Layout.numbered(1))
  station.cut(0)
  for _ in 0..4 { _ = station.advance(250) }
  _ = station.place()
  station
}

test "the pin follows the weight of the stack as it sways" {
  var station = one_bale_up()
  for _ in 0..36 { _ = station.advance(250) }

  // The ring weighs 999 g, and its 27.61 g·m to the right have swung the 60 g bale by a sixteenth
  // of that.
  expect (pin_place(station).x - (27_610.0 + 60.0 * 27.61 / 16.0) / 999.0).abs() < 0.001
}

test "the pin is drawn inside the small circle just when the ring is steady" {
  var station = one_bale_up()
  expect not station.is_steady()
  for _ in 0..400 {
    circle = circle_for(steady_limit, station)
    center = circle[0].mix(circle[circle.size / 2], 0.5)
    is_inside = (pin_place(station) - center).length() <= (circle[0] - center).length()
    expect is_inside == station.is_steady()
    _ = station.advance(25)
  }

  expect station.is_steady()
}
