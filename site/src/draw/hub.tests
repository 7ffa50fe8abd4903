import random
import ../rules/crops { Crop }
import ../rules/games { Game }
import ../rules/layout { Layout }
import ../rules/moves { Move }

const first_bale_set = Game { ring: 1, moves: "0:1 1:_" }

test "the pin follows the weight of the stack as it sways" {
  station = first_bale_set.at(10s)

  // The ring weighs 999 g, and its 27.61 g·m to the right have swung the 60 g bale by a sixteenth
  // of that.
  expect (pin_place(station).x - (27_610.0 + 60.0 * 27.61 / 16.0) / 999.0).abs() < 0.001
}

// How many millimeters outside this circle the pin is drawn.
fn pin_beyond(circle: [Place], station: Station) -> F64 {
  center = circle[0].mix(circle[circle.size / 2], 0.5)
  (pin_place(station) - center).length() - (circle[0] - center).length()
}

test "the pin is drawn inside the small circle just when the ring is steady" {
  var station = first_bale_set.at(1s)
  expect not station.is_steady()
  for _ in 0..400 {
    expect (pin_beyond(small_circle(station), station) <= 0.0) == station.is_steady()
    _ = station.advance(25)
  }

  expect station.is_steady()
}

// A reckless farmer gets stacks of every height, and takes the pin out on every side.
test "strain builds while the pin is drawn outside the dashed circle, and drains while it's inside" {
  ring = each(1..=5)
  var station = Station(Layout.numbered(ring)), dice = random.new(ring)
  var built = 0, drained = 0
  for _ in 0..4000 {
    if dice.below(4) == 0 {
      move = Move.on(dice.below(9), station.fields, :seed(Crop.all[dice.below(3)]))
      move.make(edit station) catch _ {}
      _ = station.place() catch _ {}
    }

    before = station.strain
    if not station.advance(100).is_empty() or station.stack.bales.is_empty() { continue }
    if station.is_finished() { break }

    // The pin is rounded to a micrometer along each axis.
    beyond = pin_beyond(dashed_circle(station), station)
    if station.strain > before {
      expect beyond > -0.0015
      built += 1
    } else {
      expect beyond < 0.0015 and station.strain == max(before - 100, 0)
      if before > 0 { drained += 1 }
    }
  }

  expect built > 0 and drained > 0
}
