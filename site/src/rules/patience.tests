import ./layout { Lots }
import ./logbook { RingNumber, last_ring }

type Rhythm = List<Frame> where it.size > 0

// Gives these frames in turn, over and over.
type Display { rhythm: Rhythm, idle_frames: Size, shown: Size = 0 }

Display is Frames {
  fn next(edit self) -> Frame {
    frame = @rhythm[@shown % @rhythm.size]
    @shown += 1
    frame
  }

  fn hesitation(edit self) -> Size { @idle_frames }
}

fn finish_at(layout: Layout, order: Order, rhythm: Rhythm, idle_frames: Size = 0) -> Station {
  with Frames = Display { rhythm, idle_frames } { finish_patiently(layout, order) }
}

// The order's bales are all square, so these have to be too.
fn expect_a_filled_order(ring: RingNumber, rhythm: Rhythm, idle_frames: Size = 0) -> Station {
  order = Order.numbered(ring)
  station = finish_at(Layout.numbered(ring), order, rhythm, idle_frames: idle_frames)
  expect station.is_finished() and station.stack.bales == order.stack.bales
  station
}

test "patience fills every numbered ring's order, with square bales and one afloat" {
  set_time_limit(2m)
  for ring in 1..=last_ring { _ = expect_a_filled_order(ring, [250]) }
}

test "patience finishes the most lopsided rings" {
  landmarks = each(
    [layout.Landmark.silo, :silo, :meadow, :meadow, :meadow, :meadow],
    [layout.Landmark.meadow, :meadow, :silo, :silo, :meadow, :meadow],
    [layout.Landmark.meadow, :meadow, :meadow, :meadow, :silo, :silo],
  )
  order = Order.numbered(each(1..=6))
  station = finish_at(Layout { lots: Lots { landmarks }, fields: Fields {} }, order, [17])
  expect station.is_finished() and station.stack.bales == order.stack.bales
}

test "patience finishes a ring in a browser that stutters" {
  _ = expect_a_filled_order(79, [16, 17, 17, 250, 1, 33, 250, 250, 8])
}

test "patience finishes a ring for a farmer who takes a minute over every move" {
  station = expect_a_filled_order(79, [250], idle_frames: 240)

  // Each bale, and the one that floats, is sown, cut and set.
  expect station.clock > (station.stack.bales.size + 1) * 3 * 60_000
}
