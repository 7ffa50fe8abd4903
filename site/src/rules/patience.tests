import ./layout { Lots }

type Rhythm = List<Frame> where it.size > 0

// Gives these frames in turn, over and over.
type Display { rhythm: Rhythm, idle_frames: Size, shown: Size = 0 }

Display is Frames {
  fn next(edit self) -> Frame {
    frame = @rhythm[@shown % @rhythm.size]
    @shown += 1
    frame
  }

  fn hesitation(edit self) -> Size { @idle_frames }
}

fn finish_at(layout: Layout, rhythm: Rhythm, idle_frames: Size = 0) -> Station {
  with Frames = Display { rhythm, idle_frames } { finish_patiently(layout) }
}

test "patience finishes the numbered rings, with fifteen square bales and one afloat" {
  station = finish_at(Layout.numbered(each(1..=20)), [250])
  expect station.is_finished()
  expect station.stack.bales.size == 15 and station.stack.crookedness() == 0
}

test "patience finishes the most lopsided rings" {
  landmarks = each(
    [layout.Landmark.silo, :silo, :meadow, :meadow, :meadow, :meadow],
    [layout.Landmark.meadow, :meadow, :silo, :silo, :meadow, :meadow],
    [layout.Landmark.meadow, :meadow, :meadow, :meadow, :silo, :silo],
  )
  expect finish_at(Layout { lots: Lots { landmarks }, fields: Fields {} }, [17]).is_finished()
}

test "patience finishes a ring in a browser that stutters" {
  station = finish_at(Layout.numbered(79), [16, 17, 17, 250, 1, 33, 250, 250, 8])
  expect station.is_finished() and station.stack.bales.size == 15
}

test "patience finishes a ring for a farmer who takes a minute over every move" {
  station = finish_at(Layout.numbered(79), [250], idle_frames: 240)
  expect station.is_finished() and station.stack.bales.size == 15

  // Each of sixteen bales is sown, cut and set.
  expect station.clock > 16 * 3 * 60_000
}
