fn initials(ring: RingNumber) -> Text {
  Order.numbered(ring).crops().map(crop => crop.title.first_bytes(1)).join("")
}

test "the first ring's order is the one that the miller wrote" {
  expect Order.numbered(1).crops()
    == [:oats, :oats, :barley, :oats, :barley, :barley, :wheat, :barley, :wheat, :wheat]
}

test "the 999 orders all differ, have all three crops, and end on reaching 30 courses" {
  orders = List.filled_by(999, i => Order.numbered(i + 1).crops())
  expect Set.of(orders).size == 999
  for crops in orders {
    expect crops.has(:oats) and crops.has(:barley) and crops.has(:wheat)
    expect 30 <= crops.sum(crop => crop.courses) <= 33
    expect crops[..crops.size - 1].sum(crop => crop.courses) < 30
  }
}

// Seals were earned on these, so no change to the dice may change them.
test "a ring always has the same order" {
  expect [initials(2), initials(500), initials(999)] == ["BWOBWWBBW", "BOOOOBBBOWW", "WBBBOOBOOBOO"]
}

// A stack whose bales have slipped to the right and the left in turn.
fn zigzag_of(crops: [Crop]) -> Stack {
  var stack = Stack()
  for i, crop in crops {
    stack.add(crop, if i % 2 == 0 { 20 } else { -20 })
  }

  stack
}

test "a stack is on order while every bale matches, however crooked" {
  order = Order.numbered(1)
  expect order.progress(Stack()) == :wants(:oats)
  expect order.progress(zigzag_of([:oats, :oats])) == :wants(:barley)
  expect order.progress(zigzag_of(order.crops())) == :complete
}

test "a stack is off order at its lowest wrong bale, until that has fallen" {
  order = Order.numbered(1)
  var stack = zigzag_of([:oats, :oats, :barley, :wheat, :oats, :barley])
  wrong = Progress.off_order(Mismatch { beneath: 3, found: :wheat, wanted: :oats })
  expect order.progress(stack) == wrong and order.next_crop(stack) is none
  _ = stack.topple()
  expect order.progress(stack) == wrong
  _ = stack.topple()
  expect order.progress(stack) == :wants(:barley)
}
