fn stack_of(crops: [Crop], slip: Slip = 0) -> Stack {
  var stack = Stack()
  for crop in crops { stack.add(crop, slip) }
  stack
}

test "each bale's weight is at its middle" {
  expect stack_of([:wheat, :oats, :barley], slip: -5).weights() == [
    Weight { mass: 120_000, at: Point { x: -5, y: -492 } },
    Weight { mass: 60_000, at: Point { x: -5, y: -450 } },
    Weight { mass: 90_000, at: Point { x: -5, y: -415 } },
  ]
}

test "halfway to the hub a weight presses half as hard, and at the axis not at all" {
  (y, reading) = each((-520, 90_000), (-260, 45_000), (0, 0))
  expect pressure(Weight { mass: 90_000, at: Point { x: 0, y } }) == reading
}

test "it takes 15 bales of oats, 10 of barley or 8 of wheat to reach the hub" {
  (crop, count) = each((Crop.oats, 15), (Crop.barley, 10), (Crop.wheat, 8))
  expect not stack_of(List.filled(count - 1, crop)).reaches_hub()
  expect stack_of(List.filled(count, crop)).reaches_hub()
}

test "a tall or crooked stack stands less" {
  expect stack_of([:oats]).limit() == 166 * gram_meter
  expect stack_of([:wheat; 5]).limit() == 130 * gram_meter
  expect stack_of([:wheat; 5], slip: -10).limit() == 105 * gram_meter
  expect stack_of([:wheat; 5], slip: 36).limit() == 55 * gram_meter
}

test "a collapse takes the top third" {
  (count, standing) = each((1, 0), (3, 2), (4, 2), (9, 6))
  var stack = stack_of(List.filled(count, Crop.oats))
  expect stack.topple().size == count - standing
  expect stack.courses() == standing * 2
}

test "after a collapse, a bale is judged against the top one that's still standing" {
  var stack = stack_of([:oats, :oats], slip: -32)
  stack.add(:oats, 12)
  expect stack.supports(15) and not stack.supports(-36)
  _ = stack.topple()
  expect stack.supports(-36) and not stack.supports(15)
}
