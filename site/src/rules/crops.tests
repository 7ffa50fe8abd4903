test frame_between {
  10.9, 27.5     => some(17)
  10.1, 10.9     => none
  10.0, 9.0      => none
  10.0, 60_000.0 => some(250)
}

test "frames that aren't whole milliseconds long still add up to a second" {
  rate = each(30, 60, 144, 2000)
  times = List.filled_by(rate + 1, i => 1000.0 * F64(i) / F64(rate))
  expect List.filled_by(rate, i => frame_between(times[i], times[i + 1]) else 0).sum() == 1000
}
