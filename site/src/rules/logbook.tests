test "a typed number is a ring just if it's a whole one from 1 to 999" {
  expect read_ring("1") == 1 and read_ring("999") == 999 and read_ring(" 050 ") == 50
  expect read_ring(each("", "  ")) fails BadNumber.blank
  expect read_ring(each("2.5", "1e2", "5 0", "ten", "1,000")) fails BadNumber.not_whole
  expect read_ring(each("0", "1000", "-3", "9".repeat(30))) fails BadNumber.out_of_range
}
