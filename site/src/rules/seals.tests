test "a game earns one seal, two for the order, and three if it's also clean and unaided" {
  order = Order.numbered(1)
  (filled, unfilled) = (order.stack, Order.numbered(2).stack)
  expect earned(order, unfilled, 0, false) == 1 and earned(order, unfilled, 2, true) == 1
  expect earned(order, filled, 1, false) == 2 and earned(order, filled, 0, true) == 2
  expect earned(order, filled, 0, false) == 3
}

test "a ring keeps its most seals, and games don't add up" {
  var sealbook = Sealbook {}
  for seals in [2, 2, 1] { sealbook.record(7, seals) }
  expect sealbook.on(7, Logbook {}) == 2 and sealbook.on(8, Logbook {}) == 0
}

test "the total counts each ring once, from the first to the last" {
  var sealbook = Sealbook {}, logbook = Logbook {}
  for ring in [1, 7, 999, 1000] { logbook.best_times[ring] = 60_000 }
  sealbook.record(7, 3)
  expect sealbook.total(logbook) == 5
}
