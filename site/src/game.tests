import test_tabs { wait }
import ./helpers { open_game, tags }

with test_tabs

// The first ring's barley starts at 36 g, and gains 6 g in each second of the game's time.
test "the game keeps time when frames vary" {
  set_time_limit(3m)
  tab = open_game()
  for rate in [60, 7, 144] {
    tab.set_frame_rate(rate)
    wait(1s)
  }

  wait(80ms)
  expect tags(tab)[4] == "Barley 54 g"
}

test "a hidden tab's whole absence counts as one frame" {
  tab = open_game()
  wait(1s)
  tab.hide()
  wait(1m)
  tab.show()
  wait(1s)

  // That's two seconds, and the longest frame of 250 ms.
  expect tags(tab)[4] == "Barley 49 g"
}
