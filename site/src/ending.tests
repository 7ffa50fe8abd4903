import test_tabs { css, wait }
import ./helpers { open_game, play_by_hints }

with test_tabs

test "a whole game ends with its time, and the tools are put away" {
  set_time_limit(5m)
  tab = open_game()
  (seconds, bales) = play_by_hints(tab)
  wait(7s)
  time = "{seconds / 60}:{(seconds % 60).zero_pad(2)}"
  expect tab.texts(css(".ending dd")) == [time, "{bales}", "0"]
  expect tab.count(css(".tag, .seed")) == 0
}
