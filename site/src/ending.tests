import test_tabs { css, wait }
import ./helpers { open_game, play_by_hints }

with test_tabs

test "a whole game ends with its time, which is kept as that ring's best" {
  set_time_limit(5m)
  tab = open_game()
  (seconds, bales) = play_by_hints(tab)
  wait(7s)
  time = "{seconds / 60}:{(seconds % 60).zero_pad(2)}"
  expect tab.texts(css(".ending dd")) == [time, "{bales}", "0"]
  expect tab.count(css(".tag, .seed")) == 0
  expect tab.texts(css(".rings p")) == ["Ring 1 {time}, best {time}"]

  tab.click("On to ring 2")
  expect tab.texts(css(".rings p")) == ["Ring 2 0:00"] and tab.count(css(".tag")) == 9
  tab.reload()
  tab.click("Previous ring")
  expect tab.texts(css(".rings p")) == ["Ring 1 0:00, best {time}"]
}
