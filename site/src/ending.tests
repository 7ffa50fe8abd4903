import test_tabs { TestColor, css, wait }
import ./helpers { open_game, play_by_hints, warmth }

with test_tabs

test "a whole game ends with its time, which is kept as that ring's best" {
  set_time_limit(10m)
  tab = open_game()

  // The first bale is lost to a sky that's too heavy, which is then thinned.
  for key in ["1", "w", "2", "3", "4", "6", "7", "8"] { tab.press(key) }
  wait(1s)
  tab.press("space")
  wait(22s)
  for key in ["p", "4", "p", "6"] { tab.press(key) }

  (played, bales) = play_by_hints(tab)
  seconds = 23 + played
  wait(7s)
  time = "{seconds / 60}:{(seconds % 60).zero_pad(2)}"
  expect tab.texts(css(".ending dd")) == [time, "{bales}", "1"]
  expect tab.count(css(".tag, .seed")) == 0
  expect tab.texts(css(".rings p")) == ["Ring 1 {time}, best {time}"]

  // The view has drawn back, so there's bare paper where the top field was, and straw at the axis.
  expect tab.color_at(css("#ring"), 370.0, 12.0) == TestColor { r: 236, g: 233, b: 225, a: 255 }
  expect warmth(tab, 380.0, 220.0) > 60

  // The last card hides no other, however short or narrow the window is.
  for (width, height) in [(667, 375), (540, 360), (600, 400), (720, 480), (960, 640), (360, 640)] {
    tab.resize(width, height)
    cards = tab.bounding_boxes(css(".slip"))
    for i, card in cards {
      expect cards[..i].filter(other => other.overlaps(card)) == []
    }

    expect not tab.overflows_horizontally(css("html, .slip"))
  }

  tab.click("On to ring 2")
  expect tab.texts(css(".rings p")) == ["Ring 2 0:00"] and tab.count(css(".tag")) == 9
  tab.reload()
  tab.click("Previous ring")
  expect tab.texts(css(".rings p")) == ["Ring 1 0:00, best {time}"]
}
