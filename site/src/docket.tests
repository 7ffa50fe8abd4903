import test_tabs { BrowserTab, css, wait }
import ./helpers {
  expect_no_overlap, fetch, figures, marked, open_game, ordered, play, progress,
  store_a_long_best_time, tags, windows,
}
import ./rules/games

with test_tabs

test "the order can be read from the start, and the tags mark what it wants next" {
  set_time_limit(2m)
  tab = open_game()
  expect ordered(tab) == "oats oats barley oats barley barley wheat barley wheat wheat"
  expect progress(tab) == "On order: 0 of 10 stacked. Oats are next."
  expect tags(tab)[0] == "Cut Oats 60 g" and tags(tab)[8] == "Cut Oats 60 g"
  expect marked(tab) == ["1", "9"]
  expect tab.texts(css("#field-1")) == ["Field 1 Cut Oats 60 g wanted next"]

  play(tab, "0:o481 1:")
  expect marked(tab) == []
  tab.press("space")
  expect marked(tab) == ["9"]
  play(tab, "1:9 2:_ 8.75:")
  expect marked(tab) == []
  wait(250ms)
  expect progress(tab) == "On order: 2 of 10 stacked. Barley is next." and marked(tab) == ["5"]
  expect tab.count(css(".docket .stacked")) == 2
  expect tab.texts(css(".docket [aria-current]")) == ["barley"]

  play(tab, "9:5 10:_ 12:4 13:_")
  expect progress(tab) == "On order: 4 of 10 stacked. Barley is next."
  expect tags(tab)[7] == "Cut Oats 60 g" and marked(tab) == [] and figures(tab)[2] == "270 g"
}

test "a wrong bale puts the stack off order, until a collapse takes it away" {
  set_time_limit(2m)
  tab = open_game()
  play(tab, games.four_hasty_bales.moves)
  wait(250ms)
  tab.press("space")
  expect progress(tab) == "Off order: bale 5 is oats, and should be barley."
  expect tab.texts(css(".docket .wrong")) == ["barley"]
  expect tab.count(css(".docket [aria-current]")) == 0
  wait(2500ms)
  expect progress(tab) == "On order: 3 of 10 stacked. Oats are next."
  expect tab.count(css(".docket .wrong")) == 0
}

test "a wrong bale that misses leaves the stack on order" {
  set_time_limit(2m)
  tab = open_game()
  play(tab, games.four_hasty_bales.moves)
  tab.press("space")
  expect progress(tab) == "On order: 4 of 10 stacked. Barley is next."
  wait(2750ms)
  expect progress(tab) == "On order: 2 of 10 stacked. Barley is next."
}

test "no tag is marked while the stack is off order" {
  set_time_limit(2m)
  tab = open_game()
  wait(9s)
  fetch(tab, 5)
  tab.press("space")
  expect progress(tab) == "Off order: bale 1 is barley, and should be oats."
  expect tags(tab)[0] == "Cut Oats 60 g" and marked(tab) == []
}

// No ring has a longer order than this one. It begins with barley, and has wheat in field 3.
test "the longest order fits any window, whether the stack is on it or off" {
  set_time_limit(5m)
  tab = open_game(is_touch: each(false, true))
  store_a_long_best_time(tab, ring: 265)
  tab.reload()
  expect_the_order_to_fit(tab)
  wait(20s)
  fetch(tab, 3)
  tab.press("space")
  expect progress(tab) == "Off order: bale 1 is wheat, and should be barley."
  expect_the_order_to_fit(tab)
}

fn expect_the_order_to_fit(tab: BrowserTab) {
  for (width, height) in windows[..] + [(660, 440), (840, 560), (1080, 640), (1080, 720)] {
    tab.resize(width, height)
    wait(250ms)
    parts = tab.bounding_boxes(css("h1, .docket li, .docket p"))
    expect parts.size == 15
    for part in parts {
      expect part.width >= 11.0 and part.x + part.width <= F64(width)
      expect part.y + part.height <= F64(height)
    }

    expect_no_overlap(parts)
    expect_no_overlap(tab.bounding_boxes(css(".tag, .slip")))
    expect not tab.overflows_horizontally(css("html, .slip"))
  }

  tab.resize(760, 440)
}
