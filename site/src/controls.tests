import test_tabs { BrowserTab, css, wait }
import ./helpers {
  expect_no_overlap, fetch, figures, marked, note, open_game, play, progress, tags, windows,
}

with test_tabs

fn spare_button(tab: BrowserTab) -> Text { tab.texts(css(".move-spare")).join("") }

test "a wrong bale is put down, and lies there while the right one is stacked" {
  set_time_limit(2m)
  tab = open_game()
  wait(9s)
  fetch(tab, 5)
  tab.press("h")
  expect note(tab) == "Put the bale down." and spare_button(tab) == "Put it down"
  tab.press("d")
  expect tab.is_disabled("Set the bale") and spare_button(tab) == "Pick up the barley"
  expect marked(tab) == ["1", "9"] and progress(tab) == "On order: 0 of 10 stacked. Oats are next."

  // The ring weighs 999 g. The barley takes its moment from (-2.4, -34.8) to (-13.6, -78.2) g·m.
  expect figures(tab) == ["79 mm", "120 g", "0 g"]

  play(tab, "10:1 11:d")
  expect note(tab) == "There’s already a spare on the ground."
  expect tab.is_enabled("Set the bale") and spare_button(tab) == "Put it down"
  tab.press("space")
  expect progress(tab) == "On order: 1 of 10 stacked. Oats are next."
  expect figures(tab)[2] == "60 g" and spare_button(tab) == "Pick up the barley"
}

test "a press on the field that was meant doesn't say to stack the wrong bale that's in hand" {
  set_time_limit(2m)
  tab = open_game()
  play(tab, "9:5 10:1")
  expect note(tab) == "Your hands are full. Put this bale down first."
  play(tab, "10:d1 11:_")
  expect progress(tab) == "On order: 1 of 10 stacked. Oats are next."
}

test "D needs a bale that has arrived, and does nothing while a dialog is open" {
  set_time_limit(2m)
  dialog = each("Ring 1", "How to play", "Start over")
  tab = open_game()
  tab.press("d")
  expect note(tab) == "There’s no bale in your hands or on the ground."
  play(tab, "0:1 0.5:d")
  expect note(tab) == "Your bale is still on its way."
  wait(500ms)
  tab.click(dialog)
  for key in ["d", "escape"] { tab.press(key) }
  expect spare_button(tab) == "Put it down" and tab.is_enabled("Set the bale")
  tab.press("d")
  expect spare_button(tab) == "Pick up the oats" and tab.is_disabled("Set the bale")
}

test "the spare takes a second to come back, and is then stacked like any bale" {
  tab = open_game()
  play(tab, "0:1 1:d 2:")
  expect note(tab) == "Pick up the spare for your next bale."
  play(tab, "2:d 2.5:d")
  expect note(tab) == "Your bale is still on its way."
  tab.press("space")
  expect note(tab) == "You have no bale in your hands yet."
  wait(500ms)
  tab.press("space")
  expect tags(tab)[0] == "Sow" and progress(tab) == "On order: 1 of 10 stacked. Oats are next."
  tab.press("d")
  expect note(tab) == "There’s no bale in your hands or on the ground."
}

test "a collapse doesn't take the spare, and the next game starts without it" {
  set_time_limit(2m)
  tab = open_game()
  play(tab, "0:1 1:d9 2:_w234678 30:")
  expect note(tab) == "The stack gave way, and you lost 1 bale."
  expect figures(tab)[2] == "0 g" and spare_button(tab) == "Pick up the oats"
  tab.click("Start over")
  tab.click("Leave it")
  tab.click("Put it down")
  expect note(tab) == "There’s no bale in your hands or on the ground."
}

test "a D that's held down moves the bale once" {
  tab = open_game()
  fetch(tab, 1)
  tab.key_down("d")
  tab.key_repeat("d")
  tab.key_up("d")
  expect spare_button(tab) == "Pick up the oats"
}

test "the button's longest label fits any window, and can be pressed by mouse or finger" {
  set_time_limit(5m)
  is_touch = each(false, true)
  tab = open_game(is_touch: is_touch)
  wait(9s)
  fetch(tab, 5)
  if is_touch { tab.tap("Put it down") } else { tab.click("Put it down") }
  for (width, height) in windows[..] + [(660, 440), (1024, 640), (1080, 640), (1600, 1000)] {
    tab.resize(width, height)
    wait(250ms)
    tab.hover("Pick up the barley")
    expect not tab.overflows_horizontally(css("html, .slip, .move-spare"))
    for boxes in [
      tab.bounding_boxes(css(".tools button")), tab.bounding_boxes(css(".tag, .slip")),
    ] {
      expect boxes.all(box => min(box.width, box.height) >= 24.0)
      expect_no_overlap(boxes)
    }
  }
}
