import test_tabs { css, wait }
import ./helpers {
  fetch, figures, heading, note, open_game, play, store_a_long_best_time, store_logbook, tags,
}

with test_tabs

test "starting over asks first if there's a tower, and time stands still while it asks" {
  tab = open_game()
  at_first = tags(tab)
  fetch(tab, 1)
  tab.click("Set the bale")
  tab.click("Start over")
  wait(3s)
  tab.click("Keep building")
  expect heading(tab) == "Ring 1 0:01" and figures(tab)[2] == "60 g"

  fetch(tab, 9)
  tab.click(css("#plow"))
  tab.click("Start over")
  tab.click("Leave it")
  expect tags(tab) == at_first and figures(tab)[2] == "0 g" and tab.is_disabled("Set the bale")
  wait(2500ms)
  expect heading(tab) == "Ring 1 0:02"
}

test "a reload asks first if there's a tower" {
  tab = open_game()
  fetch(tab, 1)
  tab.click("Set the bale")
  tab.reload()
  expect tab.browser_messages() == ["Leave site?"]
}

test "every way of leaving a game asks first just when the player has made a move in it" {
  set_time_limit(5m)
  (keys, has_moved) = each(("w5_", false), ("2", true), ("1", true), ("p5", true))
  exit = each("Start over", "Next ring", "reload")
  tab = open_game()
  play(tab, "0:{keys}")
  if exit == "reload" { tab.reload() } else { tab.click(exit) }
  expect (tab.is_visible("Leave it") or tab.browser_messages() == ["Leave site?"]) == has_moved
}

test "plowing a bare field is no move, but puts the plow away" {
  tab = open_game()
  play(tab, "0:p2")
  expect note(tab) == "That field is bare." and tags(tab)[1] == "Sow"
  tab.click("Start over")
  expect not tab.is_visible("Leave this tower unfinished?") and note(tab) != "That field is bare."
}

test "a game that's been started over has nothing to lose" {
  tab = open_game()
  tab.press("1")
  tab.click("Start over")
  tab.click("Leave it")
  tab.reload()
  expect tab.browser_messages() == []
}

test "a reload comes back to the same ring" {
  tab = open_game()
  first = tags(tab)
  expect tab.is_disabled("Previous ring")
  tab.click("Next ring")
  second = tags(tab)
  tab.reload()
  expect heading(tab) == "Ring 2 0:00"
  expect tags(tab) == second and second != first
}

test "the ring after the last is the first" {
  tab = open_game()
  store_logbook(tab, 999, [])
  tab.reload()
  tab.click("Next ring")
  expect heading(tab) == "Ring 1 0:00"
}

test "another tab's best time shows here, but its choice of ring doesn't end this game" {
  tab = open_game()
  tab.store(:local, "harvest-tower", `{"ring":7,"best_times":[[1,65900]]}`)
  expect heading(tab) == "Ring 1 0:00, best 1:05"
}

test "a logbook that can't be read starts from the first ring" {
  tab = open_game()
  tab.store(:local, "harvest-tower", `{"ring":0}`)
  tab.reload()
  expect heading(tab) == "Ring 1 0:00"
}

test "the sound stays muted after a reload" {
  tab = open_game()
  expect tab.attribute("Mute", "aria-pressed") == "false"
  tab.click("Mute")
  tab.reload()
  expect tab.attribute("Mute", "aria-pressed") == "true"
}

test "the sound can be muted on a phone that's held sideways" {
  tab = open_game(width: 667, height: 375, is_touch: true)
  button = tab.bounding_box("Mute")
  expect button.x + button.width <= 667.0
  tab.tap("Mute")
  expect tab.attribute("Mute", "aria-pressed") == "true"
}

test "the gauge stays off the menu, however much of that phone's height the browser takes" {
  tab = open_game(is_touch: true)
  store_a_long_best_time(tab)
  for height in 280..=360 by 20 {
    tab.resize(640, height)
    expect not tab.bounding_box(css("nav")).overlaps(tab.bounding_box(css(".readings")))
  }
}
