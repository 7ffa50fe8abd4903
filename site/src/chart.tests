import test_tabs { BrowserTab, css, role, wait }
import ./helpers {
  charted, fetch, figures, heading, note, open_game, ordered, store_logbook, tags, windows,
}

with test_tabs

fn shows_chart(tab: BrowserTab) -> Bool { tab.is_visible(role(:dialog, "Chart of the rings")) }

fn enter(tab: BrowserTab, number: Str) {
  tab.type("Ring number", number)
  tab.press("enter")
}

test "a record from before there were seals still opens, with one for each best time" {
  set_time_limit(2m)
  tab = open_game()
  tab.store(:local, "harvest-tower", `{"ring":7,"best_times":[[1,65900],[7,754000]]}`)
  tab.store(:local, "harvest-tower-muted", "true")
  tab.reload()
  expect heading(tab) == "Ring 7 0:00, best 12:34"
  expect tab.attribute("Mute", "aria-pressed") == "true"
  tab.click("Ring 7")
  expect charted(tab, 7) == ("1 seal", "12:34") and charted(tab, 6) == ("0 seals", "–")
  expect tab.is_visible("2 seals in all")
  tab.scroll_by(css("#ring-list"), 0.0, -1000.0)
  wait(250ms)
  expect charted(tab, 1) == ("1 seal", "1:05")
}

test "the chart stops the clock, refuses a bad number, and asks before it leaves a tower" {
  set_time_limit(2m)
  tab = open_game()
  fetch(tab, 1)
  before = (tags(tab), figures(tab), heading(tab), note(tab))
  tab.click("Ring 1")
  wait(3s)
  for (number, reason) in [
    ("0", "There’s no such ring. They go from 1 to 999."),
    ("1000", "There’s no such ring. They go from 1 to 999."),
    ("2.5", "That isn’t a whole number from 1 to 999."),
    ("", "Type a ring’s number, from 1 to 999."),
  ] {
    enter(tab, number)
    expect tab.texts(css("#objection")) == [reason]
  }

  for key in "5 0 0 enter".words() { tab.press(key) }
  expect tab.is_visible("Leave this tower unfinished?")
  wait(3s)
  tab.click("Keep building")
  expect (tags(tab), figures(tab), heading(tab), note(tab)) == before
  expect tab.is_focused("Ring 1")
  wait(1500ms)
  expect heading(tab) == "Ring 1 0:02"

  tab.click("Ring 1")
  enter(tab, "500")
  tab.click("Leave it")
  order = "barley oats oats oats oats barley barley barley oats wheat wheat"
  expect heading(tab) == "Ring 500 0:00" and ordered(tab) == order
  tab.reload()
  expect heading(tab) == "Ring 500 0:00" and ordered(tab) == order
}

test "no key makes a move while the chart is open, wherever the focus is" {
  set_time_limit(2m)
  tab = open_game()
  fetch(tab, 1)
  before = (tags(tab), figures(tab), note(tab))
  tab.click("Ring 1")
  for key in "2 p 5 h w ?".words() { tab.press_in("Go", key) }

  // The row that has the focus is no longer drawn.
  tab.focus(css("#chart-2"))
  tab.scroll_by(css("#ring-list"), 0.0, 20_000.0)
  wait(500ms)
  for key in "space 2 p 5 h w ?".words() { tab.press(key) }
  tab.press("escape")
  expect not shows_chart(tab) and (tags(tab), figures(tab), note(tab)) == before
  expect tab.attribute(css("#seed-barley"), "aria-pressed") == "true"
}

test "a ring can be chosen by keyboard alone" {
  set_time_limit(2m)
  tab = open_game()
  tab.press("tab")
  expect tab.is_focused("Ring 1")
  tab.press("enter")
  expect tab.is_focused("Ring number")
  for _ in 0..20 {
    if not tab.is_focused(css("#chart-12")) { tab.press("tab") }
  }

  tab.press("enter")
  expect not shows_chart(tab) and heading(tab) == "Ring 12 0:00" and tab.is_focused("Ring 12")
  tab.press("enter")
  for key in "9 9 9 enter".words() { tab.press(key) }
  expect heading(tab) == "Ring 999 0:00"
}

test "the last ring can be chosen by mouse or by finger, and the chart then opens at it" {
  set_time_limit(2m)
  is_touch = each(false, true)
  tab = open_game(width: 360, height: 640, is_touch: is_touch)
  if is_touch { tab.tap("Ring 1") } else { tab.click("Ring 1") }
  expect tab.is_focused("Ring number") == not is_touch
  for _ in 0..2 {
    tab.scroll_by(css("#ring-list"), 0.0, 100_000.0)
    wait(500ms)
  }

  if is_touch { tab.tap(css("#chart-999")) } else { tab.click(css("#chart-999")) }
  expect not shows_chart(tab) and heading(tab) == "Ring 999 0:00"
  tab.click("Ring 999")
  wait(250ms)
  expect tab.bounding_box(css("#chart-999")).overlaps(tab.bounding_box(css("#ring-list")))
  tab.click("Close the chart")
  expect not shows_chart(tab)
}

test "a full chart fits any window" {
  set_time_limit(5m)
  tab = open_game(is_touch: each(false, true))
  seals = List.filled_by(999, i => "[{i + 1},3]").join(",")
  store_logbook(tab, 888, List.filled_by(999, i => (i + 1, 6_000_000 + i)))
  tab.store(:local, "harvest-tower-seals", "\{\"most\":[{seals}]}")
  tab.reload()
  tab.click("Ring 888")
  enter(tab, "0")
  wait(250ms)
  expect tab.bounding_box(css("#chart-888")).overlaps(tab.bounding_box(css("#ring-list")))
  expect tab.is_visible("2,997 seals in all") and charted(tab, 888) == ("3 seals", "100:00")
  for (width, height) in windows {
    tab.resize(width, height)
    wait(250ms)
    box = tab.bounding_box(css(".chart"))
    expect box.x >= 0.0 and box.x + box.width <= F64(width)
    expect box.y >= 0.0 and box.y + box.height <= F64(height)
    expect tab.bounding_box(css("#ring-list")).height >= 180.0
    expect not tab.overflows_horizontally(css("html, .slip"))
    expect not tab.overflows_horizontally(css(".chart, #ring-list"))
    expect tab.bounding_boxes(css("button")).all(button => min(button.width, button.height) >= 24.0)
  }
}

test "two tabs see each other's seals" {
  tab = open_game()
  tab.click("Ring 1")
  expect tab.is_visible("0 seals in all")
  tab.store(:local, "harvest-tower-seals", `{"most":[[2,2]]}`)

  // A tab that's older than the seals writes only the logbook.
  tab.store(:local, "harvest-tower", `{"ring":3,"best_times":[[2,90000],[3,80000]]}`)
  expect charted(tab, 2) == ("2 seals", "1:30") and tab.is_visible("3 seals in all")
}
