import test_tabs { TestColor, css, open_tab, wait }
import ./helpers { fetch, field, open_game, warmth }

with test_tabs

test "the ring is drawn, with a basswood rim" {
  tab = open_tab("/")
  wait(50ms)
  expect tab.color_at(css("#ring"), 1200.0, 400.0) == TestColor { r: 234, g: 215, b: 179, a: 255 }
}

test "a ripe field is golden and a bare one is white, and barley turns as it ripens" {
  tab = open_game(width: 1280, height: 800)
  expect warmth(tab, 200.0, 400.0) > 40
  expect warmth(tab, 350.0, 110.0) < 15
  expect warmth(tab, 640.0, 30.0) < 40
  wait(10s)
  expect warmth(tab, 640.0, 30.0) > 60
}

// After ten seconds the first ring weighs 999 g, with a moment of (-2.39, 10.24) g·m. It has made
// one whole turn, so its center of mass is in the middle of the screen. Half a turn later the hub
// has swung across, and the pin is twice its offset from there, at 0.63 pixels a millimeter.
test "the brass pin is drawn at the center of mass" {
  tab = open_game(width: 1280, height: 800)
  wait(10s)
  expect is_brass(tab, 640.0, 400.0) and not is_brass(tab, 637.0, 387.0)
  wait(5s)
  expect is_brass(tab, 637.0, 387.0) and not is_brass(tab, 640.0, 400.0)
}

fn is_brass(tab: test_tabs.BrowserTab, x: F64, y: F64) -> Bool {
  color = tab.color_at(css("#ring"), x, y)
  color.r - color.b > 110 and color.b < 100
}

test "the ring lopes, unless the player has asked for less motion" {
  is_reduced = each(false, true)
  tab = open_game()
  tab.set_reduced_motion(is_reduced)
  wait(250ms)
  before = tab.bounding_box(field(5))
  wait(2s)
  expect (tab.bounding_box(field(5)) == before) == is_reduced
}

test "a bale is drawn in the farmer's hands, and then on the stack" {
  tab = open_game(width: 1280, height: 800)
  tab.set_reduced_motion(true)
  fetch(tab, 1)
  tab.click("Set the bale")

  // This is just above the top of one bale of oats, and is covered by a second.
  expect warmth(tab, 640.0, 678.0) < 25
  fetch(tab, 9)
  expect warmth(tab, 640.0, 678.0) > 60
  tab.click("Set the bale")
  wait(250ms)
  expect warmth(tab, 640.0, 678.0) > 60
}
