import test_tabs { TestColor, css, open_tab, wait }
import ./helpers {
  expect_no_overlap, fetch, field, figures, note, open_game, oversow, play, press_keys,
  store_a_long_best_time, warmth, windows,
}
import ./rules/games

with test_tabs

test "the ring is drawn, with a basswood rim" {
  tab = open_tab("/")
  wait(50ms)
  expect tab.color_at(css("#ring"), 1200.0, 400.0) == TestColor { r: 234, g: 215, b: 179, a: 255 }
}

test "a ripe field is golden and a bare one is white, and barley turns as it ripens" {
  tab = open_game(width: 1280, height: 800)
  expect warmth(tab, 200.0, 400.0) > 40
  expect warmth(tab, 350.0, 110.0) < 15
  expect warmth(tab, 640.0, 30.0) < 40
  wait(10s)
  expect warmth(tab, 640.0, 30.0) > 60
}

// After ten seconds the first ring weighs 999 g, with a moment of (-2.39, 10.24) g·m. It has made
// one whole turn, so its center of mass is in the middle of the screen. Half a turn later the hub
// has swung across, and the pin is twice its offset from there, at 0.63 pixels a millimeter.
test "the brass pin is drawn at the center of mass" {
  tab = open_game(width: 1280, height: 800)
  wait(10s)
  expect is_brass(tab, 640.0, 400.0) and not is_brass(tab, 637.0, 387.0)
  wait(5s)
  expect is_brass(tab, 637.0, 387.0) and not is_brass(tab, 640.0, 400.0)
}

fn is_brass(tab: test_tabs.BrowserTab, x: F64, y: F64) -> Bool {
  color = tab.color_at(css("#ring"), x, y)
  color.r - color.b > 110 and color.b < 100
}

test "the ring lopes, unless the player has asked for less motion" {
  is_reduced = each(false, true)
  tab = open_game()
  tab.set_reduced_motion(is_reduced)
  wait(250ms)
  before = tab.bounding_box(field(5))
  wait(2s)
  expect (tab.bounding_box(field(5)) == before) == is_reduced
}

// The hub swings by 78.8 mm, which is 27.3 pixels here.
test "with the pin 161 mm out, the ring lopes wider than 60 mm, or else holds still" {
  set_time_limit(2m)
  tab = open_game()
  play(tab, games.four_hasty_bales.moves)
  loping = tab.bounding_box(field(5))
  tab.set_reduced_motion(true)
  wait(250ms)
  still = tab.bounding_box(field(5))
  expect (still.x + still.width / 2.0).round() == 380.0
  expect ((loping.x - still.x).hypot(loping.y - still.y) - 27.3).abs() < 1.0
}

// Whether a pencil line crosses the front of the tower, this many courses up. That's 26 mm nearer
// than the middle of the ring, where a millimeter is 0.671 pixels.
fn is_ruled_at(tab: test_tabs.BrowserTab, courses: Int) -> Bool {
  y = 400.0 + 0.6714 * F64(520 - 14 * courses)
  var darkest = 255
  for step in -1..=1 {
    darkest = min(darkest, tab.color_at(css("#ring"), 667.0, y + F64(step)).r)
  }

  darkest < 200
}

test "the bales still to come are outlined, just while the stack is on order" {
  set_time_limit(3m)
  (number, lines) = each((1, [true, false, true, true]), (5, [false, false, false, false]))
  tab = open_game()
  tab.set_reduced_motion(true)
  wait(9s)
  fetch(tab, number)
  tab.press("space")
  tab.resize(1280, 800)
  wait(250ms)

  // Bales of the first ring's order end at 12, 19 and 22 courses.
  for i, courses in [12, 17, 19, 22] { expect is_ruled_at(tab, courses) == lines[i] }
}

test "a bale is drawn in the farmer's hands, and then on the stack" {
  tab = open_game(width: 1280, height: 800)
  tab.set_reduced_motion(true)
  fetch(tab, 1)
  tab.click("Set the bale")

  // This is just above the top of one bale of oats, and is covered by a second.
  expect warmth(tab, 640.0, 678.0) < 25
  fetch(tab, 9)
  expect warmth(tab, 640.0, 678.0) > 60
  tab.click("Set the bale")
  wait(250ms)
  expect warmth(tab, 640.0, 678.0) > 60
}

test "the spare is drawn beside the ladder, just while it lies there" {
  set_time_limit(2m)
  tab = open_game(width: 1280, height: 800)
  tab.set_reduced_motion(true)
  fetch(tab, 1)

  // Its weight is at (-126, -490), and its near end is 46 mm in front of that.
  expect warmth(tab, 551.0, 746.0) < 40
  tab.press("d")
  wait(250ms)
  expect warmth(tab, 551.0, 746.0) > 60
  tab.press("d")
  wait(1s)
  expect warmth(tab, 551.0, 746.0) < 40
}

// After twenty seconds the ring weighs 1599 g, so a limit of 166 g·m is 103.8 mm, or 65.5 pixels.
// The pin is at (27.6, 181.4) g·m, which is 11 pixels to the right and 72 up.
test "the dashed circle is drawn at the stack's limit, and is red just while the pin is outside it" {
  set_time_limit(3m)
  tab = open_game()
  tab.set_reduced_motion(true)
  oversow(tab)
  wait(19750ms)
  tab.resize(1280, 800)
  wait(250ms)
  expect is_brass(tab, 651.0, 328.0)
  expect 5 <= red_points(tab, 65.5) <= 20
  expect red_points(tab, 62.5) == 0 and red_points(tab, 68.5) == 0

  // Without the barley's 90 g the pin is back inside, and the circle has grown to 69 pixels.
  press_keys(tab, "p5")
  wait(250ms)
  expect red_points(tab, 69.0) == 0
}

// How many of 25 points below the hub, and this many pixels from it, are in red pencil.
fn red_points(tab: test_tabs.BrowserTab, radius: F64) -> Int {
  var count = 0
  for step in -12..=12 {
    angle = F64(step) / 30.0
    color = tab.color_at(css("#ring"), 640.0 + radius * angle.sin(), 400.0 + radius * angle.cos())
    if color.r - color.g > 50 { count += 1 }
  }

  count
}

test "the bales that a collapse takes are seen to fall from where they were" {
  set_time_limit(3m)
  tab = open_game()
  tab.set_reduced_motion(true)
  oversow(tab)
  wait(21500ms)
  tab.resize(1280, 800)

  // This bale has come halfway, to (250, -234), when the stack gives way.
  tab.press("9")
  wait(500ms)
  expect note(tab) == "The stack gave way, and you lost 2 bales." and figures(tab)[2] == "0 g"
  expect warmth(tab, 640.0, 740.0) > 60 and warmth(tab, 808.0, 557.0) > 60

  // They leave the yard's paler basswood, and the far rim.
  wait(2s)
  expect warmth(tab, 640.0, 740.0) < 50 and warmth(tab, 808.0, 557.0) < 40
}

test "a bale that would overhang is seen to fall from the farmer's hands" {
  set_time_limit(3m)
  tab = open_game()
  tab.set_reduced_motion(true)
  play(tab, games.four_hasty_bales.moves)
  tab.press("space")
  tab.resize(1280, 800)
  wait(250ms)
  expect warmth(tab, 642.0, 620.0) > 60 and warmth(tab, 652.0, 578.0) < 25

  // It tumbles away toward the far side, in front of the sky.
  wait(500ms)
  expect warmth(tab, 652.0, 578.0) > 60 and figures(tab)[2] == "270 g"
}

// A tag's number and mark stick out of its corners, and a press there counts too.
fn expect_tags_in_the_clear(tab: test_tabs.BrowserTab, width: Int, height: Int) {
  (tags, buttons) = (
    tab.bounding_boxes(css(".tag, .tag .key, .tag .mark")),
    tab.bounding_boxes(css(".slip button")),
  )
  expect tags.size == 18 + tab.count(css(".mark")) and buttons.size == 13

  // The stage cuts off whatever lies outside it.
  stage = tab.bounding_box(css(".stage"))
  (top, bottom) = (max(stage.y, 0.0), min(stage.y + stage.height, F64(height)))
  for tag in tags {
    expect buttons.filter(button => button.overlaps(tag)) == []
    expect 0.0 <= tag.x and tag.x + tag.width <= min(stage.width, F64(width))
    expect top <= tag.y and tag.y + tag.height <= bottom
  }
}

test "no tag covers a button or leaves the screen as the ring turns, on a phone held sideways" {
  set_time_limit(5m)
  (width, height) = each((540, 360), (600, 400), (640, 360), (720, 480))
  tab = open_game(width: width, height: height, is_touch: true)
  fetch(tab, 1)
  tab.click("Set the bale")
  tab.click(field(9))
  for _ in 0..40 {
    wait(250ms)
    expect_tags_in_the_clear(tab, width, height)
  }
}

test "no tag covers a button or leaves the screen while haste takes the pin 161 mm out" {
  set_time_limit(5m)
  (width, height) = each((540, 360), (600, 400), (640, 360), (720, 480), (360, 640))
  tab = open_game(width: width, height: height, is_touch: true)
  var now = 0s
  for turn in games.turns(games.four_hasty_bales.moves) {
    while now < turn.time {
      wait(250ms)
      now += 250ms
      expect_tags_in_the_clear(tab, width, height)
    }

    press_keys(tab, turn.keys)
  }

  expect figures(tab)[0] == "161 mm"
}

// A turn is 40 frames, so each of the 15 windows is seen at every eighth of one.
test "in any window, the tags keep clear of the cards and each other through a wide lope" {
  set_time_limit(10m)
  tab = open_game(is_touch: each(false, true))
  store_a_long_best_time(tab)
  play(tab, "0:p1p5p9w123456789 24:")
  expect figures(tab)[0] == "143 mm"
  for _ in 0..8 {
    for (width, height) in windows {
      tab.resize(width, height)
      wait(250ms)
      expect_tags_in_the_clear(tab, width, height)
      expect_no_overlap(tab.bounding_boxes(css(".tag, .slip")))
      expect tab.bounding_boxes(css("button")).all(box => min(box.width, box.height) >= 24.0)
      expect not tab.overflows_horizontally(css("html, .slip"))
    }
  }
}
