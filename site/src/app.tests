import test_tabs { becomes_true, css, wait }
import ./helpers {
  click_as_hinted, expect_no_overlap, fetch, field, figures, note, open_and_play, open_game,
  oversow, play, press_keys, progress, store_a_long_best_time, tags,
}
import ./rules/games

with test_tabs

test "each crop ripens to the weight that its packet gives, in the time that it gives" {
  set_time_limit(2m)
  (crop, packet, seconds, halfway, ripe) = each(
    ("oats", "Oats 60 g in 12 s", 12, "Oats 30 g", "Cut Oats 60 g"),
    ("barley", "Barley 90 g in 15 s", 15, "Barley 45 g", "Cut Barley 90 g"),
    ("wheat", "Wheat 120 g in 24 s", 24, "Wheat 60 g", "Cut Wheat 120 g"),
  )
  tab = open_game()
  expect tab.texts(css("#seed-{crop}")) == [packet]
  tab.click(css("#seed-{crop}"))
  tab.click(field(2))
  wait(500ms * seconds)
  expect tags(tab)[1] == halfway
  wait(500ms * seconds)
  expect tags(tab) == [
    "Cut Oats 60 g",
    ripe,
    "Sow",
    "Sow",
    "Cut Barley 90 g",
    "Sow",
    "Sow",
    "Sow",
    "Cut Oats 60 g",
  ]
}

test "a green field isn't cut, and nor is a second while a bale is in hand" {
  tab = open_game()
  tab.click(field(5))
  expect note(tab) == "That field isn’t ripe yet."
  expect tab.is_disabled("Set the bale")
  fetch(tab, 1)
  tab.click(field(9))
  expect note(tab) == "Your hands are full. Set this bale first."
  expect tags(tab)
    == ["Sow", "Sow", "Sow", "Sow", "Barley 42 g", "Sow", "Sow", "Sow", "Cut Oats 60 g"]
  tab.click("Set the bale")
  expect tab.is_disabled("Set the bale")
}

test "the plow clears one field, and is then put away" {
  tab = open_game()
  tab.click(css("#plow"))
  expect note(tab) == "Choose a field to plow under."
  expect tags(tab)[..2] == ["Plow Oats 60 g", "Bare"]
  tab.click(field(5))
  expect tags(tab)[4] == "Sow" and tags(tab)[0] == "Cut Oats 60 g"
  expect tab.attribute(css("#seed-barley"), "aria-pressed") == "true"
}

test "a collapse is reported to a player who has just reached for the plow" {
  set_time_limit(2m)
  tab = open_game()
  oversow(tab)
  wait(21s)
  tab.click(css("#plow"))
  wait(1s)
  expect note(tab) == "The stack gave way, and you lost 1 bale."
  wait(4s)
  expect note(tab) == "Choose a field to plow under."
}

test "a hint, a refusal or a bad landing is told whatever tool is in hand" {
  set_time_limit(2m)
  tool = each("o", "b", "w", "p")
  tab = open_game()
  play(tab, "0:{tool}_")
  expect note(tab) == "You have no bale in your hands yet."

  // A press on that field would plow it under.
  tab.press("h")
  expect note(tab) == if tool == "p" { "Put the plow away. Cut field 1." } else { "Cut field 1." }

  tab.press("b")
  fetch(tab, 1)
  play(tab, "1:{tool}h")
  expect note(tab) == "Let go of the bale now."

  play(tab, "1:_b")
  fetch(tab, 9)
  play(tab, "2:{tool}_")
  expect note(tab) == "That bale landed 4 mm crooked, which weakens the stack."

  play(tab, "2:bp")
  expect note(tab) == "Choose a field to plow under."
}

test "the fields and the tower can be pressed in the picture itself" {
  tab = open_game(width: 1280, height: 800)
  tab.finger_down(css("#ring"), 1100.0, 400.0)
  tab.finger_up()
  wait(1s)
  expect tags(tab)[8] == "Sow" and tab.is_enabled("Set the bale")
  tab.finger_down(css("#ring"), 640.0, 650.0)
  tab.finger_up()
  expect tab.is_disabled("Set the bale")
}

test "a press on the ladder sets the bale" {
  tab = open_game(width: 1280, height: 800)
  tab.set_reduced_motion(true)
  play(tab, "0:1 1:")
  tab.finger_down(css("#ring"), 586.0, 600.0)
  tab.finger_up()
  expect progress(tab) == "On order: 1 of 10 stacked. Oats are next." and figures(tab)[2] == "60 g"
}

test "the note leads a newcomer through the first two bales" {
  set_time_limit(2m)
  tab = open_game()
  expect note(tab) == "Cut a ripe field of oats for a bale."
  fetch(tab, 1)
  expect note(tab) == "Set the first bale on the ground."
  tab.click("Set the bale")
  fetch(tab, 9)
  expect note(tab) == "Sow a field overhead, to draw the pin toward the hub."

  // The ring is a little heavy on the left, so the best field is just right of the top.
  tab.click("Hint")
  expect note(tab) == "Sow barley in field 6."
  tab.click(field(6))
  expect note(tab) == "The ring is loping. Wait for the barley to catch up."
  wait(3s)
  tab.click("Hint")
  expect note(tab) == "There’s nothing to do but wait."
  wait(3s)
  expect note(tab) == "Let go of the bale now."
  wait(1s)
  expect note(tab) == "The ring is steady. Set the bale."
}

test "the example in README.md runs as shown, for a quick reader or a slow one" {
  set_time_limit(5m)
  reading = each(0s, 2s, 10s)
  tab = open_game()
  for (keys, pause, said) in [
    ("1", 1s, "Set the first bale on the ground."),
    ("_9", 1s, "Sow a field overhead, to draw the pin toward the hub."),
    ("6", 0s, "The ring is loping. Wait for the barley to catch up."),
  ] {
    wait(reading)
    press_keys(tab, keys)
    wait(pause)
    expect note(tab) == said
  }

  expect becomes_true(8s, () => note(tab) == "The ring is steady. Set the bale.")
  wait(reading)
  tab.press("space")
  expect progress(tab) == "On order: 2 of 10 stacked. Barley is next."
}

test "after mistakes, the note and the hint neither plow at a risk nor give up while there's a way" {
  set_time_limit(10m)
  (played, pause, guidance, hint) = each(
    (
      games.two_bare_fields,
      1s,
      "Sow a field on the right, to draw the pin toward the hub.",
      "Sow oats in field 7.",
    ),
    (
      games.heavy_on_the_right,
      3s,
      "Sow a field on the left, to balance your next bale.",
      "Sow barley in field 1.",
    ),
  )
  tab = open_and_play(played, "Start over")
  wait(pause)
  expect note(tab) == guidance
  tab.press("h")
  expect note(tab) == hint
}

test "before a timed bale, the hints replant with wheat only where that's safe" {
  set_time_limit(10m)
  tab = open_and_play(games.heavy_on_the_right, "Start over")
  var hints = List<(Int, Text)>()
  for second in 126..=154 {
    play(tab, "{second}:h")
    if note(tab) != "There’s nothing to do but wait." { hints.push((second, note(tab))) }
    _ = click_as_hinted(tab)
  }

  expect hints == [
    (126, "Sow barley in field 1."),
    (127, "Plow field 9 under."),
    (141, "Cut field 1."),
    (142, "Sow oats in field 1."),
    (154, "Set the bale as the stack swings upright, though it may cost you some bales."),
  ]
  expect [1, 2, 3, 4, 5, 6, 7, 8, 9].filter(number => tags(tab)[number - 1].contains("Wheat"))
    == [5, 6, 8]
}

test "a sky full of wheat overstrains the stack, which warns for four seconds and then falls" {
  set_time_limit(2m)
  tab = open_game()
  oversow(tab)
  wait(18s)
  expect tab.texts(css(".verdict")) == ["The sky is heavy"]
  tab.click(field(2))
  expect note(tab) == "That field isn’t ripe yet."
  wait(3750ms)
  expect note(tab) == "The stack is giving way! The sky is heavy."
  expect tab.attribute(css(".strain"), "stroke-dasharray") == "3750 4000"
  expect figures(tab)[2] == "60 g"
  wait(250ms)
  expect note(tab) == "The stack gave way, and you lost 1 bale."
  expect figures(tab)[2] == "0 g"
}

test "the ring, its tags and the tools all fit, on a phone, a tablet or a desk" {
  set_time_limit(2m)
  (width, height) = each((360, 640), (760, 360), (768, 1024), (1024, 768), (1200, 800), (1920, 950))
  tab = open_game(width: width, height: height)
  expect not tab.overflows_horizontally(css("html, .slip"))
  expect tab.bounding_box(css("#ring")).height >= 335.0
  for button in tab.bounding_boxes(css(".set-bale, .move-spare")) {
    expect button.y + button.height <= F64(height)
  }

  expect_no_overlap(tab.bounding_boxes(css(".tag, .slip, .note")))
}

// The cards are at their narrowest, and nearest to the fields, in a window of three by two.
test "every button can be reached by mouse or finger, however the window is shaped" {
  set_time_limit(5m)
  tab = open_game(is_touch: each(false, true))
  store_a_long_best_time(tab)
  for height in [360, 480, 640] {
    for width in [360, height * 4 / 3, height * 3 / 2, height * 16 / 9, height * 21 / 9] {
      tab.resize(width, height)
      wait(750ms)
      expect not tab.overflows_horizontally(css("html, .slip"))
      for number in 1..=9 { tab.hover(field(number)) }
      for name in ["Next ring", "Hint", "Start over", "How to play", "Mute", "Put it down"] {
        tab.hover(name)
      }

      for id in ["seed-oats", "seed-barley", "seed-wheat", "plow"] { tab.hover(css("#{id}")) }
      expect tab.bounding_boxes(css(".slip button")).all(box => min(box.width, box.height) >= 24.0)
    }
  }
}

// After 2 seconds the moment is (-2.4, -69.1) g·m, and the sway is 288° through its swing. That's a
// push of 66.4 to the left, which moves a stack of two courses by a sixteenth as many millimeters.
test "a bale that's set in haste lands crooked, and the page says by how much" {
  tab = open_game()
  for number in [1, 9] {
    fetch(tab, number)
    tab.click("Set the bale")
  }

  expect note(tab) == "That bale landed 4 mm crooked, which weakens the stack."
}

// The fifth bale comes down 63 mm from the fourth, or a quarter of a second later, 33 mm from it.
test "a hasty bale misses if its center would be past the edge of the one beneath" {
  set_time_limit(2m)
  (delay, tower) = each((0ms, "270 g"), (250ms, "330 g"))
  tab = open_game()
  play(tab, games.four_hasty_bales.moves)
  expect figures(tab) == ["161 mm", "0 g", "270 g"]
  wait(delay)
  tab.press("space")
  expect figures(tab)[2] == tower and tab.is_disabled("Set the bale")
}

test "a bale that misses is lost, and the note says so" {
  set_time_limit(10m)
  tab = open_and_play(games.two_bare_fields.then("158:_"), "Start over")
  expect note(tab) == "The stack swung away, and the bale missed it."
  expect tab.is_disabled("Set the bale")
  expect progress(tab) == "On order: 7 of 9 stacked. Barley is next." and figures(tab)[2] == "690 g"
  tab.press("d")
  expect note(tab) == "There’s no bale in your hands or on the ground."
}

test "a collapse that leaves the stack too short for the last bale lets a field be cut again" {
  set_time_limit(10m)
  tab = open_and_play(games.wheat_left_over.then("185:p4p5p6 186:1"), "Start over")
  expect figures(tab)[1] == "600 g" and note(tab) == "The stack is giving way! Your side is heavy."
  play(tab, "189:")
  expect progress(tab) == "On order: 6 of 10 stacked. Barley is next."
  expect tab.is_visible("Pick up the wheat")
  play(tab, "190:1")
  expect tags(tab)[0] == "Sow" and figures(tab)[1] == "540 g"
}

test "pressing things at random does no harm" {
  set_time_limit(2m)
  open_game().run_random_steps(40)
}
