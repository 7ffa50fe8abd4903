import test_tabs { css, role, wait }
import ./helpers {
  expect_space_to_press_none_of, fetch, field, figures, note, open_game, play, tags,
}

with test_tabs

test "the keys choose a seed, work the fields and set a bale" {
  tab = open_game()
  play(tab, "0:w2o3b4p59 1:")
  expect tags(tab)[..5] == ["Cut Oats 60 g", "Wheat 5 g", "Oats 5 g", "Barley 6 g", "Sow"]
  tab.press("h")
  expect note(tab) == "Let go of the bale now."
  tab.press("space")
  expect figures(tab)[2] == "60 g"
}

test "Space sets the bale, and doesn't also press the field that was just clicked" {
  tab = open_game()
  fetch(tab, 1)
  tab.press("space")
  tab.press("space")
  expect figures(tab)[2] == "60 g" and tags(tab)[0] == "Sow"
  expect note(tab) == "You have no bale in your hands yet."
}

test "Space presses no button outside a dialog, but still presses one inside" {
  set_time_limit(2m)
  tab = open_game()
  wait(1s)
  menu: List<Text> = ["Ring 1", "Next ring", "Hint", "Start over", "How to play", "Mute"]
  tools: List<Text> = [
    css("#seed-oats"), css("#seed-barley"), css("#seed-wheat"), css("#plow"), "Put it down",
  ]
  expect_space_to_press_none_of(tab, menu + tools + List.filled_by(9, i => field(i + 1)))
  tab.press("?")
  tab.press_in("Back to the fields", "space")
  expect not tab.is_visible(role(:dialog, "How to play"))
}

test "a key that's held down works its field once" {
  tab = open_game()
  tab.key_down("1")
  tab.key_repeat("1")
  tab.key_up("1")
  expect tags(tab)[0] == "Sow"
}

test "nothing grows or is cut while the help is open" {
  tab = open_game()
  before = tags(tab)
  tab.press("?")
  expect tab.is_visible(role(:dialog, "How to play"))
  tab.press("1")
  wait(2s)
  tab.press("escape")
  expect tags(tab) == before
  wait(1s)
  expect tags(tab) != before
}

test "the help explains orders, seals and the spare, and its end can be reached in the smallest window" {
  tab = open_game(width: 360, height: 360)
  tab.press("?")
  expect tab.is_visible("Fill the miller’s order.") and tab.is_visible("Earn seals.")
  expect tab.is_visible("Keep a spare.") and tab.is_visible("Put a bale down, or pick it up")
  expect not tab.overflows_horizontally(role(:dialog, "How to play"))
  tab.click("Back to the fields")
  expect not tab.is_visible("Earn seals.")
}
