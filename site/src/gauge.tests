import test_tabs { css, wait }
import ./helpers { fetch, field, figures, open_game }

with test_tabs

// On the first ring, the landmarks and the farmer have a moment of (-2.39, -34.76) g·m. The two
// fields of oats cancel out, and the barley adds half a g·m for each of its grams.
test "the gauge and the figures follow a bale from its field to the stack" {
  tab = open_game()
  expect tab.attribute(css(".pin"), "transform") == "translate(-2.4 16.8)"
  expect figures(tab) == ["18 mm", "156 g", "0 g"]
  expect tab.texts(css(".verdict")) == ["Steady"]
  expect tab.attribute(css(".steady"), "r") == "40" and tab.count(css(".limit")) == 0

  // This takes 30 g·m from the left, and puts 29.76 on the farmer's side.
  fetch(tab, 1)
  expect tab.attribute(css(".pin"), "transform") == "translate(27.6 43.5)"
  expect figures(tab) == ["54 mm", "102 g", "0 g"]
  expect tab.texts(css(".verdict")) == ["Your side is heavy"]

  wait(5s)
  expect tab.texts(css(".verdict")) == ["Steady"]
  tab.click("Set the bale")
  expect figures(tab) == ["41 mm", "132 g", "60 g"]
  expect tab.attribute(css(".limit"), "r") == "166"
}

test "the cross shows where the pin will settle, and what the hovered field would change" {
  tab = open_game()
  expect tab.attribute(css(".later"), "transform") == "translate(-2.4 -10.2)"

  // Ripe barley in field 7 adds 31.86 g·m along each axis.
  tab.hover(field(7))
  expect tab.attribute(css(".later"), "transform") == "translate(29.5 -42.1)"
  tab.hover(css("h1"))
  expect tab.attribute(css(".later"), "transform") == "translate(-2.4 -10.2)"
  tab.click(field(7))
  wait(15s)
  expect tab.attribute(css(".pin"), "transform") == "translate(29.5 -42.1)"
  expect tab.texts(css(".verdict")) == ["The sky is heavy"]
  tab.click(css("#plow"))
  tab.click(field(1))
  expect tab.texts(css(".verdict")) == ["The right is heavy"]
}
