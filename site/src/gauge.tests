import test_tabs { BrowserTab, css, wait }
import ./helpers { fetch, field, figures, open_game, oversow }

with test_tabs

// On the first ring, the landmarks and the farmer have a moment of (-2.39, -34.76) g·m. The two
// fields of oats cancel out, and the barley adds half a g·m for each of its grams. The dial shows a
// moment m at 190 m / √(m² + 85²).
test "the gauge and the figures follow a bale from its field to the stack" {
  tab = open_game()
  expect tab.attribute(css(".pin"), "transform") == "translate(-5.2 36.7)"
  expect figures(tab) == ["18 mm", "156 g", "0 g"]
  expect tab.texts(css(".verdict")) == ["Steady"]
  expect tab.attribute(css(".steady"), "r") == "80.9" and tab.count(css(".limit")) == 0

  // This takes 30 g·m from the left, and puts 29.76 on the farmer's side.
  fetch(tab, 1)
  expect tab.attribute(css(".pin"), "transform") == "translate(52.8 83.2)"
  expect figures(tab) == ["54 mm", "102 g", "0 g"]
  expect tab.texts(css(".verdict")) == ["Your side is heavy"]

  wait(5s)
  expect tab.texts(css(".verdict")) == ["Steady"]
  tab.click("Set the bale")
  expect figures(tab) == ["41 mm", "132 g", "60 g"]
  expect tab.attribute(css(".limit"), "r") == "169.1"
}

test "the cross shows where the pin will settle, and what the hovered field would change" {
  tab = open_game()
  expect tab.attribute(css(".later"), "transform") == "translate(-5.3 -22.7)"

  // Ripe barley in field 7 adds 31.86 g·m along each axis.
  tab.hover(field(7))
  expect tab.attribute(css(".later"), "transform") == "translate(56.4 -80.5)"
  tab.hover(css("h1"))
  expect tab.attribute(css(".later"), "transform") == "translate(-5.3 -22.7)"
  tab.click(field(7))
  wait(15s)
  expect tab.attribute(css(".pin"), "transform") == "translate(56.4 -80.5)"
  expect tab.texts(css(".verdict")) == ["The sky is heavy"]
  tab.click(css("#plow"))
  tab.click(field(1))
  expect tab.texts(css(".verdict")) == ["The right is heavy"]
}

test "the cross counts a field that the keyboard has come to" {
  tab = open_game()
  tab.press_in(field(6), "tab")
  expect tab.is_focused(field(7))
  expect cross(tab) == "translate(56.4 -80.5)"
}

test "the cross still counts the hovered field after a key works another" {
  tab = open_game()
  tab.hover(field(7))
  tab.press("5")
  expect cross(tab) == "translate(56.4 -80.5)"
}

test "by pointer or by keyboard, the cross foretells just what a press then does" {
  set_time_limit(3m)
  (tool, is_pointing) = (each("w", "p"), each(true, false))
  tab = open_game()
  tab.focus("Mute")
  var changes = 0
  for pressed in 1..=9 {
    tab.press(tool)
    before = cross(tab)
    if is_pointing { tab.hover(field(pressed)) } else { tab.press("tab") }
    foretold = cross(tab)
    if is_pointing { tab.click(field(pressed)) } else { tab.press("enter") }
    expect cross(tab) == foretold
    if foretold != before { changes += 1 }
  }

  // There are three crops to plow, or else one to cut and six fields to sow.
  expect changes == if tool == "p" { 3 } else { 7 }
}

test "the cross forgets a field that the keyboard has left, or that was only clicked" {
  tab = open_game()
  at_first = cross(tab)
  tab.press_in(field(8), "tab")
  tab.press("tab")
  expect cross(tab) == at_first

  // The tag keeps the focus after a click, and hears so again when the player comes back.
  tab.click(field(1))
  tab.hover(css("h1"))
  after_cutting = cross(tab)
  tab.fire_event(field(1), "focus")
  expect cross(tab) == after_cutting
}

fn cross(tab: BrowserTab) -> Text? { tab.attribute(css(".later"), "transform") }

fn number(text: Str) -> F64 { text.to_float() else panic("{text} isn't a number") }

fn is_pin_outside_dashes(tab: BrowserTab) -> Bool {
  shift = tab.attribute(css(".pin"), "transform") else ""
  at = shift.replace("translate(", "").replace(")", "").words().list().map(word => number(word))
  at[0].hypot(at[1]) > number(tab.attribute(css(".limit"), "r") else "")
}

test "the gauge's strain builds once its pin is outside the dashed circle, and drains inside it" {
  set_time_limit(2m)
  tab = open_game()
  oversow(tab)
  wait(18s)
  expect not is_pin_outside_dashes(tab) and tab.count(css(".limit.crossed")) == 0
  expect tab.attribute(css(".strain"), "stroke-dasharray") == "0 4000"
  wait(250ms)
  expect is_pin_outside_dashes(tab) and tab.count(css(".limit.crossed")) == 1
  wait(750ms)
  expect tab.attribute(css(".strain"), "stroke-dasharray") == "1000 4000"

  tab.click(css("#plow"))
  tab.click(field(5))
  expect not is_pin_outside_dashes(tab) and tab.count(css(".limit.crossed")) == 0
  wait(750ms)
  expect tab.attribute(css(".strain"), "stroke-dasharray") == "250 4000"
}
