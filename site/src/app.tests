import test_tabs { TestColor, css, open_tab, wait }

with test_tabs

test "the ring is drawn, with a basswood rim" {
  tab = open_tab("/")
  wait(50ms)
  expect tab.color_at(css("#ring"), 1200.0, 400.0) == TestColor { r: 229, g: 205, b: 162, a: 255 }
}
