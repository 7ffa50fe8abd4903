import test_tabs { BrowserTab, css, open_blank_tab, wait }

// Opens the page at four frames a second. The window is small unless a test needs more, since it's
// painted in software.
pub fn open_game(width: Int = 760, height: Int = 440) -> BrowserTab {
  tab = open_blank_tab()
  tab.set_frame_rate(4)
  tab.resize(width, height)
  tab.visit("/")
  tab
}

pub fn field(number: Int) -> Text { css("#field-{number}") }

// What each field's tag says, after its number.
pub fn tags(tab: BrowserTab) -> List<Text> {
  tab.texts(css(".tag")).map(text => text.words().list()[2..].join(" "))
}

pub fn note(tab: BrowserTab) -> Text { tab.texts(css(".note")).join("") }

// The distance from the pin to the hub, and the weights of the grain and the tower.
pub fn figures(tab: BrowserTab) -> List<Text> { tab.texts(css(".figures dd")) }

// Cuts a field, and waits for its bale to arrive.
pub fn fetch(tab: BrowserTab, number: Int) {
  tab.click(field(number))
  wait(1s)
}
