import test_tabs { BoundingBox, BrowserTab, css, open_blank_tab, wait }
import ./rules/games { Game, Turn, turns }

// Opens the page at four frames a second. The window is small unless a test needs more, since it's
// painted in software.
pub fn open_game(width: Int = 760, height: Int = 440, is_touch: Bool = false) -> BrowserTab {
  tab = open_blank_tab()
  if is_touch { tab.add_touch_screen() }
  tab.set_frame_rate(4)
  tab.resize(width, height)
  tab.visit("/")
  tab
}

// Each best time is a ring and its milliseconds. The page takes its ring from here only as it
// loads.
pub fn store_logbook(tab: BrowserTab, ring: Int, best_times: [(Int, Int)]) {
  times = best_times.map(((number, time)) => "[{number},{time}]").join(",")
  tab.store(:local, "harvest-tower", "\{\"ring\":{ring},\"best_times\":[{times}]}")
}

// A best time of 12:34 makes the ring's heading wide, and so tries the layout harder.
pub fn store_a_long_best_time(tab: BrowserTab, ring: Int = 1) {
  store_logbook(tab, ring, [(ring, 754_000)])
}

pub fn field(number: Int) -> Text { css("#field-{number}") }

// What each field's tag says, between its number and any mark.
pub fn tags(tab: BrowserTab) -> List<Text> {
  tab.texts(css(".tag")).map(text => text.replace("wanted next", "").words().list()[2..].join(" "))
}

// The numbers of the fields whose tags have a star.
pub fn marked(tab: BrowserTab) -> List<Text> {
  tab.texts(css(".tag:has(.mark svg)")).map(text => text.words().list()[1])
}

// The ring's name, its clock and any best time.
pub fn heading(tab: BrowserTab) -> Text { tab.texts(css(".rings p")).join("") }

pub fn progress(tab: BrowserTab) -> Text { tab.texts(css(".docket p")).join("") }

// The crops of the order, from the floor up.
pub fn ordered(tab: BrowserTab) -> Text { tab.texts(css(".docket li")).join(" ") }

pub fn note(tab: BrowserTab) -> Text { tab.texts(css(".note")).join("") }

// The seals and the best time that the open chart gives for a ring.
pub fn charted(tab: BrowserTab, ring: Int) -> (Text, Text) {
  row = ".chart tr:has(#chart-{ring})"
  (tab.attribute(css("{row} .stamps"), "aria-label") else "", tab.texts(css("{row} td"))[2])
}

// The distance from the pin to the hub, and the weights of the grain and the tower.
pub fn figures(tab: BrowserTab) -> List<Text> { tab.texts(css(".figures dd")) }

// Cuts a field, and waits for its bale to arrive.
pub fn fetch(tab: BrowserTab, number: Int) {
  tab.click(field(number))
  wait(1s)
}

// Stacks one bale, and sows six fields of wheat. To (27.6, -20) g·m, those add 10.07 a second,
// which passes the stack's limit of 166 after 18.2 seconds.
pub fn oversow(tab: BrowserTab) {
  fetch(tab, 1)
  tab.click("Set the bale")
  tab.click(css("#seed-wheat"))
  for number in [2, 3, 4, 6, 7, 8] { tab.click(field(number)) }
}

// The page shows only whole seconds, so `play` and `play_by_hints` have to begin on one.
fn clock(tab: BrowserTab) -> Duration {
  (minutes, seconds) = tab.texts(css("[role=timer]"))[0].cut(',').0.cut(':')
  1m * (minutes.to_int() else panic("no minutes"))
    + 1s * (seconds?.to_int() else panic("no seconds"))
}

// Plays on, by moves that are written as in rules/games.tests.
pub fn play(tab: BrowserTab, moves: Str) {
  var now = clock(tab)
  for turn in turns(moves) {
    expect now <= turn.time
    wait(turn.time - now)
    now = turn.time
    press_keys(tab, turn.keys)
  }
}

pub fn press_keys(tab: BrowserTab, keys: Str) {
  for key in keys.chars {
    tab.press(if key == '_' { "space" } else { "{key}" })
  }
}

// Plays as the Hint button says, until the tower is finished. Returns the keys that would have done
// the same.
pub fn play_by_hints(tab: BrowserTab) -> List<Turn> {
  start = clock(tab)
  var played = List<Turn>(), time = start
  while tab.count(css(".ending")) == 0 {
    expect time - start < 5m
    tab.click("Hint")
    keys = click_as_hinted(tab)
    played.push(Turn { time, keys })

    // A bale that's cut takes a second to arrive.
    pause = if keys == "" { 2s } else if keys.to_int() is not none { 1s } else { 0s }
    wait(pause)
    time += pause
  }

  played
}

// Does as the hint that's showing says, and returns the keys that would have done the same.
pub fn click_as_hinted(tab: BrowserTab) -> Text {
  match note(tab).replace(".", "").words().list() {
    ["Sow", crop, "in", "field", number] => {
      tab.click(css("#seed-{crop}"))
      tab.click(css("#field-{number}"))
      "{crop.first_bytes(1)}{number}"
    }
    ["Plow", "field", number, "under"] => {
      tab.click(css("#plow"))
      tab.click(css("#field-{number}"))
      "p{number}"
    }
    ["Cut", "field", number] => {
      tab.click(css("#field-{number}"))
      number
    }
    ["Let", ..] => {
      tab.click(css(".set-bale"))
      "_"
    }
    else => ""
  }
}

// Comes to the game's ring by a click on this button, which keeps the focus, and plays it.
pub fn open_and_play(played: Game, button: Str) -> BrowserTab {
  tab = open_game()
  before = if button == "Next ring" { played.ring - 1 } else { played.ring }
  store_logbook(tab, before, [])
  tab.reload()
  tab.click(button)
  play(tab, played.moves)
  tab
}

// Gives each of these buttons the focus, and presses Space in every way: tapped or held, and alone
// or with another key down. No button may be pressed, so all but the note stays as it was.
pub fn expect_space_to_press_none_of(tab: BrowserTab, buttons: [Text]) {
  expect buttons.size == tab.count(css("button:enabled"))
  before = controls(tab)
  for button in buttons {
    tab.focus(button)
    tab.key_down("space")
    tab.key_repeat("space")
    tab.key_up("space")
    for keys in ["space", "shift+space", "ctrl+space", "alt+space", "meta+space"] {
      tab.press(keys)
    }

    expect controls(tab) == before and tab.is_focused(button)
  }
}

// The words of every button, of those that are down, of the clock and of any dialog.
fn controls(tab: BrowserTab) -> List<Text> {
  tab.texts(css("button, .rings, dialog")) + tab.texts(css("[aria-pressed=true]"))
}

// How much more red than blue the canvas has near a point. One pixel alone might be a pencil line.
pub fn warmth(tab: BrowserTab, x: F64, y: F64) -> Int {
  var total = 0
  for step in -4..=4 {
    color = tab.color_at(css("#ring"), x + 3.0 * F64(step), y)
    total += color.r - color.b
  }

  total / 9
}

pub fn expect_no_overlap(boxes: [BoundingBox]) {
  for i, box in boxes { expect boxes[..i].filter(other => other.overlaps(box)) == [] }
}

// These have each layout at its tightest, and with room to spare.
pub const windows = [
  (360, 360), (360, 640), (360, 900), (539, 360), (700, 468), (768, 1024), (1024, 768), (540, 360),
  (600, 400), (667, 375), (840, 360), (720, 480), (960, 640), (1200, 800), (1280, 720),
]
