import test_tabs { BrowserTab, TestColor, css, wait }
import ./helpers {
  Play, charted, expect_space_to_press_none_of, note, open_and_play, open_game, play_keys,
  play_by_hints, replay, stack_in_haste, tags, warmth, windows,
}
import ./rules/advice { advise }
import ./rules/games
import ./rules/layout { Layout }
import ./rules/order { Order }
import ./rules/station { Station }

with test_tabs

test "a whole game ends with its time, which is kept as that ring's best" {
  set_time_limit(10m)
  tab = open_game()

  // The first bale is lost to a sky that's too heavy, which is then thinned.
  for key in ["1", "w", "2", "3", "4", "6", "7", "8"] { tab.press(key) }
  wait(1s)
  tab.press("space")
  wait(22s)
  for key in ["p", "4", "p", "6"] { tab.press(key) }

  plays = play_by_hints(tab)
  (seconds, bales) = (23 + plays.sum(play => play.pause), plays.count(play => play.keys == "space"))
  wait(7s)
  time = "{seconds / 60}:{(seconds % 60).zero_pad(2)}"
  expect tab.texts(css(".ending dd")) == [time, "{bales}", "1"]
  expect award(tab)
    == ["2 seals", "The order is filled, but 1 bale was lost and you asked for a hint."]
  expect tab.count(css(".tag, .seed")) == 0
  expect tab.texts(css(".rings p")) == ["Ring 1 {time}, best {time}"]

  // The view has drawn back, so there's bare paper where the top field was, and straw at the axis.
  expect tab.color_at(css("#ring"), 370.0, 12.0) == TestColor { r: 236, g: 233, b: 225, a: 255 }
  expect warmth(tab, 380.0, 220.0) > 60

  expect_the_cards_to_fit(tab)
  tab.click("On to ring 2")
  expect tab.texts(css(".rings p")) == ["Ring 2 0:00"] and tab.count(css(".tag")) == 9
  tab.reload()
  tab.click("Previous ring")
  expect tab.texts(css(".rings p")) == ["Ring 1 0:00, best {time}"]
}

fn award(tab: BrowserTab) -> List<Text> { tab.texts(css(".award b, .shortfall")) }

// The last card hides no other, however short or narrow the window is.
fn expect_the_cards_to_fit(tab: BrowserTab) {
  for (width, height) in windows[..] + [(660, 440), (1080, 720)] {
    tab.resize(width, height)
    cards = tab.bounding_boxes(css(".slip"))
    for i, card in cards {
      expect card.y >= 0.0 and cards[..i].filter(other => other.overlaps(card)) == []
    }

    expect not tab.overflows_horizontally(css("html, .slip"))
  }

  tab.resize(760, 440)
}

test "the hints earn two seals, and the same moves without them earn three" {
  set_time_limit(10m)
  tab = open_game()
  plays = play_by_hints(tab)
  wait(4s)
  expect tab.texts(css(".ending dd"))[1..] == ["11", "0"]
  expect award(tab) == ["2 seals", "The order is filled, but you asked for a hint."]
  expect tab.count(css(".ending .earned")) == 2

  tab.click("Start over")
  replay(tab, plays)
  wait(4s)
  expect award(tab) == ["3 seals", "The order is filled, with no bale lost and no hint."]
  tab.reload()
  tab.click("Ring 1")
  expect charted(tab, 1).0 == "3 seals" and tab.is_visible("3 seals in all")
}

fn pass_seconds(edit station: Station, seconds: Int) {
  for _ in 0..4 * seconds { _ = station.advance(250) }
}

// What the advice would be on the first ring from here, without the page's being asked for it.
fn plays_from(take station: Station) -> List<Play> {
  var plays = List<Play>()
  while not station.is_finished() {
    step = advise(station, Order.numbered(1)).step
    play = match step {
      :rebalance(move) | :prepare(move) | :supply(move) => match move {
        :sow(field, crop) => Play { keys: "{crop.name.first_bytes(1)} {field + 1}" }
        :cut(field) => Play { keys: "{field + 1}" }
        :plow(field) => Play { keys: "p {field + 1}" }
      }
      :set_bale => Play { keys: "space" }
      :put_down | :pick_up | :lift_spare => Play { keys: "d" }
      :wait(_) | :admire => Play { keys: "", pause: 1 }
      :time_bale => panic("these games leave no spare lying")
    }

    station = step.taken_on(station)
    pass_seconds(edit station, play.pause)
    plays.push(play)
  }

  plays
}

// The station as `stack_in_haste` leaves it, once the fifth bale has missed.
fn after_the_miss() -> Station {
  var station = Station(Layout.numbered(1))
  for field in [3, 7] { station.sow(field, :oats) }
  for (field, carried, idle) in [(0, 4, 0), (8, 4, 7), (4, 4, 2), (3, 4, 0), (7, 7, 0)] {
    station.cut(field)
    for _ in 0..carried { _ = station.advance(250) }
    _ = station.place()
    pass_seconds(edit station, idle)
  }

  station
}

test "a game that used the spare earns three seals, and D does nothing once it's over" {
  set_time_limit(10m)
  tab = open_game()
  replay(tab, ["1", "d", "d"].map(keys => Play { keys, pause: 1 }))
  var station = Station(Layout.numbered(1))
  station.cut(0)
  for _ in 0..2 {
    pass_seconds(edit station, 1)
    station.move_spare()
  }

  pass_seconds(edit station, 1)
  replay(tab, plays_from(station))
  replay(tab, [Play { keys: "d", pause: 4 }])
  expect award(tab) == ["3 seals", "The order is filled, with no bale lost and no hint."]
  expect tab.texts(css(".ending dd"))[1..] == ["11", "0"] and tab.count(css(".move-spare")) == 0
}

test "an order that's filled with no hint, after bales were lost, earns two seals" {
  set_time_limit(10m)
  tab = open_game()
  stack_in_haste(tab, () => {})
  replay(tab, [Play { keys: "space", pause: 3 }])
  var station = after_the_miss()
  pass_seconds(edit station, 3)
  replay(tab, plays_from(station))
  wait(4s)
  expect award(tab) == ["2 seals", "The order is filled, but 3 bales were lost."]
}

test "a quicker game that's off order sets the best time, and takes no seal away" {
  set_time_limit(10m)
  tab = open_game(is_touch: true)
  tab.store(:local, "harvest-tower", `{"ring":1,"best_times":[[1,240000]]}`)
  tab.store(:local, "harvest-tower-seals", `{"most":[[1,3]]}`)
  var station = Station(Layout.numbered(1))
  pass_seconds(edit station, 9)
  station.cut(4)
  pass_seconds(edit station, 1)
  _ = station.place()
  plays = plays_from(station)

  // The last bale is held until three minutes are up.
  replay(tab, [Play { keys: "", pause: 9 }, Play { keys: "5", pause: 1 }, Play { keys: "space" }])
  replay(tab, plays[..plays.size - 1])
  wait(170s - 1s * plays.sum(play => play.pause))
  replay(tab, [Play { keys: "space", pause: 4 }])
  expect award(tab) == ["1 seal", "The order isn’t filled: bale 1 is barley, and should be oats."]
  expect tab.texts(css(".rings p")) == ["Ring 1 3:00, best 3:00"]
  expect_the_cards_to_fit(tab)
  tab.click("Ring 1")
  expect charted(tab, 1) == ("3 seals", "3:00")
}

test "a cut for the last bale is refused beside a spare, which then floats for three seals" {
  set_time_limit(10m)
  (played, second, time, raised) =
    each((games.wheat_left_over, 185, "3:06", "11"), (games.oats_left_over, 134, "2:15", "10"))
  tab = open_and_play(played, "Start over")
  before = tags(tab)
  tab.press("1")
  expect note(tab) == "You need no more bales. Pick up the spare, and float it."
  expect tags(tab) == before and before[0].starts_with("Cut") and tab.is_disabled("Let it go")
  play_keys(tab, "{second}:d {second + 1}:_", from: second)
  wait(4s)
  expect tab.texts(css(".ending dd")) == [time, raised, "0"] and award(tab)[0] == "3 seals"
}

test "one Space too many, tapped or held, doesn't throw the ending away" {
  set_time_limit(10m)
  (button, is_held) = each(("Start over", false), ("Next ring", true))
  tab = open_and_play(games.wheat_left_over.then("185:d"), button)
  wait(1s)
  if is_held { tab.key_down("space") } else { tab.press("space") }
  wait(250ms)
  if is_held {
    tab.key_repeat("space")
    tab.key_up("space")
  } else {
    tab.press("space")
  }

  wait(7s)
  expect tab.texts(css(".rings p")) == ["Ring 6 3:06, best 3:06"] and award(tab)[0] == "3 seals"
  expect tab.color_at(css("#ring"), 370.0, 12.0) == TestColor { r: 236, g: 233, b: 225, a: 255 }
  tab.press_in("On to ring 7", "enter")
  expect tab.texts(css(".rings p")) == ["Ring 7 0:00"]
}

test "no key but Enter takes a finished game off the screen, whichever button has the focus" {
  set_time_limit(10m)
  tab = open_and_play(games.oats_left_over.then("134:d 135:_"), "Start over")
  for key in ["1", "9", "o", "p", "d", "h", "?", "escape"] { tab.press(key) }
  wait(4s)
  buttons: List<Text> = [
    "Previous ring", "Ring 885", "Next ring", "Start over", "How to play", "Mute", "On to ring 886",
  ]
  expect_space_to_press_none_of(tab, buttons)
  expect tab.texts(css(".rings p")) == ["Ring 885 2:15, best 2:15"] and award(tab)[0] == "3 seals"
  tab.click("On to ring 886")
  expect tab.texts(css(".rings p")) == ["Ring 886 0:00"]
}
