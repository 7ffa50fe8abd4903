import test_tabs { BrowserTab, TestColor, css, wait }
import ./helpers {
  charted, expect_no_overlap, expect_space_to_press_none_of, heading, note, open_and_play,
  open_game, play, play_by_hints, progress, store_logbook, tags, warmth, windows,
}
import ./rules/advice { advise }
import ./rules/games { Game, Turn, written }
import ./rules/positions { pass }

with test_tabs

test "a whole game ends with its time, which is kept as that ring's best" {
  set_time_limit(10m)
  tab = open_game()

  // The first bale is lost to a sky that's too heavy, which is then thinned.
  play(tab, "0:1w234678 1:_ 23:p4p6")

  played = play_by_hints(tab)
  (seconds, bales) =
    (played[played.size - 1].time.seconds(), played.count(turn => turn.keys == "_"))
  wait(7s)
  time = "{seconds / 60}:{(seconds % 60).zero_pad(2)}"
  expect played[0].time == 23s and tab.texts(css(".ending dd")) == [time, "{bales}", "1"]
  expect award(tab)
    == ["2 seals", "The order is filled, but 1 bale was lost and you asked for a hint."]
  expect tab.count(css(".tag, .seed")) == 0
  expect heading(tab) == "Ring 1 {time}, best {time}"

  // The view has drawn back, so there's bare paper where the top field was, and straw at the axis.
  expect tab.color_at(css("#ring"), 370.0, 12.0) == TestColor { r: 236, g: 233, b: 225, a: 255 }
  expect warmth(tab, 380.0, 220.0) > 60

  expect_the_cards_to_fit(tab)
  tab.click("On to ring 2")
  expect heading(tab) == "Ring 2 0:00" and tab.count(css(".tag")) == 9
  tab.reload()
  tab.click("Previous ring")
  expect heading(tab) == "Ring 1 0:00, best {time}"
}

fn award(tab: BrowserTab) -> List<Text> { tab.texts(css(".award b, .shortfall")) }

// The last card hides no other, however short or narrow the window is.
fn expect_the_cards_to_fit(tab: BrowserTab) {
  for (width, height) in windows[..] + [(660, 440), (1080, 720)] {
    tab.resize(width, height)
    cards = tab.bounding_boxes(css(".slip"))
    expect cards.all(card => card.y >= 0.0)
    expect_no_overlap(cards)
    expect not tab.overflows_horizontally(css("html, .slip"))
  }

  tab.resize(760, 440)
}

test "the hints earn two seals, and the same moves without them earn three" {
  set_time_limit(10m)
  tab = open_game()
  played = play_by_hints(tab)
  wait(4s)
  expect tab.texts(css(".ending dd"))[1..] == ["11", "0"]
  expect award(tab) == ["2 seals", "The order is filled, but you asked for a hint."]
  expect tab.count(css(".ending .earned")) == 2

  tab.click("Start over")
  play(tab, written(played))
  wait(4s)
  expect award(tab) == ["3 seals", "The order is filled, with no bale lost and no hint."]
  tab.reload()
  tab.click("Ring 1")
  expect charted(tab, 1).0 == "3 seals" and tab.is_visible("3 seals in all")
}

// How the advice would finish this game, without the page's being asked for it.
fn advised_ending(begun: Game, from: Duration, lost: Int = 0) -> List<Turn> {
  var station = begun.at(from, lost: lost), ending = List<Turn>()
  while not station.is_finished() {
    step = advise(station, begun.order()).step
    keys: Text = match step {
      :rebalance(move) | :prepare(move) | :supply(move) => match move {
        :sow(field, crop) => "{crop.name.first_bytes(1)}{field + 1}"
        :cut(field) => "{field + 1}"
        :plow(field) => "p{field + 1}"
      }
      :set_bale => "_"
      :put_down | :pick_up | :lift_spare => "d"
      :wait(_) | :admire => ""
      :time_bale => panic("these games leave no spare lying")
    }

    ending.push(Turn { time: Duration.from_ms(station.clock), keys })
    station = step.taken_on(station)
    if keys == "" { _ = pass(edit station, 1s) }
  }

  ending
}

test "a game that used the spare earns three seals, and D does nothing once it's over" {
  set_time_limit(10m)
  tab = open_game()
  begun = Game { ring: 1, moves: "0:1 1:d 2:d" }
  play(tab, begun.then(written(advised_ending(begun, 3s))).moves)
  tab.press("d")
  wait(4s)
  expect award(tab) == ["3 seals", "The order is filled, with no bale lost and no hint."]
  expect tab.texts(css(".ending dd"))[1..] == ["11", "0"] and tab.count(css(".move-spare")) == 0
}

test "an order that's filled with no hint, after bales were lost, earns two seals" {
  set_time_limit(10m)
  tab = open_game()

  // The fifth bale misses, and two more then fall.
  begun = games.four_hasty_bales.then("14.75:_")
  play(tab, begun.then(written(advised_ending(begun, 17.75s, lost: 3))).moves)
  wait(4s)
  expect award(tab) == ["2 seals", "The order is filled, but 3 bales were lost."]
}

test "a quicker game that's off order sets the best time, and takes no seal away" {
  set_time_limit(10m)
  tab = open_game(is_touch: true)
  store_logbook(tab, 1, [(1, 240_000)])
  tab.store(:local, "harvest-tower-seals", `{"most":[[1,3]]}`)
  begun = Game { ring: 1, moves: "9:5 10:_" }
  ending = advised_ending(begun, 10s)

  // The last bale is held until three minutes are up.
  play(tab, begun.then("{written(ending[..ending.size - 1])} 180:_ 184:").moves)
  expect award(tab) == ["1 seal", "The order isn’t filled: bale 1 is barley, and should be oats."]
  expect heading(tab) == "Ring 1 3:00, best 3:00"
  expect_the_cards_to_fit(tab)
  tab.click("Ring 1")
  expect charted(tab, 1) == ("3 seals", "3:00")
}

test "the last bale may be any crop, and floats only once the ring is steady" {
  set_time_limit(10m)
  tab = open_and_play(games.two_bare_fields, "Start over")
  play(tab, "158:w7o1 182:p4 183:w4 187:p2 188:w2 207:_ 208:9 209:w9 210:p6 211:w6 228:_")
  expect progress(tab) == "On order: 9 of 9 stacked. Any crop can float."
  expect note(tab) == "Cut a ripe field for a bale."
  play(tab, "229:1 230:_")
  expect note(tab) == "The last bale would drift off. Wait until the pin is in the small circle."
  play(tab, "230:o1 233:")
  expect note(tab) == "It weighs next to nothing. Let it go."
  play(tab, "233:_ 237:")
  expect award(tab)[0] == "3 seals"
}

test "a cut for the last bale is refused beside a spare, which then floats for three seals" {
  set_time_limit(10m)
  (played, second, time, raised) =
    each((games.wheat_left_over, 185, "3:06", "11"), (games.oats_left_over, 134, "2:15", "10"))
  tab = open_and_play(played, "Start over")
  before = tags(tab)
  tab.press("1")
  expect note(tab) == "You need no more bales. Pick up the spare, and float it."
  expect tags(tab) == before and before[0].starts_with("Cut") and tab.is_disabled("Let it go")
  play(tab, "{second}:d {second + 1}:_")
  wait(4s)
  expect tab.texts(css(".ending dd")) == [time, raised, "0"] and award(tab)[0] == "3 seals"
}

test "one Space too many, tapped or held, doesn't throw the ending away" {
  set_time_limit(10m)
  (button, is_held) = each(("Start over", false), ("Next ring", true))
  tab = open_and_play(games.wheat_left_over.then("185:d"), button)
  wait(1s)
  if is_held { tab.key_down("space") } else { tab.press("space") }
  wait(250ms)
  if is_held {
    tab.key_repeat("space")
    tab.key_up("space")
  } else {
    tab.press("space")
  }

  wait(7s)
  expect heading(tab) == "Ring 6 3:06, best 3:06" and award(tab)[0] == "3 seals"
  expect tab.color_at(css("#ring"), 370.0, 12.0) == TestColor { r: 236, g: 233, b: 225, a: 255 }
  tab.press_in("On to ring 7", "enter")
  expect heading(tab) == "Ring 7 0:00"
}

test "no key but Enter takes a finished game off the screen, whichever button has the focus" {
  set_time_limit(10m)
  tab = open_and_play(games.oats_left_over.then("134:d 135:_"), "Start over")
  for key in ["1", "9", "o", "p", "d", "h", "?", "escape"] { tab.press(key) }
  wait(4s)
  buttons: List<Text> = [
    "Previous ring", "Ring 885", "Next ring", "Start over", "How to play", "Mute", "On to ring 886",
  ]
  expect_space_to_press_none_of(tab, buttons)
  expect heading(tab) == "Ring 885 2:15, best 2:15" and award(tab)[0] == "3 seals"
  tab.click("On to ring 886")
  expect heading(tab) == "Ring 886 0:00"
}
