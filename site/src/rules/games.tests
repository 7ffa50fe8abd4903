// Games that were really played, and a way to play them again. A game is written as `second:keys`,
// by the game's clock, with `_` for Space. So `1:_w6` is Space, W and 6 at one second.
import ./crops { Crop }
import ./layout { Layout }
import ./logbook { RingNumber }
import ./moves { Move, Tool }
import ./order { Order }
import ./station { Station }

pub data Game { ring: RingNumber, moves: Text }

// The order is filled at 185 s, with a spare of wheat on the ground.
pub const wheat_left_over = Game {
  ring: 6,
  moves: """
    0:2 1:_w6b5 16:9 17:_5w5 33:_1w3 48:_7w7 59:_b1b4 74:1 75:_4w4 87:_7w7 107:_o1o2 119:1
    120:_b9b8 133:7 134:d 135:d 136:w7 141:d 147:9 152:p2w2 154:o9 161:p8w8 164:o1 185:_
    """,
}

// The order is filled at 134 s, with a spare of oats on the ground.
pub const oats_left_over = Game {
  ring: 885,
  moves: """
    0:2 1:_8w6 3:_w5w3 25:6w8 37:_3w6w2 54:_b9w3 69:9 70:_2w2 83:_b9w7 84:4 85:dw4 98:9
    101:_b9 116:9 117:_2w2 134:_
    """,
}

pub fn Game.then(self, moves: Str) -> Game { Game { ring: @ring, moves: "{@moves} {moves}" } }

pub fn Game.order(self) -> Order { Order.numbered(@ring) }

pub data Press { second: Int, key: Char }

pub fn presses(moves: Str) -> List<Press> {
  var found = List<Press>()
  for word in moves.words() {
    (time, keys) = word.cut(':')
    second = time.to_int() else panic("{word} has no time")
    for key in (keys else "").chars { found.push(Press { second, key }) }
  }

  found
}

// The station at this second, at four frames a second. No move may be refused, and no bale lost.
pub fn Game.at(self, second: Int) -> Station {
  var station = Station(Layout.numbered(@ring)), seed = Crop.barley, is_plowing = false
  for press in presses(@moves) {
    if press.second > second { break }
    wait_until(edit station, press.second)
    match press.key {
      'o' => seed = :oats
      'b' => seed = :barley
      'w' => seed = :wheat
      'p' => is_plowing = true
      'd' => station.move_spare()
      '_' => { expect station.place() is not :missed(_) }
      else => {
        number = press.key.to_digit(10) else panic("{press.key} is no key")
        tool: Tool = if is_plowing { :plow } else { :seed(seed) }
        Move.on(number - 1, station.fields, tool).make(edit station)
        is_plowing = false
      }
    }
  }

  wait_until(edit station, second)
  station
}

fn wait_until(edit station: Station, second: Int) {
  while station.clock < 1000 * second { expect station.advance(250).is_empty() }
}
