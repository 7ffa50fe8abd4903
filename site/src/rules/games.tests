// Games that were really played, and a way to play them again. A game is written as `second:keys`,
// by the game's clock, with `_` for Space. So `1:_w6` is Space, W and 6 at one second, and `2.25:`
// only waits until then.
import ./crops { Crop }
import ./layout { Layout }
import ./logbook { RingNumber }
import ./moves { Move, Tool }
import ./order { Order }
import ./positions { pass }
import ./station { Station }

pub data Game { ring: RingNumber, moves: Text }

// The order is filled at 185 s, with a spare of wheat on the ground.
pub const wheat_left_over = Game {
  ring: 6,
  moves: """
    0:2 1:_w6b5 16:9 17:_5w5 33:_1w3 48:_7w7 59:_b1b4 74:1 75:_4w4 87:_7w7 107:_o1o2 119:1
    120:_b9b8 133:7 134:d 135:d 136:w7 141:d 147:9 152:p2w2 154:o9 161:p8w8 164:o1 185:_
    """,
}

// The order is filled at 134 s, with a spare of oats on the ground.
pub const oats_left_over = Game {
  ring: 885,
  moves: """
    0:2 1:_8w6 3:_w5w3 25:6w8 37:_3w6w2 54:_b9w3 69:9 70:_2w2 83:_b9w7 84:4 85:dw4 98:9
    101:_b9 116:9 117:_2w2 134:_
    """,
}

// At 158 s the farmer holds barley under a light sky, and fields 1 and 7 are bare.
pub const two_bare_fields = Game {
  ring: 866,
  moves: """
    3:4 4:_ 5:b1 20:1 21:_ 22:5 23:w5 24:w4 42:_ 43:w3 44:b7 47:5 48:b5 57:_ 58:4 59:w4 82:_
    83:7 84:w7 85:o8 108:_ 109:5 110:w5 111:o2 129:_ 130:p4o4 134:w9 135:p7 142:b1 157:1
    """,
}

// At 143 s the farmer holds oats, and has just sown two fields of wheat.
pub const green_wheat = Game {
  ring: 693,
  moves: """
    19:2 20:_ 21:w9 22:w6 45:9 46:_ 47:b1 48:w7 49:w2 62:1 63:_ 64:4 65:b4 71:_ 72:7 73:w7
    74:o8 97:_ 98:7 99:w7 100:w3 121:_ 122:p6p3 129:o6 139:8 141:w3 142:w8
    """,
}

// At 126 s all is ripe and the right is heavy. Barley is wanted, and there's a spare of wheat.
pub const heavy_on_the_right = Game {
  ring: 328,
  moves: """
    0:w1 6:8 7:w8 8:_ 9:7 14:_ 15:b7 16:b4 22:6 23:b3 24:o9 29:_ 31:8 33:w6 47:_ 48:9 50:b8
    51:o9 53:o2 55:_ 56:1 57:w1 77:_ 78:8 79:b8 80:p5 81:w5 99:_ 101:8 102:w8 121:_ 122:1 123:d
    """,
}

// At 183 s wheat is wanted, and the stack can't do without any of the wheat that's standing.
pub const thin_sky = Game {
  ring: 295,
  moves: """
    0:b9 1:b8 15:9 16:_ 17:8 18:w7 34:_ 35:b9 36:w5 50:9 51:_ 52:2 53:w3 70:_ 71:4 72:w4 85:_
    86:b9 101:9 102:_ 103:b9 104:w6 118:9 119:_ 120:o1 132:1 133:_ 134:b1 149:1 150:_ 151:b1
    152:o2 166:1 167:_ 168:p6 171:o9 174:p2
    """,
}

// Four bales are stacked in haste, of which the last lands 32 mm to the left. A fifth is in hand at
// 14.75 s. On the way the pin goes 161 mm out.
pub const four_hasty_bales = Game { ring: 1, moves: "0:o481 1:_9 2:_ 9:5 10:_ 12:4 13:_8 14.75:" }

pub fn Game.then(self, moves: Str) -> Game { Game { ring: @ring, moves: "{@moves} {moves}" } }

pub fn Game.order(self) -> Order { Order.numbered(@ring) }

// The keys that are pressed at one moment.
pub data Turn { time: Duration, keys: Text }

pub fn turns(moves: Str) -> List<Turn> {
  moves.words().list().map(word => {
    (seconds, keys) = word.cut(':')
    time = Duration.from_float_seconds(seconds.to_float() else panic("{word} has no time"))
    Turn { time: time else panic("{word} is too late"), keys: keys else "" }
  })
}

pub fn written(played: [Turn]) -> Text {
  played.map(turn => "{turn.time.float_seconds()}:{turn.keys}").join(" ")
}

// The station at this time, at four frames a second. No move may be refused, and just `lost` bales
// may have fallen or missed.
pub fn Game.at(self, time: Duration, lost: Int = 0) -> Station {
  var station = Station(Layout.numbered(@ring)), seed = Crop.barley, is_plowing = false, gone = 0
  for turn in turns(@moves) {
    if turn.time > time { break }
    gone += pass(edit station, turn.time - Duration.from_ms(station.clock))
    for key in turn.keys.chars {
      match key {
        'o' => seed = :oats
        'b' => seed = :barley
        'w' => seed = :wheat
        'p' => is_plowing = true
        'd' => station.move_spare()
        '_' => if station.place() is :missed(_) { gone += 1 }
        else => {
          number = key.to_digit(10) else panic("{key} is no key")
          tool: Tool = if is_plowing { :plow } else { :seed(seed) }
          Move.on(number - 1, station.fields, tool).make(edit station)
          is_plowing = false
        }
      }
    }
  }

  gone += pass(edit station, time - Duration.from_ms(station.clock))
  expect gone == lost
  station
}
