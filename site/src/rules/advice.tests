import random
import ./layout { Layout }

// Does as it's advised four times a second, for up to twenty minutes. Returns how many bales fell.
fn follow_advice(edit station: Station) -> Int {
  var fallen = 0
  for _ in 0..20 * 60 * 4 {
    match advise(station) {
      :set_bale => { expect station.place() is :stacked(0) | :floating }
      :rebalance(move) | :supply(move) => move.make(edit station)
      :wait(_) => {}
      :admire => break
    }

    fallen += station.advance(250).size
  }

  fallen
}

test "following the advice finishes a ring without dropping a bale" {
  var station = Station(Layout.numbered(each(1..=40)))
  expect follow_advice(edit station) == 0
  expect station.is_finished()
}

type Blunder = work(Move) | hurry(Field) | dawdle(u8)

test "following the advice finishes a ring after any mistakes" (
  number: u8,
  blunders: List<Blunder>,
) {
  var station = Station(Layout.numbered(number))
  for blunder in blunders {
    commit(edit station, blunder) catch _ {}
  }

  _ = follow_advice(edit station)
  expect station.is_finished()
}

test "following the advice finishes a ring after a long spell of haste" (number: u16, moves: u8) {
  expect recovers_from_haste(number, moves)
}

test "the advice gets out of a position where no change to just one field helps" {
  expect recovers_from_haste(3, 244)
}

fn recovers_from_haste(number: Int, moves: Int) -> Bool {
  var station = Station(Layout.numbered(number))
  var dice = random.new(number)
  for _ in 0..moves {
    field = dice.below(field_count)
    for blunder in [Blunder.hurry(field), :work(:sow(field, Crop.all[dice.below(3)])), :dawdle(3)] {
      commit(edit station, blunder) catch _ {}
    }
  }

  _ = follow_advice(edit station)
  station.is_finished()
}

fn commit(edit station: Station, blunder: Blunder) {
  match blunder {
    :work(move) => move.make(edit station)
    :dawdle(frames) => for _ in 0..frames { _ = station.advance(250) }
    :hurry(field) => {
      station.cut(field)
      station.sow(field, :wheat)
      for _ in 0..4 { _ = station.advance(250) }
      _ = station.place()
    }
  }
}
