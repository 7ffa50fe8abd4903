// What to sow or plow, when the ring won't come right by itself.
import vectors { Vec2 }
import ./balance { Load, gram_meter }
import ./crops { Crop, Planting }
import ./fields { Field, Fields, field_center, field_count }
import ./forecast { bears, forecast, forecast_harvest }
import ./moves { Move }
import ./stack { Stack, steady_limit }
import ./station { Station, held_weight }
import ./wobble { moment }

// Plowing wastes a crop, so it counts as more trouble than sowing two fields.
const plow_trouble = 3

// No sky pulls harder than this.
const all_wheat = Fields { plots: [Planting.ripe(:wheat); field_count] }

// A new use for one field. `pull` is what it does to the moment, once everything is ripe.
type Change { field: Field, crop: Crop?, first_move: Move?, pull: Vec2<F64>, trouble: Int }
  claim @first_move is not some(:cut(_))

pub fn remedy(station: Station) -> Move? {
  settled = moment(forecast(station, station.fields))
  best_pair(settled, all_changes(station, settled))
}

// The same, with no use of the plow.
pub fn remedy_by_sowing(station: Station) -> Move? {
  settled = moment(forecast(station, station.fields))
  best_pair(settled, all_changes(station, settled).filter(change => change.trouble < plow_trouble))
}

// The same, for the ring as it will be once this field has ripened and been cut.
pub fn remedy_before_cutting(station: Station, source: Field) -> Move? {
  settled = moment(forecast_harvest(station, source))
  best_pair(settled, all_changes(station, settled).filter(change => change.field != source))
}

// The same, for a ring on which nothing is growing or moving, by changes that the stack will bear:
// one now, and perhaps another once that's ripe. Of two ways to one balance the easier wins, so
// that no move undoes the one before.
pub fn safe_remedy(station: Station) -> Move? {
  claim result is not some(:cut(_))

  rest = station.load().minus(station.fields.load())
  changes = all_changes(station, moment(station.load()))
  var best: Move? = none
  var best_score = (score(moment(station.load()), 0), 0)
  for first in changes {
    if first.first_move is none { continue }
    halfway = first.made_safely(station.fields, rest, station.stack) else continue
    for second in changes {
      if second.field == first.field { continue }
      fields = second.made_safely(halfway, rest, station.stack) else continue
      trouble = first.trouble + second.trouble
      pair_score = (score(moment(rest.plus(fields.load())), trouble), trouble)
      if pair_score < best_score {
        best = first.first_move
        best_score = pair_score
      }
    }
  }

  best
}

// The fields once this change is ripe, if the stack bears it. `rest` is the load of all else.
fn Change.made_safely(self, take fields: Fields, rest: Load, stack: Stack) -> Fields? {
  if @first_move is none { return fields }
  fields.plots[@field] = none
  bare = rest.plus(fields.load())
  fields.plots[@field] = @crop.map(Planting.ripe)
  if bears(stack, bare, rest.plus(fields.load())) { fields } else { none }
}

// Each sowing that leaves the ring better balanced once everything is ripe, with the best first.
pub fn helpful_sowings(station: Station) -> List<Move> {
  claim every move in result { move is :sow(_, _) }

  unhelped = moment(forecast(station, station.fields)).length()
  var sowings = List<Move>()
  for field in 0..field_count {
    for crop in Crop.all {
      move = Move.sow(field, crop)
      if moment(move.outlook(station)).length() < unhelped { sowings.push(move) }
    }
  }

  sowings.sorted_by(move => moment(move.outlook(station)).length())
}

// Whether there's a spare, and even a sky full of wheat would leave the farmer's side too heavy to
// be steady, however a remedy trimmed it with the level fields.
pub fn is_outweighed(station: Station) -> Bool {
  if station.spare is none { return false }
  var trims: List<Planting?> = [none]
  for crop in Crop.all {
    if not is_trap(crop, 0, station) { trims.push(Planting.ripe(crop)) }
  }

  var fields = all_wheat
  for left in trims {
    for right in trims {
      fields.plots[0] = left
      fields.plots[field_count - 1] = right
      load = forecast(station, fields)
      if load.moment_y >= 0 or load.is_within(steady_limit) { return false }
    }
  }

  true
}

// Whether a sky full of wheat could keep the stack standing with one more bale, of this crop. It
// leaves some room for a crooked landing, and for a ring that's heavier to the left or right.
pub fn could_stand(station: Station, crop: Crop) -> Bool {
  claim if station.stack.crookedness() == 0 and station.hands == :empty { result }

  var taller = copy station.stack
  taller.add(crop, 0)
  load = forecast(station, all_wheat).plus(held_weight(crop, station.stack).load())
  -load.moment_y <= taller.limit() - 10 * gram_meter
}

// Fields are tried in pairs, since a change to one alone may only tip the ring sideways.
fn best_pair(settled: Vec2<F64>, changes: [Change]) -> Move? {
  claim result is not some(:cut(_))

  var best: Move? = none
  var best_score = score(settled, 0)
  for i, first in changes {
    for second in changes[i + 1..] {
      pair_score = score(settled + first.pull + second.pull, first.trouble + second.trouble)
      if first.field != second.field and pair_score < best_score {
        best = if first.first_move is none { second.first_move } else { first.first_move }
        best_score = pair_score
      }
    }
  }

  best
}

// Less is better. The least trouble that makes the ring steady wins, and otherwise the best
// balance.
fn score(outcome: Vec2<F64>, trouble: Int) -> (Int, F64) {
  is_steady = outcome.length() < F64(steady_limit / gram_meter)
  (if is_steady { trouble } else { Int.max_value() }, outcome.length())
}

// They're in the order in which to make them: the easiest first, and then the most helpful.
fn all_changes(station: Station, settled: Vec2<F64>) -> List<Change> {
  unchanged = moment(forecast(station, station.fields))
  var changes = List<Change>()
  for field in 0..field_count {
    changes.push(change_to(none, field, station, unchanged))
    for crop in Crop.all {
      if not is_trap(crop, field, station) {
        changes.push(change_to(crop, field, station, unchanged))
      }
    }
  }

  changes.sorted_by(change => (change.trouble, (settled + change.pull).length()))
}

// Some crops lead to a lurch that a crooked stack won't stand once it's tall. A heavy one in a
// level field will have to be cut, and a light one overhead will have to be plowed to make way for
// wheat.
fn is_trap(crop: Crop, field: Field, station: Station) -> Bool {
  lasting: Crop = if field_center(field).y == 0 { :oats } else { :wheat }
  crop != lasting and station.stack.crookedness() > 0
}

fn change_to(wanted: Crop?, field: Field, station: Station, unchanged: Vec2<F64>) -> Change {
  var changed = copy station.fields
  changed.plots[field] = wanted.map(Planting.ripe)
  pull = moment(forecast(station, changed)) - unchanged
  (first_move, trouble): (Move?, Int) = match (station.fields.plots[field]?.crop, wanted) {
    (growing, _) if growing == wanted => (none, 0)
    (none, some(crop)) => (Move.sow(field, crop), 1)
    else => (Move.plow(field), plow_trouble)
  }

  Change { field, crop: wanted, first_move, pull, trouble }
}
