// What to sow or plow, when the ring won't come right by itself.
import vectors { Vec2 }
import ./balance { Load, Weight, gram_meter }
import ./crops { Crop }
import ./fields { Field, Fields, field_center, field_count }
import ./forecast { bears_shift, forecast, forecast_harvest }
import ./moves { Move }
import ./stack { Stack, steady_limit }
import ./station { Station }
import ./wobble { moment }

// Plowing wastes a crop, so it counts as more trouble than sowing two fields.
const plow_trouble = 3

// A new use for one field. Once everything is ripe, the ring has `lost` the old crop and `gained`
// the new one, and its moment has moved by `pull`.
type Change {
  field: Field,
  first_move: Move?,
  lost: Load,
  gained: Load,
  pull: Vec2<F64>,
  trouble: Int,
}
  claim @first_move is not some(:cut(_))

// The first move toward the best balance that changing one or two fields can bring. It looks only
// at the ring once everything is ripe, and not at whether the stack stands until then.
pub fn remedy(station: Station) -> Move? {
  settled = moment(forecast(station, station.fields))
  best_pair_at_once(settled, all_changes(station, settled))
}

// A remedy that makes no use of the plow.
pub fn remedy_by_sowing(station: Station) -> Move? {
  settled = moment(forecast(station, station.fields))
  sowings = all_changes(station, settled).filter(change => change.trouble < plow_trouble)
  best_pair_at_once(settled, sowings)
}

// A remedy for the ring as it will be once this field has ripened and been cut.
pub fn remedy_before_cutting(station: Station, source: Field) -> Move? {
  settled = moment(forecast_harvest(station, source))
  best_pair_at_once(settled, all_changes(station, settled).filter(change => change.field != source))
}

// A remedy whose changes the stack will bear: one now, and perhaps another once that's ripe. It's
// for a ring on which nothing is growing or moving. Of two ways to one balance the easier wins, so
// that no move undoes the one before.
pub fn remedy_in_safe_stages(station: Station) -> Move? {
  claim result is not some(:cut(_))

  load = station.load()
  best_pair(moment(load), all_changes(station, moment(load)), :in_turn, (first, second) => {
    if first.first_move is none { return none }
    outcome = try second.borne(try first.borne(load, station.stack), station.stack)
    trouble = first.trouble + second.trouble
    score(moment(outcome), trouble, tie_break: trouble)
  })
}

// What this load becomes once the change is ripe, if the stack bears that.
fn Change.borne(self, load: Load, stack: Stack) -> Load? {
  if @first_move is none { return load }
  bare = load.minus(@lost)
  ripe = bare.plus(@gained)
  if bears_shift(stack, bare, ripe) { ripe } else { none }
}

// Each sowing that leaves the ring better balanced once everything is ripe, with the best first.
pub fn helpful_sowings(station: Station) -> List<Move> {
  claim every move in result { move is :sow(_, _) }

  unhelped = moment(forecast(station, station.fields)).length()
  var sowings = List<Move>()
  for field in 0..field_count {
    for crop in Crop.all {
      move = Move.sow(field, crop)
      if moment(move.outlook(station)).length() < unhelped { sowings.push(move) }
    }
  }

  sowings.sorted_by(move => moment(move.outlook(station)).length())
}

fn best_pair_at_once(settled: Vec2<F64>, changes: [Change]) -> Move? {
  best_pair(settled, changes, :at_once, (first, second) => {
    score(settled + first.pull + second.pull, first.trouble + second.trouble)
  })
}

// If two changes are made in turn, it matters which comes first, so both ways round are tried.
type Pairing = at_once | in_turn

// The first move of the pair that's rated best, if any beats leaving the moment as it is. Fields
// are tried in pairs, since a change to one alone may only tip the ring sideways.
fn best_pair(
  unchanged: Vec2<F64>,
  changes: [Change],
  pairing: Pairing,
  rate: fn(Change, Change) -> Score?,
) -> Move? {
  claim result is not some(:cut(_))

  var best: Move? = none
  var best_score = score(unchanged, 0)
  for i, first in changes {
    for second in changes[if pairing == :at_once { i + 1 } else { 0 }..] {
      if first.field != second.field and rate(first, second) is some(rated) and rated < best_score {
        best = if first.first_move is none { second.first_move } else { first.first_move }
        best_score = rated
      }
    }
  }

  best
}

// Less is better. The least trouble that makes the ring steady wins, and otherwise the best
// balance.
type Score = (Int, F64, Int)

fn score(outcome: Vec2<F64>, trouble: Int, tie_break: Int = 0) -> Score {
  imbalance = outcome.length()
  is_steady = imbalance < F64(steady_limit / gram_meter)
  (if is_steady { trouble } else { Int.max_value() }, imbalance, tie_break)
}

// They're in the order in which to make them: the easiest first, and then the most helpful.
fn all_changes(station: Station, settled: Vec2<F64>) -> List<Change> {
  unchanged = forecast(station, station.fields)
  var changes = List<Change>()
  for field in 0..field_count {
    for wanted in uses_for(field, station.stack) {
      changes.push(change_to(wanted, field, station.fields, unchanged))
    }
  }

  changes.sorted_by(change => (change.trouble, (settled + change.pull).length()))
}

// The crops that a remedy may put in this field, after none for leaving it bare. Under a crooked
// stack, the others lead to a lurch that it won't stand once it's tall. A heavy one in a level
// field will have to be cut, and a light one overhead will have to be plowed to make way for wheat.
pub fn uses_for(field: Field, stack: Stack) -> List<Crop?> {
  if stack.crookedness() == 0 { return [none, :oats, :barley, :wheat] }
  if field_center(field).y == 0 { [none, :oats] } else { [none, :wheat] }
}

fn change_to(wanted: Crop?, field: Field, fields: Fields, unchanged: Load) -> Change {
  standing = fields.plots[field]?.crop
  (lost, gained) = (ripe_load(standing, field), ripe_load(wanted, field))
  pull = moment(unchanged.minus(lost).plus(gained)) - moment(unchanged)
  (first_move, trouble): (Move?, Int) = if standing == wanted {
    (none, 0)
  } else {
    (Move.to_replant(field, wanted, fields), if standing is none { 1 } else { plow_trouble })
  }

  Change { field, first_move, lost, gained, pull, trouble }
}

fn ripe_load(crop: Crop?, field: Field) -> Load {
  Weight { mass: crop?.mass() else 0, at: field_center(field) }.load()
}
