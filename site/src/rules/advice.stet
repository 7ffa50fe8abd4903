// What a careful farmer would do next, from any position.
import ./balance { Load }
import ./crops { Crop, Planting, longest_frame }
import ./fields { Field, field_center, field_count }
import ./forecast { forecast, longest_wait }
import ./moves { Move }
import ./remedy { remedy }
import ./safety { is_safe_to_leave }
import ./stack { steady_limit }
import ./station { Station, held_weight }
import ./wobble { moment }

const overhead = 4

pub type Advice =
  | set_bale
  // Sow or plow, since the ring won't come right by itself.
  | rebalance(Move)
  // Sow or cut, for the next bale.
  | supply(Move)
  // A move that might bring the stack down, when there's nothing to wait for.
  | gamble(Move)
  | wait(Crop?)
  | admire

pub fn advise(station: Station) -> Advice {
  claim if result is :rebalance(move) | :supply(move) { not is_rash(station, move) }
  claim if result == :set_bale { is_good_time_to_set(station) }

  // An idea only looks to where the weight ends up, but the stack has to stand until it gets there.
  idea = best_idea(station)
  if idea is :rebalance(move) | :supply(move) and is_rash(station, move) {
    return instead_of(move, station)
  }

  idea
}

spec fn is_good_time_to_set(station: Station) -> Bool {
  station.hands.is_holding()
    and (station.stack.bales.is_empty() or station.is_steady())
    and not is_rash_to_set(station)
}

fn instead_of(rash: Move, station: Station) -> Advice {
  growing = counterweight(station)
  is_hauling = station.hands != :empty and not station.hands.is_holding()
  if growing is not none or is_hauling { return :wait(growing) }

  if station.hands == :empty and safe_supply(station) is some(advice) { return advice }
  :gamble(rash)
}

// Another field to cut, a better balance to cut from, or the lightest bale that there is.
fn safe_supply(station: Station) -> Advice? {
  claim if result is some(advice) {
    advice is :rebalance(move) | :supply(move) and not is_rash(station, move)
  }

  safe_cuts = ripe_fields(station).filter(field => not is_rash(station, :cut(field)))
  if best_cut(station, safe_cuts) is some(field) { return Advice.supply(:cut(field)) }
  if remedy(station) is some(move) and not is_rash(station, move) { return Advice.rebalance(move) }
  for field in fields_where(station, plot => plot is none) {
    if can_spare_oats(station, field) { return Advice.supply(:sow(field, :oats)) }
  }

  none
}

// Whether it's safe both to sow oats in this bare field, and to cut them once they're ripe.
fn can_spare_oats(station: Station, field: Field) -> Bool {
  var sown = Move.sow(field, :oats).made_on(station)
  if not is_safe_to_leave(sown) { return false }
  for _ in 0..Crop.oats.ripens_in by longest_frame { _ = sown.advance(longest_frame) }
  not is_rash(sown, :cut(field))
}

fn is_rash(station: Station, move: Move) -> Bool {
  is_safe_to_leave(station) and not is_safe_to_leave(move.made_on(station))
}

fn is_rash_to_set(station: Station) -> Bool {
  is_safe_to_leave(station) and not is_safe_to_leave(with_bale_set(station))
}

fn with_bale_set(take station: Station) -> Station {
  _ = station.place() catch _ {}
  station
}

fn best_idea(station: Station) -> Advice {
  claim if result == :set_bale { is_good_time_to_set(station) }

  match station.hands {
    :empty => with_empty_hands(station)
    :carrying(cargo) => with_a_bale(station, cargo.has_arrived())
    :released(_) => :admire
  }
}

fn with_a_bale(station: Station, has_arrived: Bool) -> Advice {
  // With no stack, there's nothing to sway.
  if station.stack.bales.is_empty() or is_steady_after(station, 0) {
    if not has_arrived { return :wait(none) }
    if not is_rash_to_set(station) { return :set_bale }
  }

  for wait in 1000..=longest_wait by 1000 {
    if is_steady_after(station, wait) { return :wait(counterweight(station)) }
  }

  if remedy(station) is some(move) { :rebalance(move) } else { :wait(none) }
}

fn is_steady_after(station: Station, wait: Int) -> Bool {
  forecast(station, station.fields, wait: wait).is_within(steady_limit)
}

fn with_empty_hands(station: Station) -> Advice {
  if not is_steady_after(station, longest_wait) and remedy(station) is some(move) {
    // A crop that's in the way is better cut than plowed under.
    if move is :sow(_, _) { return :rebalance(move) }
  }

  growing = counterweight(station)
  if best_cut(station, ripe_fields(station)) is some(field) {
    is_safe = after_cutting(station, field).is_within(station.stack.limit())
    if is_safe or growing is none { return :supply(:cut(field)) }
  }

  if growing is none { :supply(:sow(overhead, :barley)) } else { :wait(growing) }
}

fn ripe_fields(station: Station) -> List<Field> {
  fields_where(station, plot => plot?.is_ripe() else false)
}

fn best_cut(station: Station, choices: [Field]) -> Field? {
  choices.min_by(field => moment(after_cutting(station, field)).length())
}

fn after_cutting(station: Station, field: Field) -> Load {
  planting = station.fields.plots[field] else return station.load()
  bale = held_weight(planting.crop, station.stack)
  station.load().minus(station.fields.weight(field).load()).plus(bale.load())
}

// Of the crops that are still growing, the one that's best placed to pull against the load.
fn counterweight(station: Station) -> Crop? {
  load = station.load()
  growing = fields_where(station, plot => plot is some(planting) and not planting.is_ripe())
  field = try growing.min_by(
    field => field_center(field).x * load.moment_x + field_center(field).y * load.moment_y
  )
  station.fields.plots[field]?.crop
}

fn fields_where(station: Station, is_wanted: fn(Planting?) -> Bool) -> List<Field> {
  var found = List<Field>()
  for field in 0..field_count {
    if is_wanted(station.fields.plots[field]) { found.push(field) }
  }

  found
}
