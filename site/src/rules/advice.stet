// What a careful farmer would do next, from any position.
import ./balance { Load }
import ./crops { Crop, Planting }
import ./fields { Field, field_center, field_count }
import ./forecast { forecast, longest_wait }
import ./moves { Move }
import ./remedy { remedy }
import ./stack { steady_limit }
import ./station { Station, held_weight }
import ./wobble { moment }

const overhead = 4

pub type Advice =
  | set_bale
  // Sow or plow, since the ring won't come right by itself.
  | rebalance(Move)
  // Sow or cut, for the next bale.
  | supply(Move)
  | wait(Crop?)
  | admire

pub fn advise(station: Station) -> Advice {
  match station.hands {
    :empty => with_empty_hands(station)
    :carrying(cargo) => with_a_bale(station, cargo.has_arrived())
    :released(_) => :admire
  }
}

fn with_a_bale(station: Station, has_arrived: Bool) -> Advice {
  // With no stack, there's nothing to sway.
  if station.stack.bales.is_empty() or is_steady_after(station, 0) {
    return if has_arrived { :set_bale } else { :wait(none) }
  }

  for wait in 1000..=longest_wait by 1000 {
    if is_steady_after(station, wait) { return :wait(counterweight(station)) }
  }

  if remedy(station) is some(move) { :rebalance(move) } else { :wait(none) }
}

fn is_steady_after(station: Station, wait: Int) -> Bool {
  forecast(station, station.fields, wait: wait).is_within(steady_limit)
}

fn with_empty_hands(station: Station) -> Advice {
  if not is_steady_after(station, longest_wait) and remedy(station) is some(move) {
    // A crop that's in the way is better cut than plowed under.
    if move is :sow(_, _) { return :rebalance(move) }
  }

  growing = counterweight(station)
  ripe = fields_where(station, plot => plot?.is_ripe() else false)
  if ripe.min_by(field => moment(after_cutting(station, field)).length()) is some(field) {
    is_safe = after_cutting(station, field).is_within(station.stack.limit())
    if is_safe or growing is none { return :supply(:cut(field)) }
  }

  if growing is none { :supply(:sow(overhead, :barley)) } else { :wait(growing) }
}

fn after_cutting(station: Station, field: Field) -> Load {
  planting = station.fields.plots[field] else return station.load()
  bale = held_weight(planting.crop, station.stack)
  station.load().minus(station.fields.weight(field).load()).plus(bale.load())
}

// Of the crops that are still growing, the one that's best placed to pull against the load.
fn counterweight(station: Station) -> Crop? {
  load = station.load()
  growing = fields_where(station, plot => plot is some(planting) and not planting.is_ripe())
  field = try growing.min_by(
    field => field_center(field).x * load.moment_x + field_center(field).y * load.moment_y
  )
  station.fields.plots[field]?.crop
}

fn fields_where(station: Station, is_wanted: fn(Planting?) -> Bool) -> List<Field> {
  var found = List<Field>()
  for field in 0..field_count {
    if is_wanted(station.fields.plots[field]) { found.push(field) }
  }

  found
}
