// What a careful farmer would do next, from any position.
import ./crops { Crop, Planting, longest_frame }
import ./fields { Field, field_center, field_count, left_level_field, right_level_field }
import ./forecast {
  bears_shift, forecast, forecast_harvest, rehearse_waiting, longest_wait, stands_in_rehearsal,
}
import ./moves { Move }
import ./order { Order }
import ./remedy {
  wheat_sky_could_bear, helpful_sowings, is_outweighed, remedy, remedy_before_cutting,
  remedy_by_sowing, remedy_in_safe_stages,
}
import ./safety { is_safe_to_leave }
import ./stack { steady_limit }
import ./station { Station }
import ./wobble { moment }

const overhead = 4

pub type Step =
  | set_bale
  | put_down
  | pick_up
  // Pick up a spare of the wrong crop, which weighs less in hand, until the sky can bear it.
  | lift_spare
  // Set the bale on a loping ring, since the spare's weight leaves no way to steady it.
  | time_bale
  // Sow or plow, since the ring won't come right by itself.
  | rebalance(Move)
  // Sow or plow, since it won't be right once the next bale is cut.
  | prepare(Move)
  // Sow or cut for the next bale, or plow to make room for it.
  | supply(Move)
  | wait(Crop?)
  | admire

// A step is a gamble if the stack might fall after it, or a bale has to be timed.
pub data Advice { step: Step, is_gamble: Bool }

pub fn advise(station: Station, order: Order) -> Advice {
  spec is_safe = is_safe_to_leave(result.step.taken_on(station))
  claim result.is_gamble == (result.step == :time_bale or not is_safe)
  claim if result.step == :time_bale { station.spare is not none and station.hands.is_holding() }
  claim if result.step == :set_bale { would_land_square(station) }

  // Only a wrong bale is put down, and a spare of the next crop is picked up whenever that's safe.
  claim if result.step == :put_down {
    station.hands.is_holding()
      and station.spare is none
      and order.next_crop(station.stack) is some(wanted)
      and station.hands.cargo()?.crop != wanted
  }

  claim if station.hands == :empty and station.spare is some(crop) {
    is_wanted = order.next_crop(station.stack) == crop
    if is_wanted and not is_rash(station, :pick_up) { result.step == :pick_up }
  }

  // With no crooked bale, the order is never given up: no wrong crop is cut, and no wrong bale is
  // set while there's room to put it down.
  claim if station.stack.crookedness() == 0 and order.next_crop(station.stack) is some(wanted) {
    not result.step.abandons(order, station)
      and (if result.step.move() is some(:cut(field)) {
        station.fields.plots[field]?.crop == wanted
      })
      and (if result.step == :set_bale and station.spare is none {
        station.hands.cargo()?.crop == wanted
      })
  }

  var step = setting_aside(station, order) else next_step(station, order)

  // Once the ring is steady, holding a wrong bale any longer brings no more replanting.
  if step == :set_bale and station.stack.crookedness() == 0 and can_set_aside(station, order) {
    step = :put_down
  }

  if step.move() is some(:plow(_)) and is_rash(station, step) {
    step = steadying(station) else step
  }

  Advice { step, is_gamble: step == :time_bale or is_rash(station, step) }
}

fn next_step(station: Station, order: Order) -> Step {
  claim result.suits(station)
  claim if station.stack.crookedness() == 0 and order.next_crop(station.stack) is some(wanted) {
    result.fetches_only(wanted, station)
  }

  claim if station.hands == :empty and station.spare is some(crop) {
    if order.next_crop(station.stack) == crop and not is_rash(station, :pick_up) {
      result == :pick_up
    }
  }

  if (picking_up(station, order) else toward_order(station, order)) is some(step) { return step }
  if pressing_on(station, order) is some(step) { return step }

  // A spare of the wrong crop is the safest way to give up on the order.
  step = toward_hub(station)
  is_poor = step.abandons(order, station) or is_rash(station, step)
  can_pick_up = station.hands == :empty and station.spare is not none
  if not is_poor or not can_pick_up or is_rash(station, :pick_up) { return step }
  if is_worth_lifting(station, order) { :lift_spare } else { :pick_up }
}

fn Step.move(self) -> Move? {
  if self is :rebalance(move) | :prepare(move) | :supply(move) { move } else { none }
}

spec fn Step.is_fieldwork(self) -> Bool {
  self is :rebalance(_) | :prepare(_) | :supply(_) | :wait(_)
}

// Whether it only sows, plows or waits.
spec fn Step.is_tending(self) -> Bool { @is_fieldwork() and @move() is not some(:cut(_)) }

// Whether any bale that it fetches for the stack is of this crop.
spec fn Step.fetches_only(self, crop: Crop, station: Station) -> Bool {
  match self {
    :pick_up => station.spare == crop
    _ if @move() is some(:cut(field)) => station.fields.plots[field]?.crop == crop
    else => true
  }
}

// What has to hold of a step that's chosen for some other reason than to put a wrong bale down.
spec fn Step.suits(self, station: Station) -> Bool {
  match self {
    :set_bale => would_land_square(station)
    :time_bale => station.spare is not none and station.hands.is_holding()
    :put_down => false
    :pick_up | :lift_spare => station.hands == :empty
    else => station.hands == :empty or @move() is not some(:cut(_))
  }
}

spec fn would_land_square(station: Station) -> Bool {
  station.hands.is_holding() and (station.stack.bales.is_empty() or station.is_steady())
}

// The station as this step would leave it, before any time has passed.
pub fn Step.taken_on(self, take station: Station) -> Station {
  match self {
    :set_bale | :time_bale => _ = station.place() catch _ {}
    :put_down | :pick_up | :lift_spare => station.move_spare() catch _ {}
    :rebalance(move) | :prepare(move) | :supply(move) => move.make(edit station) catch _ {}
    :wait(_) | :admire => {}
  }

  station
}

fn is_rash(station: Station, step: Step) -> Bool { not is_safe_to_leave(step.taken_on(station)) }

// A wait or a sowing that leaves the stack standing, to try before a risk that may not. It can be a
// gamble too, since the check for those is a cautious one.
fn steadying(station: Station) -> Step? {
  claim if result is some(chosen) { chosen.is_tending() }

  if waiting(station) is some(step) and stands_in_rehearsal(station) { return step }
  sowings = helpful_sowings(station).map(move => Step.rebalance(move))
  sowings.first_where(step => not is_rash(station, step))
    else sowings.first_where(step => stands_in_rehearsal(step.taken_on(copy station)))
}

// A wait, if there's a crop or a bale to wait for.
fn waiting(station: Station) -> Step? {
  growing = counterweight(station)
  is_hauling = station.hands != :empty and not station.hands.is_holding()
  if growing is not none or is_hauling { Step.wait(growing) } else { none }
}

// Whether this step fetches another crop than the one that the order wants next, or stacks one that
// there's room to put down.
pub fn Step.abandons(self, order: Order, station: Station) -> Bool {
  wanted = order.next_crop(station.stack) else return false
  match self {
    :supply(:cut(field)) => station.fields.plots[field]?.crop != wanted
    :pick_up => station.spare != wanted
    :set_bale => can_set_aside(station, order)
    else => false
  }
}

// Whether the farmer's bale would spoil the order, and there's room for it on the ground.
pub fn can_set_aside(station: Station, order: Order) -> Bool {
  station.spare is none
    and station.hands is :carrying(cargo)
    and order.next_crop(station.stack) is some(wanted)
    and cargo.crop != wanted
}

// A step toward putting a wrong bale down, unless it would only have to be picked up again.
fn setting_aside(station: Station, order: Order) -> Step? {
  claim if result is some(chosen) {
    can_set_aside(station, order)
      and (chosen.is_tending() or (chosen == :put_down and station.hands.is_holding()))
  }

  if not can_set_aside(station, order) { return none }
  if not station.hands.is_holding() {
    return if is_safe_to_leave(station) { Step.wait(none) } else { none }
  }

  step = try once_safe(station, :put_down)
  if step != :put_down { return step }
  later = try rehearse_waiting(step.taken_on(station))
  if picking_up(later, order) is none and toward_order(later, order) is not none {
    step
  } else {
    none
  }
}

// A step toward picking up the spare, if it's of the next crop, any crop will do, or the stack
// wouldn't stand with both the spare and the next crop.
fn picking_up(station: Station, order: Order) -> Step? {
  if station.hands != :empty or station.spare is none { return none }
  if order.next_crop(station.stack) is some(wanted) and station.spare != wanted {
    if wheat_sky_could_bear(station, wanted) { return none }
  }

  // No other bale can be cut to float in its place.
  step = once_safe(station, :pick_up)
  if step is none and station.stack.reaches_hub() { Step.pick_up } else { step }
}

// This step if it's safe, or else one that may make it so.
fn once_safe(station: Station, step: Step) -> Step? {
  claim if not is_rash(station, step) { result == step }
  claim if result is some(chosen) { chosen == step or chosen.is_tending() }

  if not is_rash(station, step) { return step }
  if remedy(step.taken_on(station)) is some(move) {
    if not (is_rash(station, :prepare(move)) and is_safe_to_leave(station)) {
      return Step.prepare(move)
    }
  }

  Step.wait(try counterweight(station))
}

// A step toward a bale of the crop that's wanted next. Once it's cut, it's set like any other.
// No step here undoes another: one field is changed so that the bale is coming, and it stays so.
fn toward_order(station: Station, order: Order) -> Step? {
  claim if result is some(chosen) {
    chosen.is_fieldwork()
      and station.hands == :empty
      and order.next_crop(station.stack) is some(wanted)
      and chosen.fetches_only(wanted, station)
  }

  if station.hands != :empty { return none }
  crop = try order.next_crop(station.stack)
  ripe = fields_where(station, plot => plot == Planting.ripe(crop))
  if safest_cut(station, ripe) is some(field) { return Step.supply(:cut(field)) }

  sources = future_sources(station, crop)
  if best_cut(station, sources) is some(source) {
    // The counterweight can grow while the bale does.
    if remedy_before_cutting(station, source) is some(move) and move is :sow(_, _) {
      if is_coming(move.made_on(station), crop) { return Step.prepare(move) }
    }
  } else if replanting(station, crop) is some(step) {
    return step
  }

  // Only mistakes make it unsafe to wait, and a wrong bale would be no safer.
  if not is_safe_to_leave(station) and remedy(station) is some(move) { return Step.rebalance(move) }
  growing = try counterweight(station)
  Step.wait(if sources.all(field => ripe.has(field)) { growing } else { crop })
}

// What's left to try for a square stack's order, when all is ripe and no one change will do.
fn pressing_on(station: Station, order: Order) -> Step? {
  spec applies = station.hands == :empty and station.stack.crookedness() == 0
  claim if applies and order.next_crop(station.stack) is some(wanted) {
    result is some(chosen) and chosen.suits(station) and chosen.fetches_only(wanted, station)
  } else {
    result is none
  }

  if station.hands != :empty or station.stack.crookedness() > 0 { return none }
  crop = try order.next_crop(station.stack)
  if remedy_in_safe_stages(station) is some(move) { return Step.prepare(move) }
  if is_worth_lifting(station, order) { return Step.lift_spare }
  if steadying(station) is some(step) { return step }

  // Even a collapse leaves the stack on order, which a wrong bale wouldn't.
  for field in fields_where(station, plot => plot == Planting.ripe(crop)) {
    if stands_in_rehearsal(Move.cut(field).made_on(copy station)) {
      return Step.supply(:cut(field))
    }
  }

  if remedy(station) is some(move) { Step.rebalance(move) } else { Step.wait(none) }
}

// Whether holding the spare would leave room to replant. On a steady ring, nothing would be
// replanted.
fn is_worth_lifting(station: Station, order: Order) -> Bool {
  wanted = order.next_crop(station.stack) else return false
  station.spare is not none
    and wheat_sky_could_bear(station, wanted)
    and not is_rash(station, :lift_spare)
    and not is_steady_after(Step.lift_spare.taken_on(station), 0)
}

// Whether waiting is all that it takes to have a bale of this crop safely.
fn is_coming(station: Station, crop: Crop) -> Bool { not future_sources(station, crop).is_empty() }

// The fields of this crop that it's safe to wait for, and will be safe to cut once all is ripe.
fn future_sources(station: Station, crop: Crop) -> List<Field> {
  if not is_safe_to_leave(station) { return [] }
  before = forecast(station, station.fields)
  fields_where(station, plot => plot?.crop == crop).filter(field => {
    station.stack.bales.is_empty()
      or bears_shift(station.stack, before, forecast_harvest(station, field))
  })
}

// The first move of a change to one field, after which a bale of this crop is coming. Bare fields
// are tried first, and of those the level ones, which are of the least use as counterweights.
fn replanting(station: Station, crop: Crop) -> Step? {
  claim if result is some(chosen) { chosen.is_tending() }

  lean = forecast(station, station.fields).moment_x
  choices = fields_where(station, _ => true).sorted_by(
    field => (
      station.fields.plots[field] is not none,
      field_center(field).y,
      field_center(field).x * lean,
    )
  )
  for field in choices {
    cleared = Move.plow(field).made_on(copy station)
    if is_coming(cleared, crop) { return Step.prepare(:plow(field)) }
    for sown in [crop, :wheat, :barley, :oats] {
      if is_coming(Move.sow(field, sown).made_on(copy cleared), crop) {
        move = Move.to_replant(field, sown, station.fields)
        return if sown == crop { Step.supply(move) } else { Step.prepare(move) }
      }
    }
  }

  none
}

// A step toward finishing the tower, with whatever crop comes to hand.
fn toward_hub(station: Station) -> Step {
  claim result.suits(station)

  // An idea only looks to where the weight ends up, but the stack has to stand until it gets there.
  idea = best_idea(station)
  if is_rash(station, idea) { safer_idea(station) else idea } else { idea }
}

// What's left to do with a bale in hand, if no remedy makes up for the stack and the spare.
fn outweighed(station: Station) -> Step {
  // The heavier the sky, the easier the stack is to catch, and the more it will stand.
  for field in left_level_field + 1..right_level_field {
    if station.fields.plots[field]?.crop == Crop.wheat { continue }
    replanted = Move.sow(field, :wheat).made_on(Move.plow(field).made_on(copy station))
    if is_safe_to_leave(replanted) {
      return :rebalance(Move.to_replant(field, Crop.wheat, station.fields))
    }
  }

  if remedy_by_sowing(station) is some(move) { return :rebalance(move) }
  if counterweight(station) is some(growing) { :wait(growing) } else { :time_bale }
}

fn safer_idea(station: Station) -> Step? {
  claim if result is some(chosen) { chosen.is_fieldwork() and chosen.suits(station) }

  // If it's unsafe to wait, it's no safer to sow or to cut.
  if not is_safe_to_leave(station) { return none }
  if waiting(station) is some(step) { return step }
  if station.hands == :empty { return safe_supply(station) }

  // Another counterweight may make it safe to plow.
  step = Step.rebalance(try remedy_by_sowing(station))
  if is_rash(station, step) { none } else { step }
}

// Another field to cut, a better balance to cut from, or the lightest bale that there is.
fn safe_supply(station: Station) -> Step? {
  claim if result is some(chosen) { chosen.is_fieldwork() }

  if safest_cut(station, ripe_fields(station)) is some(field) { return Step.supply(:cut(field)) }
  if remedy(station) is some(move) and not is_rash(station, :rebalance(move)) {
    return Step.rebalance(move)
  }

  for field in fields_where(station, plot => plot is none) {
    if can_spare_oats(station, field) { return Step.supply(:sow(field, :oats)) }
  }

  none
}

// Whether it's safe both to sow oats in this bare field, and to cut them once they're ripe.
fn can_spare_oats(station: Station, field: Field) -> Bool {
  var sown = Move.sow(field, :oats).made_on(station)
  if not is_safe_to_leave(sown) { return false }
  for _ in 0..Crop.oats.ripens_in by longest_frame { _ = sown.advance(longest_frame) }
  not is_rash(sown, :supply(:cut(field)))
}

fn best_idea(station: Station) -> Step {
  claim result.suits(station)

  match station.hands {
    :empty => with_empty_hands(station)
    :carrying(cargo) => with_a_bale(station, cargo.has_arrived())
    :released(_) => :admire
  }
}

fn with_a_bale(station: Station, has_arrived: Bool) -> Step {
  // With no stack, there's nothing to sway.
  if station.stack.bales.is_empty() or is_steady_after(station, 0) {
    if not has_arrived { return :wait(none) }

    // A taller stack stands less, so it may be safer to hold on to the bale.
    if not (is_rash(station, :set_bale) and is_safe_to_leave(station)) { return :set_bale }
  }

  for wait in 1000..=longest_wait by 1000 {
    if is_steady_after(station, wait) { return :wait(counterweight(station)) }
  }

  if not is_outweighed(station) and remedy(station) is some(move) { return :rebalance(move) }
  if has_arrived and station.spare is not none { outweighed(station) } else { :wait(none) }
}

fn is_steady_after(station: Station, wait: Int) -> Bool {
  forecast(station, station.fields, wait: wait).is_within(steady_limit)
}

fn with_empty_hands(station: Station) -> Step {
  if not is_steady_after(station, longest_wait) and remedy(station) is some(move) {
    // A crop that's in the way is better cut than plowed under.
    if move is :sow(_, _) { return :rebalance(move) }
  }

  growing = counterweight(station)
  if best_cut(station, ripe_fields(station)) is some(field) {
    is_safe = forecast_harvest(station, field, wait: 0).is_within(station.stack.limit())
    if is_safe or growing is none { return :supply(:cut(field)) }
  }

  if growing is none { :supply(:sow(overhead, :barley)) } else { :wait(growing) }
}

fn ripe_fields(station: Station) -> List<Field> {
  fields_where(station, plot => plot?.is_ripe() else false)
}

fn best_cut(station: Station, choices: [Field]) -> Field? {
  choices.min_by(field => moment(forecast_harvest(station, field, wait: 0)).length())
}

fn safest_cut(station: Station, choices: [Field]) -> Field? {
  best_cut(station, choices.filter(field => not is_rash(station, :supply(:cut(field)))))
}

// Of the crops that are still growing, the one that's best placed to pull against the load.
fn counterweight(station: Station) -> Crop? {
  load = station.load()
  growing = fields_where(station, plot => plot is some(planting) and not planting.is_ripe())
  field = try growing.min_by(
    field => field_center(field).x * load.moment_x + field_center(field).y * load.moment_y
  )
  station.fields.plots[field]?.crop
}

fn fields_where(station: Station, is_wanted: fn(Planting?) -> Bool) -> List<Field> {
  var found = List<Field>()
  for field in 0..field_count {
    if is_wanted(station.fields.plots[field]) { found.push(field) }
  }

  found
}
