// The hints' plain climb: steps toward the hub, with whatever crop comes to hand.
import ./choices {
  best_cut, counterweight, fields_where, put_off_risky_plowing, ripe_fields, safest_cut, waiting,
}
import ./crops { Crop, longest_frame }
import ./fields { Field }
import ./forecast { forecast_harvest, is_steady_after, longest_wait }
import ./moves { Move }
import ./remedy { remedy, remedy_by_sowing }
import ./safety { is_safe_to_leave }
import ./station { Station }
import ./steps { Step, is_rash, is_riskier_than_waiting, would_land_square }

const overhead = 4

// With empty hands, a step toward a bale of any crop.
pub fn toward_any_bale(station: Station) -> Step {
  claim result.is_fieldwork()

  step = supply_for_balance(station)
  if not is_riskier_than_waiting(station, step) { return step }
  waiting(station) else supply_for_safety(station) else step
}

// This looks only to where the weight ends up, and not to whether the stack stands until then.
fn supply_for_balance(station: Station) -> Step {
  claim result.is_fieldwork()

  if not is_steady_after(station, longest_wait) and remedy(station) is some(move) {
    // A crop that's in the way is better cut than plowed under.
    if move is :sow(_, _) { return :rebalance(move) }
  }

  growing = counterweight(station)
  if best_cut(station, ripe_fields(station)) is some(field) {
    ends_inside = forecast_harvest(station, field, wait: 0).is_within(station.stack.limit())
    if ends_inside or growing is none { return :supply(:cut(field)) }
  }

  if growing is none { :supply(:sow(overhead, :barley)) } else { :wait(growing) }
}

// Another field to cut, a better balance to cut from, or the lightest bale that there is.
fn supply_for_safety(station: Station) -> Step? {
  claim if result is some(chosen) { chosen.is_fieldwork() }

  if safest_cut(station, ripe_fields(station)) is some(field) { return Step.supply(:cut(field)) }
  if remedy(station) is some(move) and not is_rash(station, :rebalance(move)) {
    return Step.rebalance(move)
  }

  for field in fields_where(station, plot => plot is none) {
    if can_afford_oats(station, field) { return Step.supply(:sow(field, :oats)) }
  }

  none
}

// Whether it's safe both to sow oats in this bare field, and to cut them once they're ripe.
fn can_afford_oats(station: Station, field: Field) -> Bool {
  var sown = Move.sow(field, :oats).made_on(station)
  if not is_safe_to_leave(sown) { return false }
  for _ in 0..Crop.oats.ripens_in by longest_frame { _ = sown.advance(longest_frame) }
  not is_rash(sown, :supply(:cut(field)))
}

// A taller stack stands less, so it may be safer to hold on to a bale that would land square.
pub fn is_time_to_set(station: Station) -> Bool {
  claim if result { would_land_square(station) }

  station.hands.is_holding()
    and is_upright(station)
    and not is_riskier_than_waiting(station, :set_bale)
}

// With no stack, there's nothing to sway.
fn is_upright(station: Station) -> Bool {
  station.stack.bales.is_empty() or is_steady_after(station, 0)
}

// With a bale, a wait, if that alone will steady the ring.
pub fn waiting_to_set(station: Station) -> Step? {
  claim if result is some(chosen) { chosen is :wait(_) }

  if not station.hands.is_holding() and is_upright(station) { return Step.wait(none) }
  for wait in 1000..=longest_wait by 1000 {
    if is_steady_after(station, wait) { return Step.wait(counterweight(station)) }
  }

  none
}

// With a bale, a step toward fields that will steady the ring, if a remedy finds any.
pub fn replanting_to_set(station: Station) -> Step? {
  claim if result is some(chosen) { chosen.is_tending() }

  step = Step.rebalance(try remedy(station))
  if is_riskier_than_waiting(station, step) {
    if waiting(station) is some(wait) { return wait }

    // Another counterweight may make it safe to plow.
    if remedy_by_sowing(station) is some(sowing) and not is_rash(station, :rebalance(sowing)) {
      return Step.rebalance(sowing)
    }
  }

  put_off_risky_plowing(station, step)
}
