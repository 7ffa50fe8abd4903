// How the hints fill the order: steps, with empty hands, toward a bale of the crop that it wants
// next. Once that's cut, it's set like any other.
import ./choices {
  best_cut, counterweight, fields_where, gentler_than_a_risk, put_off_risky_plowing, safest_cut,
}
import ./crops { Crop, Planting }
import ./fields { Field, field_center }
import ./forecast { bears_shift, forecast, forecast_harvest, stands_in_rehearsal }
import ./moves { Move }
import ./remedy { remedy, remedy_before_cutting, remedy_in_safe_stages }
import ./safety { is_safe_to_leave }
import ./station { Station }
import ./steps { Step }

// It's none only when all is ripe, and no change to one field makes the crop safe to cut. No step
// here undoes another: one field is changed so that the bale is coming, and it stays so.
pub fn toward_crop(station: Station, crop: Crop) -> Step? {
  claim if result is some(chosen) { chosen.is_fieldwork() and chosen.fetches_only(crop, station) }

  ripe = fields_where(station, plot => plot == Planting.ripe(crop))
  if safest_cut(station, ripe) is some(field) { return Step.supply(:cut(field)) }

  sources = future_sources(station, crop)
  if best_cut(station, sources) is some(source) {
    // The counterweight can grow while the bale does.
    if remedy_before_cutting(station, source) is some(move) and move is :sow(_, _) {
      if is_coming(move.made_on(station), crop) { return Step.prepare(move) }
    }
  } else if replanting_one_field(station, crop) is some(step) {
    return step
  }

  // Only mistakes make it unsafe to wait, and a wrong bale would be no safer.
  if not is_safe_to_leave(station) and remedy(station) is some(move) {
    return put_off_risky_plowing(station, :rebalance(move))
  }

  growing = try counterweight(station)
  Step.wait(if sources.all(field => ripe.has(field)) { growing } else { crop })
}

// Whether waiting is all that it takes to have a bale of this crop safely.
fn is_coming(station: Station, crop: Crop) -> Bool { not future_sources(station, crop).is_empty() }

// The fields of this crop that it's safe to wait for, and will be safe to cut once all is ripe.
fn future_sources(station: Station, crop: Crop) -> List<Field> {
  if not is_safe_to_leave(station) { return [] }
  before = forecast(station, station.fields)
  fields_where(station, plot => plot?.crop == crop).filter(field => {
    station.stack.bales.is_empty()
      or bears_shift(station.stack, before, forecast_harvest(station, field))
  })
}

// The first move of a change to one field, after which a bale of this crop is coming. Bare fields
// are tried first, and of those the level ones, which are of the least use as counterweights.
fn replanting_one_field(station: Station, crop: Crop) -> Step? {
  claim if result is some(chosen) { chosen.is_tending() }

  lean = forecast(station, station.fields).moment_x
  choices = fields_where(station, _ => true).sorted_by(
    field => (
      station.fields.plots[field] is not none,
      field_center(field).y,
      field_center(field).x * lean,
    )
  )
  for field in choices {
    cleared = Move.plow(field).made_on(copy station)
    if is_coming(cleared, crop) { return Step.prepare(:plow(field)) }
    for sown in [crop, :wheat, :barley, :oats] {
      if is_coming(Move.sow(field, sown).made_on(copy cleared), crop) {
        move = Move.to_replant(field, sown, station.fields)
        return if sown == crop { Step.supply(move) } else { Step.prepare(move) }
      }
    }
  }

  none
}

// Once all is ripe, the first of one or two changes that the stack will bear, for a better balance.
pub fn replanting_in_stages(station: Station) -> Step? {
  claim if result is some(chosen) { chosen.is_tending() }

  put_off_risky_plowing(station, :prepare(try remedy_in_safe_stages(station)))
}

// The least risk that keeps to the order. Even a collapse leaves the stack on order, which a wrong
// bale wouldn't.
pub fn gamble_for_crop(station: Station, crop: Crop) -> Step {
  claim result.is_fieldwork() and result.fetches_only(crop, station)

  if gentler_than_a_risk(station) is some(step) { return step }
  for field in fields_where(station, plot => plot == Planting.ripe(crop)) {
    if stands_in_rehearsal(Move.cut(field).made_on(copy station)) { return :supply(:cut(field)) }
  }

  if remedy(station) is some(move) { :rebalance(move) } else { :wait(none) }
}
