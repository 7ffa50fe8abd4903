// Choices that every part of the hints has to make: which field to cut, which crop to wait for, and
// what to try before a risk.
import ./crops { Crop, Planting }
import ./fields { Field, field_center, field_count }
import ./forecast { forecast_harvest, stands_in_rehearsal }
import ./remedy { helpful_sowings }
import ./station { Station }
import ./steps { Step, is_rash }
import ./wobble { moment }

pub fn fields_where(station: Station, is_wanted: fn(Planting?) -> Bool) -> List<Field> {
  var found = List<Field>()
  for field in 0..field_count {
    if is_wanted(station.fields.plots[field]) { found.push(field) }
  }

  found
}

pub fn ripe_fields(station: Station) -> List<Field> {
  fields_where(station, plot => plot?.is_ripe() else false)
}

pub fn best_cut(station: Station, choices: [Field]) -> Field? {
  if choices.size < 2 { return choices.first() }
  choices.min_by(field => moment(forecast_harvest(station, field, wait: 0)).length())
}

pub fn safest_cut(station: Station, choices: [Field]) -> Field? {
  best_cut(station, choices.filter(field => not is_rash(station, :supply(:cut(field)))))
}

// Of the crops that are still growing, the one that's best placed to pull against the load.
pub fn counterweight(station: Station) -> Crop? {
  load = station.load()
  growing = fields_where(station, plot => plot is some(planting) and not planting.is_ripe())
  field = try growing.min_by(
    field => field_center(field).x * load.moment_x + field_center(field).y * load.moment_y
  )
  station.fields.plots[field]?.crop
}

// A wait, if there's a crop or a bale to wait for.
pub fn waiting(station: Station) -> Step? {
  growing = counterweight(station)
  is_hauling = station.hands != :empty and not station.hands.is_holding()
  if growing is not none or is_hauling { Step.wait(growing) } else { none }
}

// A wait or a sowing that leaves the stack standing, to try before a risk that may not. It can be a
// gamble too, since the check for those is a cautious one.
pub fn gentler_than_a_risk(station: Station) -> Step? {
  claim if result is some(chosen) { chosen.is_tending() }

  if waiting(station) is some(step) and stands_in_rehearsal(station) { return step }
  sowings = helpful_sowings(station).map(move => Step.rebalance(move))
  sowings.first_where(step => not is_rash(station, step))
    else sowings.first_where(step => stands_in_rehearsal(step.taken_on(copy station)))
}

// This step, unless it's to plow at a risk and there's a gentler one to take first.
pub fn put_off_risky_plowing(station: Station, step: Step) -> Step {
  claim result == step or result.is_tending()

  is_risky_plowing = step.move() is some(:plow(_)) and is_rash(station, step)
  if is_risky_plowing { gentler_than_a_risk(station) else step } else { step }
}
