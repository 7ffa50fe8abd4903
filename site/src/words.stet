// What the page says about the game.
import ./rules/advice { Advice, advise }
import ./rules/balance { Side, gram }
import ./rules/fields { Field }
import ./rules/forecast { stands_in_rehearsal }
import ./rules/logbook { BadNumber, last_ring }
import ./rules/moves { Move }
import ./rules/order { Mismatch, Order, Progress }
import ./rules/safety { is_safe_to_leave }
import ./rules/spare { can_set_aside }
import ./rules/stack { Stack }
import ./rules/station { Landing, Refusal, Station }

pub fn grams(mass: Int) -> Text { "{mass / gram} g" }

pub fn time(milliseconds: Int) -> Text {
  seconds = milliseconds / 1000
  "{seconds / 60}:{(seconds % 60).zero_pad(2)}"
}

pub fn verdict(station: Station) -> Text {
  if station.is_steady() { return "Steady" }
  if station.is_overstrained() { return "Giving way!" }
  heavy(station.load().heavy_side())
}

table heavy(side: Side) -> Str {
  :near  => "Your side is heavy"
  :far   => "The sky is heavy"
  :left  => "The left is heavy"
  :right => "The right is heavy"
}

pub fn warning(station: Station) -> Text {
  "The stack is giving way! {heavy(station.load().heavy_side())}."
}

pub fn progress(order: Order, stack: Stack) -> Text {
  count = "{stack.bales.size} of {order.stack.bales.size} stacked"
  match order.progress(stack) {
    :wants(:oats) => "On order: {count}. Oats are next."
    :wants(crop) => "On order: {count}. {crop.title} is next."
    :complete => "On order: {count}. Any crop can float."
    :off_order(wrong) => "Off order: {mismatch(wrong)}."
  }
}

fn mismatch(wrong: Mismatch) -> Text {
  "bale {wrong.beneath + 1} is {wrong.found.name}, and should be {wrong.wanted.name}"
}

pub fn seals(count: Int) -> Text { count.with_noun("seal", "seals") }

// What kept a finished game from its next seal.
pub fn shortfall(outcome: Progress, bales_lost: Int, was_hinted: Bool) -> Text {
  if outcome is :off_order(wrong) { return "The order isn’t filled: {mismatch(wrong)}." }
  lost = "{bales_lost.with_noun("bale was", "bales were")} lost"
  match (bales_lost > 0, was_hinted) {
    (true, true) => "The order is filled, but {lost} and you asked for a hint."
    (true, false) => "The order is filled, but {lost}."
    (false, true) => "The order is filled, but you asked for a hint."
    (false, false) => "The order is filled, with no bale lost and no hint."
  }
}

// The running note says what's needed, and leaves the choice of field to the player.
pub fn guidance(station: Station, order: Order) -> Text {
  advice = advise(station, order)
  wanted = order.next_crop(station.stack)
  match advice.step {
    :time_bale => "The spare keeps the ring loping. Set the bale as the stack swings upright."
    :wait(some(crop)) if advice.is_gamble and stands_in_rehearsal(station) =>
      "It may be close, but wait for the {crop.name} to catch up."
    :rebalance(:sow(field, _)) | :prepare(:sow(field, _))
      if advice.is_gamble and stands_in_rehearsal(advice.step.taken_on(station)) =>
        "It may be close, but sow a field {whereabouts(field)}."
    _ if advice.is_gamble and is_safe_to_leave(station) =>
      "Waiting won’t help. You may have to risk some bales."
    _ if advice.is_gamble => "The pin may cross the dashed circle, even if you only wait."
    :put_down => "That isn’t the next crop. Put the bale down."
    :pick_up if advice.step.abandons(order, station) =>
      "The order looks out of reach. Pick up the spare."
    :pick_up => "Pick up the spare for your next bale."
    :lift_spare => "Pick up the spare, and hold it while you replant."
    :set_bale if advice.step.abandons(order, station) =>
      "The order looks out of reach. Set the bale."
    :set_bale if station.stack.reaches_hub() => "It weighs next to nothing. Let it go."
    :set_bale if station.stack.bales.is_empty() => "Set the first bale on the ground."
    :set_bale => "The ring is steady. Set the bale."
    :rebalance(:sow(field, _)) =>
      "Sow a field {whereabouts(field)}, to draw the pin toward the hub."
    :prepare(:sow(field, _)) => "Sow a field {whereabouts(field)}, to balance your next bale."
    :rebalance(_) | :prepare(_) => "The grain is in the wrong place. Plow a field under."
    _ if advice.step.abandons(order, station) => "The order looks out of reach. Cut any ripe field."
    :supply(:cut(_)) if wanted is some(crop) => "Cut a ripe field of {crop.name} for a bale."
    :supply(:cut(_)) => "Cut a ripe field for a bale."
    :supply(:plow(_)) => "Plow a field under, to make room for your next bale."
    :supply(:sow(_, crop)) if wanted == crop => "Sow {crop.name} for your next bale."
    :supply(_) => "Sow a field for your next bale."
    :wait(some(crop)) if station.hands == :empty => {
      can_sow = station.fields.plots.any(plot => plot is none)
      "Wait for the {crop.name} to ripen{if can_sow { ", or sow more" } else { "" }}."
    }
    :wait(some(crop)) if station.is_steady() =>
      "Hold on to the bale, and wait for the {crop.name} to catch up."
    :wait(some(crop)) => "The ring is loping. Wait for the {crop.name} to catch up."
    :wait(none) => "Here comes the bale."
    :admire => "It floats."
  }
}

table whereabouts(field: Field) -> Str {
  0..=2 => "on the left"
  3..=5 => "overhead"
  else  => "on the right"
}

// A hint names the very move.
pub fn hint(station: Station, order: Order, is_plowing: Bool = false) -> Text {
  advice = advise(station, order)
  var step: Text = match advice.step {
    :rebalance(chosen) | :prepare(chosen) | :supply(chosen)
      if is_plowing and chosen is not :plow(_) => "Put the plow away. {move(chosen)}"
    :rebalance(chosen) | :prepare(chosen) | :supply(chosen) => move(chosen)
    :set_bale => "Let go of the bale now"
    :put_down => "Put the bale down"
    :pick_up | :lift_spare => "Pick up the spare"
    :time_bale => "Set the bale as the stack swings upright"
    :wait(_) if advice.is_gamble => "Wait"
    :wait(_) | :admire => "There’s nothing to do but wait"
  }

  if advice.step.abandons(order, station) { step.add(" and give up on the order") }
  if advice.is_gamble { "{step}, though it may cost you some bales." } else { "{step}." }
}

fn move(chosen: Move) -> Text {
  match chosen {
    :sow(field, crop) => "Sow {crop.name} in field {field + 1}"
    :cut(field) => "Cut field {field + 1}"
    :plow(field) => "Plow field {field + 1} under"
  }
}

pub fn refusal(reason: Refusal, station: Station, order: Order) -> Text {
  match reason {
    :field_in_use => "Something is growing there already."
    :field_bare => "That field is bare."
    :not_ripe => "That field isn’t ripe yet."
    :hands_full if not can_set_aside(station, order) => "Your hands are full. Set this bale first."
    :hands_full if advise(station, order) == Advice { step: :put_down, is_gamble: false } =>
      "Your hands are full. Put this bale down first."
    :hands_full => "Your hands are full, with a bale that isn’t the next crop."
    :spare_is_last => "You need no more bales. Pick up the spare, and float it."
    :no_bale => "You have no bale in your hands yet."
    :nothing_to_move => "There’s no bale in your hands or on the ground."
    :on_its_way => "Your bale is still on its way."
    :spare_in_place => "There’s already a spare on the ground."
    :not_steady => "The last bale would drift off. Wait until the pin is in the small circle."
    :finished => "The tower is finished."
  }
}

pub table bad_number(reason: BadNumber) -> Text {
  :blank        => "Type a ring’s number, from 1 to {last_ring}."
  :not_whole    => "That isn’t a whole number from 1 to {last_ring}."
  :out_of_range => "There’s no such ring. They go from 1 to {last_ring}."
}

// A bale that lands well needs no remark.
pub fn landing(outcome: Landing) -> Text? {
  match outcome {
    :stacked(0) | :floating => none
    :stacked(slip) => "That bale landed {slip.abs()} mm crooked, which weakens the stack."
    :missed(_) => "The stack swung away, and the bale missed it."
  }
}

pub fn collapse(bales: Int) -> Text {
  "The stack gave way, and you lost {bales.with_noun("bale", "bales")}."
}
