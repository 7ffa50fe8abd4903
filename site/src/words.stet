// What the page says about the game.
import ./rules/advice { Advice, FullHands, Risk, advise, advise_on_full_hands }
import ./rules/balance { Side, gram }
import ./rules/crops { Crop }
import ./rules/fields { Field }
import ./rules/logbook { BadNumber, last_ring }
import ./rules/moves { Move }
import ./rules/order { Mismatch, Order, Progress }
import ./rules/stack { Stack }
import ./rules/station { Landing, Refusal, Station }
import ./rules/steps { Step }

pub fn grams(mass: Int) -> Text { "{mass / gram} g" }

pub fn time(milliseconds: Int) -> Text {
  seconds = milliseconds / 1000
  "{seconds / 60}:{(seconds % 60).zero_pad(2)}"
}

pub fn verdict(station: Station) -> Text {
  if station.is_steady() { return "Steady" }
  if station.is_overstrained() { return "Giving way!" }
  heavy(station.load().heavy_side())
}

table heavy(side: Side) -> Str {
  :near  => "Your side is heavy"
  :far   => "The sky is heavy"
  :left  => "The left is heavy"
  :right => "The right is heavy"
}

pub fn warning(station: Station) -> Text {
  "The stack is giving way! {heavy(station.load().heavy_side())}."
}

pub fn progress(order: Order, stack: Stack) -> Text {
  count = "{stack.bales.size} of {order.stack.bales.size} stacked"
  match order.progress(stack) {
    :wants(:oats) => "On order: {count}. Oats are next."
    :wants(crop) => "On order: {count}. {crop.title} is next."
    :complete => "On order: {count}. Any crop can float."
    :off_order(wrong) => "Off order: {mismatch(wrong)}."
  }
}

fn mismatch(wrong: Mismatch) -> Text {
  "bale {wrong.beneath + 1} is {wrong.found.name}, and should be {wrong.wanted.name}"
}

pub fn seals(count: Int) -> Text { count.with_noun("seal", "seals") }

// What kept a finished game from its next seal.
pub fn shortfall(outcome: Progress, bales_lost: Int, was_hinted: Bool) -> Text {
  if outcome is :off_order(wrong) { return "The order isn’t filled: {mismatch(wrong)}." }
  lost = "{bales_lost.with_noun("bale was", "bales were")} lost"
  match (bales_lost > 0, was_hinted) {
    (true, true) => "The order is filled, but {lost} and you asked for a hint."
    (true, false) => "The order is filled, but {lost}."
    (false, true) => "The order is filled, but you asked for a hint."
    (false, false) => "The order is filled, with no bale lost and no hint."
  }
}

// The running note says what's needed, and leaves the choice of field to the player.
pub fn guidance(station: Station, order: Order) -> Text {
  advice = advise(station, order)
  if advice.risk(station) is some(risk) { return caution(risk) }
  if advice.gives_up {
    return "The order looks out of reach. {giving_up(advice.step)}"
  }

  match advice.step {
    :set_bale => setting(station.stack)
    :time_bale => "The spare keeps the ring loping. Set the bale as the stack swings upright."
    :put_down => "That isn’t the next crop. Put the bale down."
    :pick_up => "Pick up the spare for your next bale."
    :lift_spare => "Pick up the spare, and hold it while you replant."
    :rebalance(chosen) => tending(chosen, "to draw the pin toward the hub")
    :prepare(chosen) => tending(chosen, "to balance your next bale")
    :supply(chosen) => supplying(chosen, order.next_crop(station.stack))
    :wait(some(crop)) => waiting_for(crop, station)
    :wait(none) => "Here comes the bale."
    :admire => "It floats."
  }
}

fn caution(risk: Risk) -> Text {
  match risk {
    :close_wait(crop) => "It may be close, but wait for the {crop.name} to catch up."
    :close_sowing(field) => "It may be close, but sow a field {whereabouts(field)}."
    :needed_to_go_on => "Waiting won’t help. You may have to risk some bales."
    :even_by_waiting => "The pin may cross the dashed circle, even if you only wait."
  }
}

table giving_up(step: Step) -> Str {
  :pick_up  => "Pick up the spare."
  :set_bale => "Set the bale."
  else      => "Cut any ripe field."
}

fn setting(stack: Stack) -> Text {
  if stack.reaches_hub() { return "It weighs next to nothing. Let it go." }
  if stack.bales.is_empty() { return "Set the first bale on the ground." }
  "The ring is steady. Set the bale."
}

fn tending(chosen: Move, purpose: Str) -> Text {
  :sow(field, _) = chosen else return "The grain is in the wrong place. Plow a field under."
  "Sow a field {whereabouts(field)}, {purpose}."
}

fn supplying(chosen: Move, wanted: Crop?) -> Text {
  match chosen {
    :sow(_, crop) => "Sow {if wanted == crop { crop.name } else { "a field" }} for your next bale."
    :cut(_) =>
      "Cut a ripe field{if wanted is some(crop) { " of {crop.name}" } else { "" }} for a bale."
    :plow(_) => "Plow a field under, to make room for your next bale."
  }
}

fn waiting_for(crop: Crop, station: Station) -> Text {
  if station.hands == :empty {
    can_sow = station.fields.plots.any(plot => plot is none)
    "Wait for the {crop.name} to ripen{if can_sow { ", or sow more" } else { "" }}."
  } else if station.is_steady() {
    "Hold on to the bale, and wait for the {crop.name} to catch up."
  } else {
    "The ring is loping. Wait for the {crop.name} to catch up."
  }
}

table whereabouts(field: Field) -> Str {
  0..=2 => "on the left"
  3..=5 => "overhead"
  else  => "on the right"
}

// A hint names the very move.
pub fn hint(station: Station, order: Order, is_plowing: Bool = false) -> Text {
  advice = advise(station, order)
  var said = instruction(advice, is_plowing)
  if advice.gives_up { said.add(" and give up on the order") }
  if advice.is_gamble { "{said}, though it may cost you some bales." } else { "{said}." }
}

fn instruction(advice: Advice, is_plowing: Bool) -> Text {
  if advice.step.move() is some(chosen) {
    is_plow_in_the_way = is_plowing and chosen is not :plow(_)
    return if is_plow_in_the_way { "Put the plow away. {move(chosen)}" } else { move(chosen) }
  }

  match advice.step {
    :set_bale => "Let go of the bale now"
    :time_bale => "Set the bale as the stack swings upright"
    :put_down => "Put the bale down"
    :pick_up | :lift_spare => "Pick up the spare"
    else => if advice.is_gamble { "Wait" } else { "There’s nothing to do but wait" }
  }
}

fn move(chosen: Move) -> Text {
  match chosen {
    :sow(field, crop) => "Sow {crop.name} in field {field + 1}"
    :cut(field) => "Cut field {field + 1}"
    :plow(field) => "Plow field {field + 1} under"
  }
}

pub fn refusal(reason: Refusal, station: Station, order: Order) -> Text {
  match reason {
    :field_in_use => "Something is growing there already."
    :field_bare => "That field is bare."
    :not_ripe => "That field isn’t ripe yet."
    :hands_full => full_hands(advise_on_full_hands(station, order))
    :spare_is_last => "You need no more bales. Pick up the spare, and float it."
    :no_bale => "You have no bale in your hands yet."
    :nothing_to_move => "There’s no bale in your hands or on the ground."
    :on_its_way => "Your bale is still on its way."
    :spare_in_place => "There’s already a spare on the ground."
    :not_steady => "The last bale would drift off. Wait until the pin is in the small circle."
    :finished => "The tower is finished."
  }
}

table full_hands(advised: FullHands) -> Str {
  :set_it      => "Your hands are full. Set this bale first."
  :put_it_down => "Your hands are full. Put this bale down first."
  :hold_it     => "Your hands are full, with a bale that isn’t the next crop."
}

pub table bad_number(reason: BadNumber) -> Text {
  :blank        => "Type a ring’s number, from 1 to {last_ring}."
  :not_whole    => "That isn’t a whole number from 1 to {last_ring}."
  :out_of_range => "There’s no such ring. They go from 1 to {last_ring}."
}

// A bale that lands well needs no remark.
pub fn landing(outcome: Landing) -> Text? {
  match outcome {
    :stacked(0) | :floating => none
    :stacked(slip) => "That bale landed {slip.abs()} mm crooked, which weakens the stack."
    :missed(_) => "The stack swung away, and the bale missed it."
  }
}

pub fn collapse(bales: Int) -> Text {
  "The stack gave way, and you lost {bales.with_noun("bale", "bales")}."
}
