// What the page says about the game.
import ./rules/balance { Side, gram }
import ./rules/fields { Field }
import ./rules/moves { Move }
import ./rules/station { Landing, Refusal, Station }

pub fn grams(mass: Int) -> Text { "{mass / gram} g" }

pub fn verdict(station: Station) -> Text {
  if station.is_steady() { return "Steady" }
  if station.is_overstrained() { return "Giving way!" }
  heavy(station.load().heavy_side())
}

table heavy(side: Side) -> Str {
  :near  => "Your side is heavy"
  :far   => "The sky is heavy"
  :left  => "The left is heavy"
  :right => "The right is heavy"
}

pub fn move(chosen: Move) -> Text {
  match chosen {
    :sow(field, crop) => "Sow {crop.name} in field {field + 1}"
    :cut(field) => "Cut field {field + 1}"
    :plow(field) => "Plow field {field + 1} under"
  }
}

pub table refusal(reason: Refusal) -> Str {
  :field_in_use => "Something is growing there already."
  :field_bare   => "That field is bare."
  :not_ripe     => "That field isn’t ripe yet."
  :hands_full   => "Your hands are full. Set this bale first."
  :no_bale      => "You have no bale in your hands yet."
  :not_steady   => "The last bale would drift off. Wait until the pin is in the small circle."
  :finished     => "The tower is finished."
}

// A bale that lands well needs no remark.
pub fn landing(outcome: Landing) -> Text? {
  match outcome {
    :stacked(0) | :floating => none
    :stacked(slip) => "That bale landed {slip.abs()} mm crooked, which weakens the stack."
    :missed(_) => "The stack swung away, and the bale missed it."
  }
}
