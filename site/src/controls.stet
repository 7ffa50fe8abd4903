// The seed packets, the plow, and the buttons that set a bale or put it down.
import ./game
import ./keys { key_for }
import ./rules/crops { Crop }
import ./words

pub view Seeds() {
  <div class="seeds" role="group" aria-label="Seed or plow">
    for crop in Crop.all {
      <button
        class="seed plain"
        id="seed-{crop.name}"
        aria-pressed={game.tool == :seed(crop)}
        on.click={game.choose_seed(crop)}
      >
        <span class="swatch {crop.name}"></span>
        <b>{crop.title}</b>
        <small>"{words.grams(crop.mass())} in {crop.ripens_in / 1000} s"</small>
        <Key label={key_for(crop).upper_ascii()}/>
      </button>
    }
    <button
      class="seed plain"
      id="plow"
      aria-pressed={game.tool == :plow}
      on.click={game.toggle_plow()}
    >
      <span class="swatch furrows"></span>
      <b>"Plow"</b>
      <small>"clears a field"</small>
      <Key label="P"/>
    </button>
  </div>
}

pub view SetBale() {
  <button
    class="set-bale plain"
    class.ready={game.station.is_steady()}
    disabled={not game.station.hands.is_holding()}
    on.click={game.set_bale()}
  >
    if game.station.stack.reaches_hub() { "Let it go" } else { "Set the bale" }
    <Key label="Space"/>
  </button>
}

// It's never disabled, so that a finger is told the reason for a refusal too.
pub view MoveSpare() {
  live to_pick_up = if game.station.hands == :empty { game.station.spare } else { none }
  live can_put_down = game.station.hands.is_holding() and game.station.spare is none

  <button
    class="move-spare plain"
    class.idle={@to_pick_up is none and not @can_put_down}
    on.click={game.move_spare()}
  >
    if @to_pick_up is some(crop) { "Pick up the {crop.name}" } else { "Put it down" }
    <Key label="D"/>
  </button>
}

// A penciled reminder of a button's key. The style sheet writes it, where there's room for it.
view Key(label: Str) {
  <span class="key" aria-hidden="true" data-key={label}></span>
}
