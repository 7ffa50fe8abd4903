// The hub, enlarged, with the figures that go with it.
import vectors { Vec2, vec2 }
import ./game
import ./rules/balance { Load }
import ./rules/stack { steady_limit }
import ./rules/station { endurance }
import ./rules/wobble { moment }
import ./words

// The dial is a lens. It enlarges the middle, where the fine balancing is done, and squeezes any
// moment at all inside its edge. This is its units to a gram-meter, that far from the middle.
fn enlargement(gram_meters: F64) -> F64 { 190.0 / gram_meters.hypot(85.0) }

fn on_dial(load: Load) -> Vec2<F64> {
  at = moment(load) * enlargement(moment(load).length())
  vec2(at.x.round_to(1), -at.y.round_to(1))
}

fn circle_for(limit: Int) -> F64 { on_dial(Load { mass: 0, moment_x: limit, moment_y: 0 }).x }

pub view Gauge() {
  live pin = on_dial(game.station.load())
  live later = on_dial(game.outlook)
  live limit = circle_for(game.station.stack.limit())

  <figure>
    <svg
      viewBox="-200 -200 400 400"
      role="img"
      aria-label="The hub, enlarged. {words.verdict(game.station)}"
    >
      <circle class="dial" r="198"/>
      <circle class="marks" r="193" pathLength="720"/>
      <circle
        class="steady"
        class.holds-pin={game.station.is_steady()}
        r={circle_for(steady_limit)}
      />
      <path class="axes" d="M-198 0H198M0 -198V198"/>
      if not game.station.stack.bales.is_empty() {
        <circle class="limit" class.crossed={game.station.is_overstrained()} r={@limit}/>
        <circle
          class="strain"
          r={@limit}
          transform="rotate(-90)"
          pathLength={endurance}
          stroke-dasharray="{game.station.strain} {endurance}"
        />
      }
      <line class="drift" x1={@pin.x} y1={@pin.y} x2={@later.x} y2={@later.y}/>
      <path class="later" d="M-9 -9L9 9M9 -9L-9 9" transform="translate({@later.x} {@later.y})"/>
      <g class="pin" transform="translate({@pin.x} {@pin.y})">
        <circle class="pin-shadow" cx="6" cy="6" r="12"/>
        <circle class="pin-head" r="12"/>
        <circle class="pin-shine" cx="-4" cy="-4" r="3.5"/>
      </g>
    </svg>
    <figcaption>
      <span><i class="dot"></i>"center of mass"</span>
      <span>"× once all is ripe"</span>
    </figcaption>
  </figure>
}

pub view Figures() {
  live pin = game.station.pin()

  <div class="figures">
    <p class="verdict" class.alarm={game.station.is_overstrained()}>
      {words.verdict(game.station)}
    </p>
    <dl class="ledger">
      <div>
        <dt>"Pin to hub"</dt><dd>"{(F64(@pin.x).hypot(F64(@pin.y)) / 1000.0).to_fixed(0)} mm"</dd>
      </div>
      <div><dt>"Grain"</dt><dd>{words.grams(game.station.fields.load().mass)}</dd></div>
      <div><dt>"Tower"</dt><dd>{words.grams(game.station.stack.load().mass)}</dd></div>
    </dl>
  </div>
}
