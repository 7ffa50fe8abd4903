// The hub, enlarged, with the figures that go with it.
import vectors { Vec2, vec2 }
import ./game
import ./rules/balance { Load, gram_meter }
import ./rules/stack { steady_limit }
import ./rules/station { endurance }
import ./rules/wobble { moment }
import ./words

// The dial is ruled in gram-meters. A pin that would be off it stays at this edge.
const edge = 182.0

fn on_dial(load: Load) -> Vec2<F64> {
  at = moment(load) * vec2(1.0, -1.0)
  (at * edge / max(at.length(), edge)).map(part => part.round_to(1))
}

pub view Gauge() {
  live pin = on_dial(game.station.load())
  live later = on_dial(game.outlook)
  live limit = F64(game.station.stack.limit()) / F64(gram_meter)

  <figure>
    <svg
      viewBox="-200 -200 400 400"
      role="img"
      aria-label="The hub, enlarged. {words.verdict(game.station)}"
    >
      <circle class="dial" r="198"/>
      <circle class="marks" r="193" pathLength="720"/>
      <circle
        class="steady"
        class.holds-pin={game.station.is_steady()}
        r={steady_limit / gram_meter}
      />
      <path class="axes" d="M-198 0H198M0 -198V198"/>
      if not game.station.stack.bales.is_empty() {
        <circle class="limit" class.crossed={game.station.is_overstrained()} r={@limit}/>
        <circle
          class="strain"
          r={@limit}
          transform="rotate(-90)"
          pathLength={endurance}
          stroke-dasharray="{game.station.strain} {endurance}"
        />
      }
      <line class="drift" x1={@pin.x} y1={@pin.y} x2={@later.x} y2={@later.y}/>
      <path class="later" d="M-9 -9L9 9M9 -9L-9 9" transform="translate({@later.x} {@later.y})"/>
      <g class="pin" transform="translate({@pin.x} {@pin.y})">
        <circle class="pin-shadow" cx="6" cy="6" r="12"/>
        <circle class="pin-head" r="12"/>
        <circle class="pin-shine" cx="-4" cy="-4" r="3.5"/>
      </g>
    </svg>
    <figcaption>
      <span><i class="dot"></i>"center of mass"</span>
      <span>"× once all is ripe"</span>
    </figcaption>
  </figure>
}

pub view Figures() {
  live pin = game.station.pin()

  <div class="figures">
    <p class="verdict" class.alarm={game.station.is_overstrained()}>
      {words.verdict(game.station)}
    </p>
    <dl class="ledger">
      <div>
        <dt>"Pin to hub"</dt><dd>"{(F64(@pin.x).hypot(F64(@pin.y)) / 1000.0).to_fixed(0)} mm"</dd>
      </div>
      <div><dt>"Grain"</dt><dd>{words.grams(game.station.fields.load().mass)}</dd></div>
      <div><dt>"Tower"</dt><dd>{words.grams(game.station.stack.load().mass)}</dd></div>
    </dl>
  </div>
}
