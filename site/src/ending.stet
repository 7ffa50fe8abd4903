// The card that's laid beside the finished wheel.
import ./game { Finish }
import ./rules/logbook { ring_after }
import ./stamps { Stamps }
import ./words

pub view Ending(finish: Finish) {
  <section class="ending slip" role="status">
    <h2>"Harvest home"</h2>
    <p class="afloat">"The last bale floats at the axis, and presses on nothing at all."</p>
    <div class="award">
      <b>{words.seals(finish.seals)}</b>
      <span aria-hidden="true"><Stamps seals={finish.seals}/></span>
    </div>
    <p class="shortfall">{words.shortfall(game.progress, finish.bales_lost, finish.was_hinted)}</p>
    <dl class="ledger">
      <div><dt>"Time"</dt><dd>{words.time(finish.time)}</dd></div>
      <div><dt>"Bales raised"</dt><dd>{game.station.stack.bales.size + 1}</dd></div>
      <div><dt>"Bales lost"</dt><dd>{finish.bales_lost}</dd></div>
    </dl>
    <button class="primary" on.click={game.start(ring_after(game.ring))}>
      "On to ring {ring_after(game.ring)}"
    </button>
  </section>
}
