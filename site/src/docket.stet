// The miller's order, and how the stack stands against it.
import ./game
import ./words

pub view Docket() {
  live stack = game.station.stack
  live is_on_order = game.progress is not :off_order(_)

  <section class="docket" aria-label="The miller’s order">
    <h2>"The miller’s order"</h2>
    <ol aria-label="Bales, from the floor up">
      for i, crop in game.order.crops() key i {
        standing = @stack.bales.get(i)?.crop
        <li
          class.stacked={standing == crop}
          class.wrong={standing is not none and standing != crop}
          aria-current={if @is_on_order and i == @stack.bales.size { "step" } else { none }}
        >
          <span class="initial" aria-hidden="true" data-letter={crop.title.first_bytes(1)}></span>
          <span class="sr-only">{crop.name}</span>
        </li>
      }
    </ol>
    <p class.off={not @is_on_order} role="status">{words.progress(game.order, @stack)}</p>
  </section>
}
