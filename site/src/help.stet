// How to play. The game waits while this is open.
import widgets/dialog
import widgets/shortcuts
import ./game
import ./keys

var is_open = false

pub fn show(is_shown: Bool) {
  @is_open = is_shown
  game.set_paused(is_shown)
}

pub view Help() {
  if @is_open {
    <dialog.Dialog class="help" aria-label="How to play" on.close={show(false)}>
      <h2 tabindex="-1" autofocus>"How to play"</h2>
      <p>
        <b>"Sow. "</b>
        "Choose a seed, and press a bare field. It gains weight as it ripens, and that’s all "
        "you have to balance the tower."
      </p>
      <p>
        <b>"Cut. "</b>
        "Press a ripe field, and its weight crosses the ring to your hands as a bale. A heavier "
        "crop makes a taller bale, and a bigger lurch."
      </p>
      <p>
        <b>"Watch the brass pin. "</b>
        "It marks the center of mass. While it’s in the small circle, the ring is steady and "
        "a bale lands square. If it stays outside the dashed one, the top of the stack falls."
      </p>
      <p>
        <b>"Wait, or gamble. "</b>
        "You can set a bale on a loping ring, if you catch the stack as it swings upright. Be "
        "late, and it lands crooked or misses. The last bale needs a steady ring."
      </p>
      <p>
        <b>"Fill the miller’s order. "</b>
        "It gives the crop of every bale from the floor up, as O, B or W, and a star marks each "
        "ripe field of the one that’s next. A wrong bale puts the stack off order, unless it "
        "falls. The last, floating bale may be any crop."
      </p>
      <p>
        <b>"Keep a spare. "</b>
        "If you cut the wrong crop, put the bale down, and pick it up when it’s wanted. There’s "
        "room for one, and it costs no seal. It still weighs on your side, and can keep a tall "
        "stack from steadying. If it’s still there when the stack is tall enough for the last bale, "
        "no field can be cut: pick up the spare, and float it."
      </p>
      <p>
        <b>"Earn seals. "</b>
        "A finished tower earns one, or two if it fills the order, or three if you also lost no "
        "bale and asked for no hint. Press the ring’s name for a chart of every ring’s seals and "
        "best time."
      </p>
      <shortcuts.Sheet class="keys" commands={keys.named_commands}/>
      <p>"The keys " <kbd>"1"</kbd> " to " <kbd>"9"</kbd> " work the fields."</p>
      <button class="primary" on.click={show(false)}>"Back to the fields"</button>
    </dialog.Dialog>
  }
}
