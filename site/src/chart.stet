// The chart of all the rings. The game waits while this is open.
import fields
import icons { Icon }
import extra/data_table
import widgets/dialog
import ./game
import ./menu
import ./rules/logbook { RingNumber, last_ring, read_ring }
import ./rules/seals { Seals }
import ./stamps { Stamps }
import ./words

var is_open = false

pub fn show(is_shown: Bool) {
  @is_open = is_shown
  game.set_paused(is_shown)
}

fn choose(ring: RingNumber) {
  show(false)
  menu.leave_for(ring)
}

pub view Chart() {
  if @is_open {
    <dialog.Dialog class="chart" aria-label="Chart of the rings" on.close={show(false)}>
      <header>
        <h2>"The rings"</h2>
        <p class="total">"{words.seals(game.total_seals)} in all"</p>
        <button class="ghost icon" aria-label="Close the chart" on.click={show(false)}>
          <Icon name={icons.x}/>
        </button>
      </header>
      <NumberForm/>
      <Rings/>
    </dialog.Dialog>
  }
}

view NumberForm() {
  var typed = ""
  var objection: Text? = none

  // On a touch screen, the focus would bring up a keyboard over the chart.
  var has_mouse = not Window.matches_media("(pointer: coarse)")

  fn go() {
    ring = read_ring(@typed) catch reason {
      @objection = words.bad_number(reason)
      return
    }

    choose(ring)
  }

  <form on.submit={go()}>
    <label for="ring-number">"Ring number"</label>
    <input
      id="ring-number"
      inputmode="numeric"
      autocomplete="off"
      autofocus={@has_mouse}
      aria-invalid={@objection is not none}
      aria-describedby="objection"
      value={edit @typed}
      on.input={@objection = none}
    />
    <button class="primary">"Go"</button>
    <p id="objection" role="alert">{@objection else ""}</p>
  </form>
}

data Entry { ring: RingNumber, seals: Seals, best_time: Int? }
Entry is fields.Fields

view Rings() {
  live entries = List.filled_by(last_ring, i => Entry {
    ring: i + 1,
    seals: game.seals_on(i + 1),
    best_time: game.best_time_on(i + 1),
  })

  live columns = [
    data_table.column("ring", "Ring", width: 88),
    data_table.column("seals", "Seals", width: 86),
    data_table.column("best_time", "Best time", width: 102, numeric: true),
  ]
  live table = data_table.table(@entries, entry => "{entry.ring}", @columns, is_paged: false)

  <data_table.Table
    table={@table}
    label="Rings"
    cards={false}
    id="ring-list"
    class="ring-list"
    on.mount={Window.scroll_to_row("ring-list", "{game.ring}", -90.0)}
  >
    view cell(entry, field) {
      match field {
        "ring" => <button
          id="chart-{entry.ring}"
          class="row-link plain"
          aria-current={if entry.ring == game.ring { "true" } else { none }}
          on.click={choose(entry.ring)}
        >
          "Ring {entry.ring}"
        </button>
        "seals" => <Stamps seals={entry.seals}/>
        else => if entry.best_time is some(time) { {words.time(time)} } else { "–" }
      }
    }
  </data_table.Table>
}
