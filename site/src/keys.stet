// The whole game can be played from the keyboard.
import widgets/shortcuts { Command, Keys }
import ./game
import ./help
import ./rules/crops { Crop }
import ./rules/fields { Field, field_count }

pub type Action = work(Field) | choose(Crop) | plow | set_bale | move_spare | hint | help

pub table key_for(crop: Crop) -> Keys {
  :oats   => "o"
  :barley => "b"
  :wheat  => "w"
}

// The help sheet lists these, and describes the fields' keys in a sentence.
pub const named_commands: List<Command<Action>> = Crop.all.map(seed_command) + [
  Command { id: Action.plow, label: "Take up the plow", keys: "p" },
  Command { id: Action.set_bale, label: "Set the bale", keys: "space" },
  Command { id: Action.move_spare, label: "Put a bale down, or pick it up", keys: "d" },
  Command { id: Action.hint, label: "Ask for a hint", keys: "h" },
]

const commands: List<Command<Action>> = named_commands
  + List.filled_by(field_count, field => field_command(field))
  + [Command { id: Action.help, label: "How to play", keys: "?" }]

fn seed_command(crop: Crop) -> Command<Action> {
  Command { id: Action.choose(crop), label: "Choose {crop.name}", keys: key_for(crop) }
}

fn field_command(field: Field) -> Command<Action> {
  Command { id: Action.work(field), label: "Work field {field + 1}", keys: "{field + 1}" }
}

var listener = shortcuts.Listener()

pub fn press(event: KeyEvent) {
  // A dialog keeps its keys to itself, but not if the focus has been lost with a row of the chart.
  if game.is_paused { return }

  // The browser would press whichever button has the focus, which may be Start over.
  if event.key == " " { event.prevent_default() }
  if game.finish is not none { return }
  chosen = @listener.press(event, commands) else return

  // A key that's held down would otherwise cut a field and sow it again.
  if event.repeat { return }
  match chosen {
    :work(field) => game.work(field)
    :choose(crop) => game.choose_seed(crop)
    :plow => game.toggle_plow()
    :set_bale => game.set_bale()
    :move_spare => game.move_spare()
    :hint => game.ask_for_hint()
    :help => help.show(true)
  }
}
