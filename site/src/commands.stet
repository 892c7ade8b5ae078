// The keyboard's shortcuts.
import widgets/shortcuts { Command }

import ./hand { Tool }

pub type Action = choose(Tool) | unpin | drop

pub const all: List<Command<Action>> = [
  Command { id: Action.choose(:freehand), label: "Cut freehand", keys: "f" },
  Command { id: Action.choose(:straight), label: "Cut straight lines", keys: "s" },
  Command { id: Action.choose(:curve), label: "Cut a curve", keys: "c" },
  Command { id: Action.unpin, label: "Take back the last pin", keys: "backspace" },
  Command { id: Action.drop, label: "Drop the line", keys: "escape" },
]

var listener = shortcuts.Listener()

pub fn hear(event: KeyEvent) {
  if @listener.press(event, all) is some(action) { run(action) }
}

pub fn run(action: Action) {
  match action {
    :choose(tool) => hand.choose(tool)
    :unpin => hand.unpin()
    :drop => hand.drop()
  }
}
