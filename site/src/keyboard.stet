// The keyboard's shortcuts, and its arrow keys.
import widgets/shortcuts { Command }

import ./commands { Action }
import ./drag
import ./motion
import ./paper/handles { Grip }
import ./paper/plane { Spot }
import ./studio

pub const all_shortcuts: List<Command<Action>> = [
  Command { id: Action.choose(:freehand), label: "Cut freehand", keys: "f" },
  Command { id: Action.choose(:straight), label: "Cut straight lines", keys: "s" },
  Command { id: Action.choose(:curve), label: "Cut a curve", keys: "c" },
  Command { id: Action.choose(:adjust), label: "Adjust a cut", keys: "a" },
  Command { id: Action.unpin, label: "Take back the last pin", keys: "backspace" },
  Command { id: Action.drop, label: "Drop the line, or cancel a drag", keys: "escape" },
  Command { id: Action.undo, label: "Undo", keys: "mod+z" },
  Command { id: Action.redo, label: "Redo", keys: "mod+shift+z" },
]

var listener = shortcuts.Listener()

pub fn hear(event: KeyEvent) {
  if @listener.press(event, all_shortcuts) is some(action) { commands.run(action) }
}

// The way that an arrow key points on the table.
pub fn arrow_of(event: KeyEvent) -> Spot? {
  if event.alt or event.ctrl or event.meta { return none }
  match event.key {
    "ArrowLeft" => Spot(-1.0, 0.0)
    "ArrowRight" => Spot(1.0, 0.0)
    "ArrowUp" => Spot(0.0, -1.0)
    "ArrowDown" => Spot(0.0, 1.0)
    else => none
  }
}

pub fn steer(grip: Grip, event: KeyEvent) {
  if studio.picked is none or event.in_text_field { return }
  direction = arrow_of(event) else return
  event.prevent_default()
  event.stop_propagation()
  motion.settle()
  drag.nudge(grip, direction, event.shift)
}
