// The keyboard's shortcuts.
import widgets/shortcuts { Command }

import ./drag
import ./hand { Tool }
import ./motion
import ./paper/examples { Example }
import ./paper/handles { Grip }
import ./paper/plane { Spot }
import ./studio

pub type Action =
  | choose(Tool)
  | unpin
  | drop
  | undo
  | redo
  | new_sheet
  | remove(Int)
  | mirror
  | renumber
  | replay
  | show(Example)

pub const all: List<Command<Action>> = [
  Command { id: Action.choose(:freehand), label: "Cut freehand", keys: "f" },
  Command { id: Action.choose(:straight), label: "Cut straight lines", keys: "s" },
  Command { id: Action.choose(:curve), label: "Cut a curve", keys: "c" },
  Command { id: Action.choose(:adjust), label: "Adjust a cut", keys: "a" },
  Command { id: Action.unpin, label: "Take back the last pin", keys: "backspace" },
  Command { id: Action.drop, label: "Drop the line, or cancel a drag", keys: "escape" },
  Command { id: Action.undo, label: "Undo", keys: "mod+z" },
  Command { id: Action.redo, label: "Redo", keys: "mod+shift+z" },
]

var listener = shortcuts.Listener()

pub fn hear(event: KeyEvent) {
  if @listener.press(event, all) is some(action) { run(action) }
}

// The way that an arrow key points on the table.
pub fn arrow_of(event: KeyEvent) -> Spot? {
  if event.alt or event.ctrl or event.meta { return none }
  match event.key {
    "ArrowLeft" => Spot(-1.0, 0.0)
    "ArrowRight" => Spot(1.0, 0.0)
    "ArrowUp" => Spot(0.0, -1.0)
    "ArrowDown" => Spot(0.0, 1.0)
    else => none
  }
}

pub fn steer(grip: Grip, event: KeyEvent) {
  if studio.picked is none or event.in_text_field { return }
  direction = arrow_of(event) else return
  event.prevent_default()
  event.stop_propagation()
  motion.settle()
  drag.nudge(grip, direction, event.shift)
}

pub fn run(action: Action) {
  was = copy studio.sheet
  match action {
    :choose(tool) => hand.choose(tool)
    :unpin => hand.unpin()
    :drop => drop()
    :undo if drag.trial is not none => drag.drop()
    :undo => if hand.marks.is_empty() { studio.undo() } else { hand.unpin() }
    :redo => studio.redo()
    :new_sheet => studio.start_over()
    :remove(number) => studio.remove(number)
    :mirror => studio.change_picked(:mirror, hand.repeat)
    :renumber => studio.renumber()
    :replay => studio.replay()
    :show(example) => studio.open(example.name, example.pattern.cut_out())
  }

  // A half-made line or drag would make no sense on a sheet that has changed under it.
  if studio.sheet != was { drop() }
}

fn drop() {
  hand.drop()
  drag.drop()
}
