// A Width or Depth that's typed for the picked piece: its field, when it's applied, and what's then
// said. It's applied by Enter, when the focus leaves its field, or by a press on the table.
import widgets/shortcuts

import ./commands
import ./drag { Press }
import ./hand
import ./notices
import ./paper/sheet { Cut }
import ./paper/stretch { Measure }
import ./studio

data Entry { measure: Measure, text: Text, revision: Int }

var last_entry: Entry? = none

// The size that's waiting to be applied. It's dropped if the pick or the sheet changes first.
live waiting = if @last_entry?.revision == studio.revision { @last_entry } else { none }

// Returns whether a cut has changed. Either way, the page says what became of the size.
fn apply() -> ignorable Bool {
  (some(number), some(Entry { measure, text, .. })) = (studio.picked, @waiting) else return false
  @last_entry = none
  change = measure.change_to(text) else {
    notices.say(:change_refused(:not_a_size(number, measure)))
    return false
  }

  is_changed = studio.change_picked(change, hand.repeat)

  // A drag would make no sense on a sheet that has changed under it.
  if is_changed { drag.drop() }
  is_changed
}

// The click that leaves a field may go on to pick another piece. That mustn't hide why the size has
// changed nothing.
fn leave() {
  if @waiting is not none and not apply() { notices.keep_through_next_pick() }
}

// A press on the table is aimed first, at the design as it's shown, and only then may the size move
// anything. If the press goes on to move nothing itself, the words about the size stay.
pub fn leave_for(take press: Press) -> Press {
  if @waiting is none { return press }
  leave()
  Press { ..press, is_quiet: true }
}

// This has no on.change, which would come before a mouse's press on the table but after a finger's.
pub view SizeField(measure: Measure, cut: Cut) {
  live shown = if @waiting is some(entry) and entry.measure == measure {
    entry.text
  } else {
    measure.shown(cut)
  }

  fn keep(text: Text) {
    is_unchanged = text == measure.shown(cut)
    @last_entry = if is_unchanged {
      none
    } else {
      Entry { measure, text, revision: studio.revision }
    }
  }

  fn hear(event: KeyEvent) {
    if event.key == "Enter" {
      apply()
      return
    }

    // A field keeps Undo's keys for its own text, but there's none to undo once a size is entered.
    keys = shortcuts.keys_of(event) else return
    if @waiting is not none or keys is not "mod+z" | "mod+shift+z" { return }
    event.prevent_default()
    commands.run(if event.shift { :redo } else { :undo })
  }

  <label>
    {measure.label}
    <span class="input">
      <input
        inputmode="decimal"
        autocomplete="off"
        aria-label={measure.label}
        value={@shown}
        on.input={keep(value)}
        on.keydown={hear(event)}
        on.blur={leave()}
      />
      <span>"mm"</span>
    </span>
  </label>
}
