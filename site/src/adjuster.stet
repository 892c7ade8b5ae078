// The Adjust tool's controls, and its marks on the table.
import icons { Icon }
import widgets/shortcuts

import ./commands
import ./paper/fault { Fault }
import ./paper/layout { Piece }
import ./paper/plane { line_of, spot_of }
import ./paper/sheet { Cut }
import ./paper/stretch { Measure }
import ./studio
import ./svg { closed_path, line_path, open_path }

pub view Adjuster() {
  <section class="adjuster">
    if studio.picked is some(number) {
      <h2>"Piece {number}"</h2>
      <div class="sizes">
        for measure in Measure.all {
          <SizeField key={number} measure={measure} cut={studio.sheet.cuts[number - 1]}/>
        }
      </div>
      <button on.click={commands.run(:mirror)}>
        <Icon name={icons.flip_horizontal_2}/>"Mirror"
      </button>
    } else {
      <p class="muted">"No piece is picked. Click one, or choose it in the list."</p>
    }
  </section>
}

view SizeField(measure: Measure, cut: Cut) {
  // A field keeps Undo's keys for its own text, but there's none to undo once a size is entered.
  fn hear(event: KeyEvent) {
    keys = shortcuts.keys_of(event) else return
    if keys is not "mod+z" | "mod+shift+z" { return }
    event.prevent_default()
    commands.run(if event.shift { :redo } else { :undo })
  }

  <label>
    {measure.label}
    <span class="input">
      <input
        inputmode="decimal"
        autocomplete="off"
        aria-label={measure.label}
        value={measure.shown(cut)}
        on.change={commands.run(:resize(measure, value))}
        on.keydown={if value == measure.shown(cut) { hear(event) }}
      />
      "mm"
    </span>
  </label>
}

pub view PickMarks(cut: Cut, piece: Piece) {
  <path class="line picked" d={closed_path(piece.corners)}/>
  <path class="line hinge" d={line_path(piece.line_to_table(line_of(cut.hinge)))}/>
}

// The cuts that a refusal names, along the pieces that they freed.
pub view Blamed(fault: Fault) {
  for at, number in fault.cuts() key at {
    line = studio.sheet.cuts[number - 1].path.map(
      point => studio.pieces[number].to_table(spot_of(point))
    )
    <path class="line at-fault" d={open_path(line)}/>
  }
}
