// The choices that shape the next cut.
import icons { Icon }

import ./adjuster { Adjuster }
import ./commands
import ./gallery { Gallery }
import ./hand { Tool }
import ./history
import ./paper/symmetry { Repeat }
import ./stock { Stock }
import ./studio

pub view Toolbox() {
  <aside class="panel toolbox" aria-label="Tools">
    <Tools/>
    if hand.tool == :adjust { <Adjuster/> }
    <Repeats/>
    <Papers/>
    <Gallery/>
  </aside>
}

view Tools() {
  <section>
    <h2>"Cut"</h2>
    <div class="choices tools" role="group" aria-label="Tool">
      for tool in Tool.all {
        <button aria-pressed={hand.tool == tool} on.click={hand.choose(tool)}>
          match tool {
            :freehand => <Icon name={icons.line_squiggle}/>
            :straight => <Icon name={icons.activity}/>
            :curve => <Icon name={icons.spline}/>
            :adjust => <Icon name={icons.move}/>
          }
          {tool.label}
        </button>
      }
    </div>
    <label>
      <input
        type="checkbox"
        role="switch"
        checked={hand.uses_grid and hand.tool != :freehand}
        disabled={hand.tool == :freehand}
        on.change={hand.set_grid(checked)}
      />
      "Snap to a grid"
    </label>
  </section>
}

// A square with a flap on one, two or four of its sides.
table emblem(repeat: Repeat) -> Str {
  :once      => "M5,5H19V19H5Z M9,5l3,-4 3,4 -3,4z"
  :opposite  => "M5,5H19V19H5Z M9,5l3,-4 3,4 -3,4z m0,14l3,-4 3,4 -3,4z"
  :all_round => "M5,5H19V19H5Z M9,5l3,-4 3,4 -3,4z m0,14l3,-4 3,4 -3,4z M1,12l4,-3 4,3 -4,3z m14,0l4,-3 4,3 -4,3z"
}

view Repeats() {
  <section>
    <h2>"Repeat"</h2>
    <div class="choices" role="group" aria-label="Repeat">
      for repeat in Repeat.all {
        <button aria-pressed={hand.repeat == repeat} on.click={hand.set_repeat(repeat)}>
          <svg viewBox="0 0 24 24" aria-hidden="true">
            <path d={emblem(repeat)} fill="currentColor" fill-rule="evenodd"/>
          </svg>
          {repeat.label}
        </button>
      }
    </div>
  </section>
}

view Papers() {
  <section>
    <h2>"Paper"</h2>
    <div class="swatches" role="group" aria-label="Paper">
      for choice in Stock.all {
        <button
          class="plain"
          aria-label={choice.label}
          data-tip={choice.label}
          aria-pressed={studio.stock == choice}
          on.click={studio.choose_stock(choice)}
        >
          <svg viewBox="0 0 20 20" aria-hidden="true">
            <rect width="20" height="20" fill={choice.light}/>
            <path d="M0,0H10V4a6,6 0 0 0 0,12V20H0Z M10,4a6,6 0 0 1 0,12Z" fill={choice.dark}/>
          </svg>
        </button>
      }
    </div>
  </section>
}

// These sit in the corners of the table, which flaps seldom reach.
pub view TableButtons() {
  <div class="corner left light">
    <button
      class="icon"
      aria-label="Undo"
      data-tip="Undo"
      disabled={not history.can_undo and not hand.is_pinning}
      on.click={commands.run(:undo)}
    >
      <Icon name={icons.undo_2}/>
    </button>
    <button
      class="icon"
      aria-label="Redo"
      data-tip="Redo"
      disabled={not history.can_redo}
      on.click={commands.run(:redo)}
    >
      <Icon name={icons.redo_2}/>
    </button>
  </div>
  <div class="corner right light">
    <button disabled={studio.sheet.cuts.is_empty()} on.click={commands.run(:new_sheet)}>
      <Icon name={icons.square}/>"New sheet"
    </button>
  </div>
}
