// The choices that shape the next cut.
import icons { Icon }

import ./hand { Tool }

pub view Toolbox() {
  <aside class="panel toolbox" aria-label="Tools">
    <Tools/>
  </aside>
}

view Tools() {
  <section>
    <h2>"Cut"</h2>
    <div class="choices" role="group" aria-label="Kind of line">
      for tool in Tool.all {
        <button aria-pressed={hand.tool == tool} on.click={hand.choose(tool)}>
          match tool {
            :freehand => <Icon name={icons.line_squiggle}/>
            :straight => <Icon name={icons.activity}/>
            :curve => <Icon name={icons.spline}/>
          }
          {tool.label}
        </button>
      }
    </div>
    <label>
      <input
        type="checkbox"
        role="switch"
        checked={hand.uses_grid and hand.tool != :freehand}
        disabled={hand.tool == :freehand}
        on.change={hand.set_grid(checked)}
      />
      "Snap to a grid"
    </label>
  </section>
}
