// A short lesson, and the keyboard's shortcuts.
import icons { Icon }
import widgets/dialog { Dialog }
import widgets/shortcuts

import ./keyboard

pub view Help() {
  var is_open = false

  <button
    class="ghost icon"
    aria-label="How it works"
    data-tip="How it works"
    on.click={@is_open = true}
  >
    <Icon name={icons.info}/>
  </button>
  if @is_open {
    <Dialog class="help" aria-label="Dark and light in balance" on.close={@is_open = false}>
      <h2>"Dark and light in balance"</h2>
      <p>
        "This exercise is called the expanded square, and it teaches " <i>"notan"</i>
        ", the Japanese idea of balancing dark with light. Nothing is thrown away, so every light "
        "shape has a dark twin."
      </p>
      <ol>
        <li>
          <strong>"Cut a door."</strong>" Start and end on one edge, and the piece swings over it."
        </li>
        <li><strong>"Cut it again."</strong>" A cut from the same hinge flips the middle back."</li>
        <li>
          <strong>"Make new hinges."</strong>
          " Any straight edge of 8 mm or more can hold a door, even one that you cut. Such doors may "
          "collide, and yellow stripes show where."
        </li>
        <li>
          <strong>"Find the balance."</strong>
          " Adjust slides, stretches or mirrors a cut, with the cuts that are inside it or hinge on it."
        </li>
        <li>
          <strong>"Cut it from paper."</strong>
          " Renumber puts the cuts in order round the square, so the guide takes one side at a time."
        </li>
      </ol>
      <p>
        "With the table in focus, the arrow keys move the scissors and Enter pins the line. For "
        "finer steps, turn off the grid."
      </p>
      <p>
        "With Adjust, the arrow keys slide the picked piece, or move the handle that has the focus. "
        "Hold Shift to carry it past other cuts."
      </p>
      <shortcuts.Sheet commands={keyboard.all_shortcuts}/>
      <footer><button class="primary" on.click={@is_open = false}>"Close"</button></footer>
    </Dialog>
  }
}
