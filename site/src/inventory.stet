// Accounts for the paper: how much is flipped, where each piece went, and which ones collide.
import icons { Icon }

import ./commands
import ./hand
import ./motion
import ./paper/layout { Piece, percent_flipped }
import ./paper/wording { journey }
import ./studio
import ./svg { closed_path, view_box_round }

// The piece whose row is under the pointer or has the focus.
pub var pointed_at: Int? = none

pub view Inventory() {
  <aside class="panel inventory" aria-label="Pieces">
    <Balance flipped={percent_flipped(studio.pieces)}/>
    if not studio.collisions.is_empty() { <Collisions/> }
    <section tabindex="-1">
      <header class="row">
        <h2>"Offcuts"</h2>
        <button
          class="ghost small end"
          data-tip="Number the cuts round the square"
          disabled={studio.sheet.cuts.is_empty()}
          on.click={commands.run(:renumber)}
        >
          <Icon name={icons.rotate_cw}/>"Renumber"
        </button>
        <button
          class="ghost small"
          disabled={studio.sheet.cuts.is_empty()}
          on.click={commands.run(:replay)}
        >
          <Icon name={icons.play}/>"Replay"
        </button>
      </header>
      if studio.sheet.cuts.is_empty() {
        <p class="muted">"The sheet is whole. Each piece that you cut will be listed here."</p>
      }
      <ol class="offcuts">
        for piece in studio.pieces[1..] { <Offcut piece={piece}/> }
      </ol>
    </section>
  </aside>
}

view Balance(flipped: Int) {
  <section class="balance">
    <h2>"Balance"</h2>
    <div class="bar" style.background-color={studio.stock.light}>
      <div style.width="{100 - flipped}%" style.background-color={studio.stock.dark}></div>
    </div>
    <p class="row">
      <span>"{100 - flipped}% in place"</span><span class="end">"{flipped}% flipped"</span>
    </p>
  </section>
}

view Collisions() {
  <section>
    <h2>{studio.collisions.size.with_noun("collision", "collisions")}</h2>
    <ul class="collisions">
      for at, collision in studio.collisions key at {
        <li>
          {collision.sentence()}
          <small>"They overlap by about {max(1.0, collision.area).to_fixed(0)} mm²."</small>
        </li>
      }
    </ul>
  </section>
}

view Offcut(piece: Piece) {
  fn remove() {
    @pointed_at = none
    commands.run(:remove(piece.number))
  }

  // The focus goes to the table, which brings it into view and is close to the fields.
  fn pick() {
    motion.settle()
    studio.pick(piece.number)
    Window.focus("stage")
  }

  <li
    on.pointerenter={@pointed_at = piece.number}
    on.pointerleave={@pointed_at = none}
    on.focusin={@pointed_at = piece.number}
    on.focusout={@pointed_at = none}
  >
    if hand.tool == :adjust {
      <button
        class="plain pick"
        aria-label="Piece {piece.number}"
        aria-pressed={studio.picked == piece.number}
        on.click={pick()}
      >
        <Summary piece={piece}/>
      </button>
    } else {
      <Summary piece={piece}/>
    }
    <button
      class="ghost icon small"
      aria-label="Remove cut {piece.number}"
      data-tip="Remove this cut"
      on.click={remove()}
    >
      <Icon name={icons.x}/>
    </button>
  </li>
}

view Summary(piece: Piece) {
  <svg
    viewBox={view_box_round(piece.corners)}
    aria-hidden="true"
    style.background-color={studio.stock.light}
  >
    <path d={closed_path(piece.corners)} fill={studio.stock.dark}/>
  </svg>
  <p><strong>"Piece {piece.number}"</strong><small>{journey(studio.sheet, piece)}</small></p>
}
