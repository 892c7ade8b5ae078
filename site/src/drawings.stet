// Parts of drawings that the table, the examples and the guide share.
import ./paper/collisions { Collision }
import ./paper/layout { Piece }
import ./svg { closed_path }

pub view Pieces(pieces: [Piece], color: Literal) {
  <g class="paper" fill={color}>
    for piece in pieces {
      <path class="piece" data-piece={piece.number} d={closed_path(piece.corners)}/>
    }
  </g>
}

// Stripes the part of each piece that lies on another.
pub view Overlaps(pieces: [Piece], collisions: [Collision]) {
  <pattern
    id="stripes"
    width="3"
    height="3"
    patternUnits="userSpaceOnUse"
    patternTransform="rotate(45)"
  >
    <rect width="1.8" height="3" fill="#ffb81f"/>
  </pattern>
  for at, collision in collisions key at {
    <clipPath id="under-{at}"><path d={closed_path(pieces[collision.under].corners)}/></clipPath>
    <path
      class="overlap"
      d={closed_path(pieces[collision.over].corners)}
      clip-path="url(#under-{at})"
      fill="url(#stripes)"
    />
  }
}
