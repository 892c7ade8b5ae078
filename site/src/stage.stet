// The table that the sheet lies on, where cuts are drawn.
import ./hand
import ./paper/layout { center }
import ./paper/plane { Spot }
import ./paper/scissors { Miss }
import ./studio
import ./svg { closed_path, line_path, open_path, view_box }

// The view leaves room for most flaps, and draws back for one that reaches further.
live extent = max(135.0, layout.extent(studio.pieces) + 10.0)

// The square view is centered in the element, and fills its shorter side.
fn spot_at(event: PointerEvent) -> Spot {
  offset = Spot(event.x - event.width / 2.0, event.y - event.height / 2.0)
  center + offset * (2.0 * @extent / max(1.0, min(event.width, event.height)))
}

pub view Stage() {
  <svg
    id="stage"
    viewBox={view_box(@extent)}
    role="application"
    aria-label="Cutting table"
    on.pointerdown={if event.button == 0 { hand.press(event.id, spot_at(event)) }}
    on.pointermove={hand.move(event.id, spot_at(event))}
    on.pointerup={hand.release(event.id, spot_at(event))}
    on.pointercancel={hand.interrupt(event.id)}
  >
    for piece in studio.pieces {
      <path class="piece" data-piece={piece.number} d={closed_path(piece.corners)}/>
    }
    if studio.notice is :refused(miss, stroke) { <RefusedLine miss={miss} stroke={stroke}/> }
    if not hand.marks.is_empty() { <path class="line draft" d={open_path(hand.stroke)}/> }
  </svg>
}

view RefusedLine(miss: Miss, stroke: [Spot]) {
  for at, edge in miss.edges key at { <path class="line blamed" d={line_path(edge)}/> }
  <path class="line refused" d={open_path(stroke)}/>
}
