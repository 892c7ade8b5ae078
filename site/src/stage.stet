// The table that the sheet lies on, where cuts are drawn.
import ./adjuster { Blamed, PickMarks }
import ./drag { Touch }
import ./drawings { Overlaps, Pieces }
import ./hand
import ./inventory
import ./keyboard
import ./motion
import ./notices
import ./paper/aim { grid_mm }
import ./paper/examples
import ./paper/layout { Piece, center }
import ./paper/miss { Miss }
import ./paper/pattern { pattern_of }
import ./paper/plane { Line, Spot }
import ./studio
import ./svg { closed_path, line_path, open_path, view_box }
import ./typing

live shown = if motion.swing is some(swing) { swing.shown() } else { drag.pieces }

// The view leaves room for most flaps, and draws back for one that reaches further. It holds still
// for a drag, or the piece would slip from under the pointer.
live extent =
  max(135.0, layout.extent(if motion.swing is none { studio.pieces } else { @shown }) + 10.0)

live is_untouched = studio.sheet.cuts.is_empty() or pattern_of(studio.sheet) == examples.starter

live what_keys_do = if hand.tool == :adjust {
  "slide the picked piece"
} else {
  "move the scissors, and Enter pins the line"
}

// The square view is centered in the element, and fills its shorter side.
fn spot_at(event: PointerEvent) -> Spot {
  offset = Spot(event.x - event.width / 2.0, event.y - event.height / 2.0)
  center + offset * pixel_of(event)
}

fn pixel_of(event: PointerEvent) -> F64 { 2.0 * @extent / max(1.0, min(event.width, event.height)) }

fn touch_of(event: PointerEvent) -> Touch {
  Touch {
    pointer: event.id,
    spot: spot_at(event),
    on_screen: Spot(event.client_x, event.client_y),
    pixel: pixel_of(event),
    is_finger: event.touch,
  }
}

// Any swing ends first, so that the line is drawn on the sheet that it will cut.
fn press(event: PointerEvent) {
  if event.button != 0 { return }
  motion.settle()
  if hand.tool != :adjust {
    hand.press(event.id, spot_at(event))
  } else if drag.aim(touch_of(event)) is some(aimed) {
    drag.begin(typing.leave_for(aimed))
  }
}

fn move(event: PointerEvent) {
  if hand.tool == :adjust {
    drag.move(touch_of(event))
  } else {
    hand.move(event.id, spot_at(event))
  }
}

// The tool may have changed since the press, so both are told when it ends.
fn release(event: PointerEvent) {
  hand.release(event.id, spot_at(event))
  drag.release(touch_of(event))

  // A handle that kept the focus would take the arrow keys.
  if hand.tool == :adjust { Window.focus("stage") }
}

fn interrupt(event: PointerEvent) {
  hand.interrupt(event.id)
  drag.interrupt(event.id)
}

fn pin() {
  motion.settle()
  hand.pin()
}

fn steer(event: KeyEvent) {
  if event.alt or event.ctrl or event.meta or hand.tool == :adjust { return }
  if keyboard.arrow_of(event) is some(direction) {
    hand.nudge(direction, @extent)
  } else if event.key is not "Enter" | " " {
    return
  } else if not event.repeat {
    pin()
  }

  event.prevent_default()
}

pub view Stage() {
  <svg
    id="stage"
    class.adjusting={hand.tool == :adjust}
    viewBox={view_box(@extent)}
    style.background-color={studio.stock.light}
    style.color={studio.stock.dark}
    role="application"
    aria-label="Cutting table. The arrow keys {@what_keys_do}."
    tabindex="0"
    on.keydown={steer(event)}
    on.pointerdown={press(event)}
    on.pointermove={move(event)}
    on.pointerup={release(event)}
    on.pointercancel={interrupt(event)}
    on.pointerleave={hand.leave()}
  >
    <Pieces pieces={@shown} color={studio.stock.dark}/>
    if motion.swing is some(swing) {
      <Door pieces={@shown.filter(piece => piece.swings_since(swing.first))} lift={swing.lift()}/>
    } else {
      <Overlaps pieces={drag.pieces} collisions={drag.collisions}/>
    }
    if hand.tool != :freehand and hand.uses_grid { <Grid/> }
    if @is_untouched and hand.tool == :freehand { <Hint/> }
    if inventory.pointed_at is some(number) and @shown.get(number) is some(piece) {
      <path class="line gap" d={closed_path(piece.home)}/>
      <path class="line chosen" d={closed_path(piece.corners)}/>
    }
    if motion.swing is none and hand.hinge is some(hinge) {
      <Preview hinge={hinge} stroke={hand.stroke}/>
    }
    if notices.current is :cut_refused(miss, line) { <RefusedLine miss={miss} stroke={line}/> }
    if drag.trial is some(:refused(fault, line)) {
      <Blamed fault={fault}/>
      <path class="line refused" d={open_path(line)}/>
    } else if drag.trial is none and notices.current is :change_refused(fault) {
      <Blamed fault={fault}/>
    }
    if motion.swing is none and drag.shown_pick is some(pick) {
      <PickMarks pick={pick} extent={@extent}/>
    }
    if not hand.marks.is_empty() { <Draft/> }
    if hand.tool != :freehand { <Pins/> }
  </svg>
}

view Hint() {
  start = examples.first_cut[examples.first_cut.size - 1]

  <g class="hint">
    <path class="line" d={open_path(examples.first_cut)}/>
    <circle cx={start.x} cy={start.y} r="2"/>
    <text x={start.x - 5.0} y={start.y - 1.5}>"Drag along"</text>
    <text x={start.x - 5.0} y={start.y + 6.5}>"the dots"</text>
  </g>
}

view Grid() {
  half = grid_mm / 2.0

  <pattern
    id="dots"
    x={-half}
    y={-half}
    width={grid_mm}
    height={grid_mm}
    patternUnits="userSpaceOnUse"
  >
    <circle cx={half} cy={half} r="0.3" fill="#8d867c" opacity="0.6"/>
  </pattern>
  <rect x="-1000" y="-1000" width="2000" height="2000" fill="url(#dots)"/>
}

view Draft() {
  for at, line in hand.repeat.copies(hand.stroke) key at {
    <path class="line echo" d={open_path(line)}/>
  }
  <path class="line draft" d={open_path(hand.stroke)}/>
}

view Pins() {
  for at, mark in hand.marks key at { <circle class="pin" cx={mark.x} cy={mark.y} r="1.5"/> }
  if hand.tip is some(tip) {
    <circle class="line cursor" cx={tip.x} cy={tip.y} r="2.6"/>
  }
}

// A door catches the light and casts a shadow as it rises.
view Door(pieces: [Piece], lift: F64) {
  <g class="door" opacity={lift}>
    for piece in pieces { <path d={closed_path(piece.corners)}/> }
  </g>
}

// Shows the hinge, and a ghost of the line where it would land.
view Preview(hinge: Line, stroke: [Spot]) {
  on_paper = stroke.filter(spot => (spot - hinge.from).dot(hinge.inward()) > -0.01)

  if on_paper.last() is some(tip) {
    <path
      class="reflection"
      d={closed_path(on_paper.map(spot => hinge.mirror(spot)) + [hinge.foot(tip)])}
    />
  }
  <path class="line hinge" d={line_path(hinge)}/>
}

view RefusedLine(miss: Miss, stroke: [Spot]) {
  for at, edge in miss.edges key at { <path class="line blamed" d={line_path(edge)}/> }
  <path class="line refused" d={open_path(stroke)}/>
}
