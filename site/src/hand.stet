// The line that's being drawn, from the first press until it's cut or dropped.
import ./notices
import ./paper/aim {
  entry_hinge, grid_mm, hinge_near, is_back_without_hinge, pinned_to_tips, snapped,
}
import ./paper/course { has_come_out }
import ./paper/layout { center }
import ./paper/plane { Spot }
import ./paper/strokes { Stroke, sampled, steadied }
import ./paper/symmetry { Repeat }
import ./studio

pub table Tool | label: Str | how: Str {
  freehand     | "Freehand" | "Drag in from an edge, wander over the dark paper, and come back out."
  straight     | "Straight" | "Click on an edge, then at each corner, and last on the same edge again."
  curve        | "Curve"    | "Click on an edge, then at each bend, and last on the same edge again."
  adjust       | "Adjust"   | "Click a piece, or choose it in the list."
}

// Two spots that are fewer millimeters apart than this count as the same one.
const tap_distance = 2.0

// How far an arrow key goes when the grid is off.
const fine_step = 1.0

pub var tool = Tool.freehand
pub var uses_grid = true
pub var repeat = Repeat.once

pub live key_step = if @uses_grid { grid_mm } else { fine_step }

// The trail of a freehand line, or the pins of any other.
pub var marks = List<Spot>()

// Where the pointer or the keyboard's cursor is, whether or not it's held down.
var cursor: Spot? = none

// Where a pin would go. The cursor itself isn't snapped, or a small step could never leave an edge.
pub live tip = @cursor.map(spot => aimed(spot))

// Where the cursor was for the line's first pin, before that snapped.
var first_aim = center

// The pointer that's held down. Others are ignored until it's lifted.
var held_pointer: Int? = none

// Where a line has only just ended, so that a double click there doesn't start another.
var fresh_end: Spot? = none

pub live is_pinning = @tool != :freehand and not @marks.is_empty()

// The line so far, and on to where its next pin would go.
pub live stroke = if @is_pinning and @tip is some(spot) and not is_last_mark(spot) {
  shaped(@marks + [spot]).spots
} else {
  shaped(@marks).spots
}

// The edge that the line would hinge on, or before there's a line, the one under the pointer.
pub live hinge = if @stroke.size <= 1 and @tip is some(spot) {
  hinge_near(studio.hinges, spot)
} else {
  entry_hinge(studio.pieces, studio.hinges, @stroke)
}

fn shaped(spots: [Spot]) -> Stroke {
  match @tool {
    :freehand => Stroke.plain(steadied(spots))
    :straight => Stroke.plain(sampled(spots))
    :curve => Stroke.curve(spots)
    :adjust => Stroke.plain([])
  }
}

fn is_last_mark(spot: Spot) -> Bool {
  @marks.last() is some(last) and last.distance(spot) < tap_distance
}

fn aimed(spot: Spot) -> Spot {
  if @tool == :freehand { spot } else { snapped(studio.hinges, spot, @uses_grid) }
}

pub fn choose(chosen: Tool) {
  if @tool == :freehand or chosen is :freehand | :adjust { drop() }
  if chosen == :adjust { leave() } else { studio.pick(none) }
  @tool = chosen
  notices.clear()
}

pub fn set_grid(is_on: Bool) { @uses_grid = is_on }

pub fn set_repeat(chosen: Repeat) { @repeat = chosen }

pub fn press(pointer: Int, spot: Spot) {
  if @held_pointer is some(other) and other != pointer { return }
  @held_pointer = pointer
  @cursor = spot
  if @tool != :freehand { return pin() }
  notices.clear()
  @marks = [spot]
}

pub fn move(pointer: Int, spot: Spot) {
  if @held_pointer is none or @held_pointer == pointer { @cursor = spot }
  if @held_pointer != pointer or @tool != :freehand { return }
  if @marks.last() is some(last) and last.distance(spot) >= 1.0 { @marks.push(spot) }
}

pub fn release(pointer: Int, spot: Spot) {
  if @held_pointer != pointer { return }
  move(pointer, spot)
  @held_pointer = none
  if @tool == :freehand { return finish() }

  // Dragging with a tool that takes clicks puts a pin at each end of the drag.
  if @marks.last() is some(last) and last.distance(spot) > grid_mm { pin() }
}

pub fn interrupt(pointer: Int) {
  if @held_pointer == pointer { drop() }
}

pub fn leave() { @cursor = none }

// Moves the keyboard's cursor by one step, and brings it within `extent` of the middle.
pub fn nudge(direction: Spot, extent: F64) {
  if @tool == :freehand { choose(:straight) }
  step = @key_step
  next = if @cursor is some(spot) {
    spot.rounded(step) + direction * step
  } else {
    Spot(center.x, 0.0)
  }

  limit = ((extent / step).ceil() - 1.0) * step
  offset = next - center
  @cursor = center + Spot(offset.x.clamp(-limit, limit), offset.y.clamp(-limit, limit))
}

// The line is cut once it comes back out of the paper, or is pinned twice in one place, or by
// what's left of the edge that it started on. A pin doesn't snap to a curve, so a door on one ends
// as soon as it's back beside it, and is explained.
pub fn pin() {
  aim = @cursor else return
  spot = aimed(aim)
  if @tool == :freehand { return }
  if @fresh_end is some(end) and end.distance(spot) < tap_distance { return }
  notices.clear()
  is_repeat = is_last_mark(spot)
  if @marks.is_empty() { @first_aim = aim }
  if not is_repeat { @marks.push(spot) }
  is_over = is_repeat
    or has_come_out(studio.pieces, shaped(@marks).spots)
    or (@marks.size > 2 and is_back_without_hinge(studio.sheet, studio.pieces, shaped(@marks)))
  joined = pinned_to_tips(
    studio.sheet,
    studio.pieces,
    @marks,
    [@first_aim, aim],
    it => shaped(it).spots,
  ) else @marks
  if is_over or joined.last() != spot {
    @marks = joined
    finish()
    remember_end(spot)
  }
}

action remember_end(spot: Spot) {
  restart if running

  @fresh_end = spot
  await sleep(400ms)
  @fresh_end = none
}

// A freehand line has no pins, so it goes all at once.
pub fn unpin() {
  if @is_pinning { _ = @marks.pop() } else { drop() }
}

pub fn finish() {
  line = shaped(@marks)
  drop()
  if strokes.length(line.spots) >= tap_distance { studio.cut(line, @repeat) }
}

pub fn drop() {
  @held_pointer = none
  @marks = []
}
