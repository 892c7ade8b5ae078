// The line that's being drawn, from the first press until it's cut or dropped.
import ./paper/aim { entry_hinge, hinge_near }
import ./paper/plane { Spot }
import ./paper/strokes { steadied }
import ./studio

// A press that moves fewer millimeters than this is a tap, and not a line.
const tap_distance = 2.0

// The pointer that's held down. Others are ignored until it's lifted.
var holder: Int? = none
pub var marks = List<Spot>()

// Where the pointer is, whether or not it's held down.
pub var tip: Spot? = none

pub live stroke = steadied(@marks)

// The edge that the line would hinge on, or before there's a line, the one under the pointer.
pub live hinge = if @marks.is_empty() and @tip is some(spot) {
  hinge_near(studio.hinges, spot)
} else {
  entry_hinge(studio.pieces, studio.hinges, @stroke)
}

pub fn press(pointer: Int, spot: Spot) {
  if @holder is some(other) and other != pointer { return }
  studio.clear_notice()
  @holder = pointer
  @marks = [spot]
}

pub fn move(pointer: Int, spot: Spot) {
  if @holder is none or @holder == pointer { @tip = spot }
  if @holder != pointer { return }
  if @marks.last() is some(last) and last.distance(spot) >= 1.0 { @marks.push(spot) }
}

pub fn release(pointer: Int, spot: Spot) {
  if @holder != pointer { return }
  move(pointer, spot)
  finish()
}

pub fn finish() {
  if strokes.length(@stroke) >= tap_distance { studio.cut(@stroke) }
  drop()
}

pub fn leave() { @tip = none }

pub fn interrupt(pointer: Int) {
  if @holder == pointer { drop() }
}

pub fn drop() {
  @holder = none
  @marks = []
}
