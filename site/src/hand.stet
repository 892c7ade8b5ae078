// The line that's being drawn, from the first press until it's cut or dropped.
import ./paper/plane { Spot }
import ./paper/strokes { steadied }
import ./studio

// A press that moves fewer millimeters than this is a tap, and not a line.
const tap_distance = 2.0

// The pointer that's held down. Others are ignored until it's lifted.
var holder: Int? = none
pub var marks = List<Spot>()

pub live stroke = steadied(@marks)

pub fn press(pointer: Int, spot: Spot) {
  if @holder is not none { return }
  studio.clear_notice()
  @holder = pointer
  @marks = [spot]
}

pub fn move(pointer: Int, spot: Spot) {
  if @holder != pointer { return }
  if @marks.last() is some(last) and last.distance(spot) >= 1.0 { @marks.push(spot) }
}

pub fn release(pointer: Int, spot: Spot) {
  if @holder != pointer { return }
  move(pointer, spot)
  finish()
}

pub fn finish() {
  if strokes.length(@stroke) >= tap_distance { studio.cut(@stroke) }
  drop()
}

pub fn interrupt(pointer: Int) {
  if @holder == pointer { drop() }
}

pub fn drop() {
  @holder = none
  @marks = []
}
