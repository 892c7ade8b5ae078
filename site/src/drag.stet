// A drag of the picked piece or one of its handles, by a pointer or the arrow keys. Nothing changes
// until it's let go.
import ./hand
import ./notices
import ./paper/adjust { adjust }
import ./paper/aim { grid_mm }
import ./paper/collisions { collisions_among }
import ./paper/fault { Fault }
import ./paper/handles { Grip, Pick, offcut_at }
import ./paper/layout { Piece, lay_out }
import ./paper/plane { Spot }
import ./paper/sheet { Sheet }
import ./paper/stretch { stretch_for }
import ./sentences
import ./studio

// With the grid off, a drag goes in tenths of a millimeter, as the sizes are shown.
const free_step = 0.1

// These are in pixels. A mouse's press is a click until it has moved by `mouse_slip`, and a
// finger's until it has left `tap_radius`. The hair is for rounding, so that exactly 10 is always a
// tap.
const mouse_slip = 2.0
const tap_radius = 10.001
const handle_radius = 8.0
const mouse_reach = 12.0
const finger_reach = 24.0

// Where a pointer is on the table and on the screen, and how many millimeters a pixel is. Its
// movement is measured on the screen, since the view can move just after a press.
pub data Touch { pointer: Int, spot: Spot, on_screen: Spot, pixel: F64, is_finger: Bool }

// What a press was aimed at. `grip` is the part of the picked piece that it's on, and `clicked` is
// what to pick if it's a click. A quiet press says nothing if it ends up moving nothing.
pub data Press { start: Touch, grip: Grip?, clicked: Int?, is_quiet: Bool = false }

// `press` is none if the piece is held by the keyboard.
data Hold { number: Int, grip: Grip, press: Press? }

// A press starts as a click. A mouse that has gone too far for one, but not by a step or past
// `tap_radius`, has only slipped. Once it has moved, it stays a drag even if it comes back to zero.
type Travel = click | slip | moved(F64)

// `line` is where a refused cut would have gone on the table.
pub type Trial = fits(Sheet) | refused(fault: Fault, line: List<Spot>)

var hold: Hold? = none
var travel = Travel.click

live held_pointer = @hold?.press?.start.pointer

// How far the grip has been moved. Each new distance has the whole sheet cut again.
live distance: F64? = match @travel {
  :click => none
  :slip => 0.0
  :moved(by) => by
}

live picked = pick_in(studio.sheet, studio.pieces)

// What letting go would do.
pub live trial = try_out()

// The design on the table, which is the trial's if that fits.
pub live pieces = if @trial is some(:fits(sheet)) { lay_out(sheet) } else { studio.pieces }

pub live collisions = if @trial is some(:fits(_)) {
  collisions_among(@pieces)
} else {
  studio.collisions
}

pub live shown_pick = if @trial is some(:fits(sheet)) { pick_in(sheet, @pieces) } else { @picked }

fn pick_in(sheet: Sheet, laid: [Piece]) -> Pick? {
  number = try studio.picked
  Pick { cut: sheet.cuts[number - 1], piece: laid[number] }
}

fn try_out() -> Trial? {
  (Hold { number, grip, .. }, Pick { cut, piece }) = (try @hold, try @picked)
  if number != piece.number { return none }
  change = Pick { cut, piece }.change_by(grip, try @distance)
  var next = copy studio.sheet
  adjust(edit next, number, change, repeat: hand.repeat) catch fault {
    line = stretch_for(cut, change).map(stretch => stretch.sketch(cut)) else []
    return :refused(fault, line.map(spot => piece.to_table(spot)))
  }

  :fits(next)
}

// This is none while another pointer is holding a piece.
pub fn aim(touch: Touch) -> Press? {
  if @held_pointer is some(other) and other != touch.pointer { return none }
  reach = touch.pixel * (if touch.is_finger { finger_reach } else { mouse_reach })
  Press { start: touch, grip: @picked?.grip_at(touch.spot, reach), clicked: clicked_by(touch) }
}

// A press by a handle, or on the picked piece where it's under another, may have been meant to
// pick.
fn clicked_by(touch: Touch) -> Int? {
  grip = @picked?.grip_at(touch.spot, handle_radius * touch.pixel)
  if grip is none or grip == :body { offcut_at(studio.pieces, touch.spot) } else { studio.picked }
}

pub fn begin(press: Press) {
  drop()
  if press.grip is none { studio.pick(press.clicked) }
  number = studio.picked else return
  @hold = Hold { number, grip: press.grip else :body, press }
}

pub fn move(touch: Touch) {
  some(Hold { grip, press: some(Press { start, .. }), .. }) = @hold else return
  pick = @picked else return
  if start.pointer != touch.pointer { return }
  pixels = start.on_screen.distance(touch.on_screen)
  is_click = if touch.is_finger { pixels <= tap_radius } else { pixels < mouse_slip }
  if @travel == :click and is_click { return }
  step = if hand.uses_grid { grid_mm } else { free_step }
  along = (touch.on_screen - start.on_screen).dot(pick.axis(grip)) * touch.pixel

  // Adding zero turns a negative zero, which would count as a new distance, into a plain one.
  by = (along / step).round() * step + 0.0
  is_slip = by == 0.0 and pixels <= tap_radius and @travel is not :moved(_)
  @travel = if is_slip { :slip } else { :moved(by) }
}

pub fn release(touch: Touch) {
  if @held_pointer != touch.pointer { return }
  move(touch)
  if @travel == :click and @hold?.press is some(press) { studio.pick(press.clicked) }
  finish()
}

// An arrow key moves the grip by one step. With Shift, the steps add up until that's let go, so
// they can pass over other cuts.
pub fn nudge(grip: Grip, direction: Spot, is_carried: Bool) {
  pick = @picked else return
  along = direction.dot(pick.axis(grip))
  if @held_pointer is not none { return }
  if along.abs() < 0.01 { return notices.say(sentences.wrong_direction()) }
  held = Hold { number: pick.piece.number, grip, press: none }
  so_far = if @hold == held { @distance else 0.0 } else { 0.0 }
  @hold = held
  @travel = :moved(so_far + along.sign() * hand.key_step)
  if not is_carried { finish() }
}

pub fn set_down() {
  if @held_pointer is none { finish() }
}

fn finish() {
  make_move()
  drop()
}

fn make_move() {
  Hold { number, grip, press } = @hold else return
  :moved(by) = @travel else return
  pick = @picked else return
  if number != pick.piece.number { return }
  if by != 0.0 {
    studio.change_picked(pick.change_by(grip, by), hand.repeat)
  } else if press?.is_quiet != true {
    notices.say(sentences.same_place(number))
  }
}

pub fn interrupt(pointer: Int) {
  if @held_pointer == pointer { drop() }
}

pub fn drop() {
  @hold = none
  @travel = :click
}
