// The design that's being worked on, and each thing that can be done to it.
import storage

import ./history { Version }
import ./motion
import ./notices
import ./paper/adjust { adjust }
import ./paper/aim { possible_hinges }
import ./paper/collisions { collisions_among }
import ./paper/examples
import ./paper/layout { lay_out }
import ./paper/pattern { pattern_of, without_cut }
import ./paper/renumber { renumbered }
import ./paper/sheet { Sheet }
import ./paper/stretch { Change, Measure }
import ./paper/strokes { Stroke }
import ./paper/symmetry { Repeat, cut_repeated }
import ./sentences
import ./stock { Stock }

live saved_pattern =
  storage.slot("pattern", examples.starter, on.outside_change: follow_other_tab())

live saved_stock = storage.slot("stock", Stock.ink)

var version = Version { sheet: @saved_pattern.value.cut_out() }

// The number of the cut that Adjust works on.
pub var picked: Int? = none

// A size for that cut which is in its field, and hasn't been applied yet.
pub data Typed { measure: Measure, text: Text }
pub var typed: Typed? = none

pub live sheet = @version.sheet
pub live stock = @saved_stock.value
pub live pieces = lay_out(@sheet)
pub live collisions = collisions_among(@pieces)
pub live hinges = possible_hinges(@sheet, @pieces)

pub fn cut(stroke: Stroke, repeat: Repeat) {
  var next = copy @sheet
  skipped = cut_repeated(edit next, stroke, repeat) catch miss {
    return notices.say(:cut_refused(miss, stroke.spots))
  }

  first = @sheet.cuts.size + 1
  change_to(next)
  motion.play(@sheet, first)
  notices.say(sentences.cuts_made(@sheet, @pieces, @collisions, first, skipped))
}

pub fn pick(number: Int?) {
  notices.after_pick(number != @picked)
  if number != @picked { @typed = none }
  @picked = number
}

pub fn set_typed(size: Typed?) { @typed = size }

// The press that leaves a field may go on to pick another piece.
pub fn leave_size(repeat: Repeat) {
  if @typed is none { return }
  was = copy @sheet
  enter_size(repeat)
  if @sheet == was { notices.keep_through_next_pick() }
}

pub fn enter_size(repeat: Repeat) {
  (some(number), some(Typed { measure, text })) = (@picked, @typed.take()) else return
  match measure.change_to(text) {
    some(change) => change_picked(change, repeat)
    none => notices.say(:change_refused(:not_a_size(number, measure)))
  }
}

pub fn change_picked(change: Change, repeat: Repeat) {
  number = @picked else return
  var next = copy @sheet
  report = adjust(edit next, number, change, repeat: repeat) catch fault {
    return notices.say(:change_refused(fault))
  }

  if next == @sheet { return notices.say(sentences.same_cut(number)) }
  change_to(next)
  notices.say(sentences.cut_adjusted(number, change, report, @collisions))
}

pub fn choose_stock(chosen: Stock) { @saved_stock.set(chosen) }

pub fn start_over() { change_to(Sheet()) }

pub fn open(name: Str, opened: Sheet) {
  is_same = opened == @sheet
  @picked = none
  change_to(opened)
  motion.play(@sheet, 1)
  notices.say(if is_same { sentences.same_design(name) } else { sentences.design_opened(name) })
}

pub fn remove(number: Int) {
  count = @sheet.cuts.size
  change_to(without_cut(@sheet, number))
  notices.say(sentences.cut_removed(number, count - 1 - @sheet.cuts.size))
}

pub fn renumber() {
  next = renumbered(@sheet)
  changed = next.changed()
  if changed > 0 { change_to(next.sheet, is_renumbered: true) }
  notices.say(sentences.cuts_renumbered(@sheet, changed))
}

pub fn replay() {
  notices.clear()
  motion.replay(@sheet)
}

pub fn undo() {
  was = copy @version
  if history.step_back(edit @version) { catch_up(was) }
}

pub fn redo() {
  was = copy @version
  if history.step_forward(edit @version) { catch_up(was) }
}

fn change_to(next: Sheet, is_renumbered: Bool = false) {
  was = copy @version
  history.change(edit @version, next, is_renumbered)
  catch_up(was)
}

// Brings the pick, the browser's copy and the rest of the page up to the version that's now
// current.
fn catch_up(was: Version) {
  if @picked is some(number) { @picked = @version.number_of(was, number) }
  @saved_pattern.set(pattern_of(@sheet))
  forget_last_sheet()
}

// Undo would erase the other tab's work, so the history goes.
fn follow_other_tab() {
  @version = Version { sheet: @saved_pattern.value.cut_out() }
  @picked = none
  history.clear()
  forget_last_sheet()
}

fn forget_last_sheet() {
  motion.settle()
  @typed = none
  notices.clear()
}
