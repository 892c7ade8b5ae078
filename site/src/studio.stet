// The design that's being worked on, and each thing that can be done to it.
import storage

import ./history { Version }
import ./motion
import ./notices
import ./paper/adjust { adjust }
import ./paper/aim { possible_hinges }
import ./paper/collisions { collisions_among }
import ./paper/examples
import ./paper/layout { lay_out }
import ./paper/pattern { pattern_of, without_cut }
import ./paper/renumber { renumbered }
import ./paper/sheet { Sheet }
import ./paper/stretch { Change }
import ./paper/strokes { Stroke }
import ./paper/symmetry { Repeat, cut_repeated }
import ./sentences
import ./stock { Stock }

live saved_pattern =
  storage.slot("pattern", examples.starter, on.outside_change: follow_other_tab())

live saved_stock = storage.slot("stock", Stock.ink)

var version = Version { sheet: @saved_pattern.value.cut_out() }

// The number of the cut that Adjust works on.
pub var picked: Int? = none

// This goes up whenever the pick or the sheet is replaced.
pub var revision = 0

pub live sheet = @version.sheet
pub live stock = @saved_stock.value
pub live pieces = lay_out(@sheet)
pub live collisions = collisions_among(@pieces)
pub live hinges = possible_hinges(@sheet, @pieces)

pub fn cut(stroke: Stroke, repeat: Repeat) {
  var next = copy @sheet
  skipped = cut_repeated(edit next, stroke, repeat) catch miss {
    return notices.say(:cut_refused(miss, stroke.spots))
  }

  first = @sheet.cuts.size + 1
  change_to(next)
  motion.play(@sheet, first)
  notices.say(sentences.cuts_made(@sheet, @pieces, @collisions, first, skipped))
}

pub fn pick(number: Int?) {
  notices.after_pick(number != @picked)
  if number != @picked { @revision += 1 }
  @picked = number
}

// Returns whether a cut has changed.
pub fn change_picked(change: Change, repeat: Repeat) -> ignorable Bool {
  number = @picked else return false
  var next = copy @sheet
  report = adjust(edit next, number, change, repeat: repeat) catch fault {
    notices.say(:change_refused(fault))
    return false
  }

  if next == @sheet {
    notices.say(sentences.same_cut(number))
    return false
  }

  change_to(next)
  notices.say(sentences.cut_adjusted(number, change, report, @collisions))
  true
}

pub fn choose_stock(chosen: Stock) { @saved_stock.set(chosen) }

pub fn start_over() { change_to(Sheet()) }

pub fn open(name: Str, opened: Sheet) {
  is_same = opened == @sheet
  @picked = none
  change_to(opened)
  motion.play(@sheet, 1)
  notices.say(if is_same { sentences.same_design(name) } else { sentences.design_opened(name) })
}

pub fn remove(number: Int) {
  count = @sheet.cuts.size
  change_to(without_cut(@sheet, number))
  notices.say(sentences.cut_removed(number, count - 1 - @sheet.cuts.size))
}

pub fn renumber() {
  next = renumbered(@sheet)
  changed = next.changed()
  if changed > 0 { change_to(next.sheet, is_renumbered: true) }
  notices.say(sentences.cuts_renumbered(@sheet, changed))
}

pub fn replay() {
  notices.clear()
  motion.replay(@sheet)
}

pub fn undo() {
  was = copy @version
  if history.step_back(edit @version) { catch_up(was) }
}

pub fn redo() {
  was = copy @version
  if history.step_forward(edit @version) { catch_up(was) }
}

fn change_to(next: Sheet, is_renumbered: Bool = false) {
  was = copy @version
  history.change(edit @version, next, is_renumbered)
  catch_up(was)
}

// Brings the pick, the browser's copy and the rest of the page up to the version that's now
// current.
fn catch_up(was: Version) {
  if @picked is some(number) { @picked = @version.number_of(was, number) }
  @saved_pattern.set(pattern_of(@sheet))
  forget_last_sheet()
}

// Undo would erase the other tab's work, so the history goes.
fn follow_other_tab() {
  @version = Version { sheet: @saved_pattern.value.cut_out() }
  @picked = none
  history.clear()
  forget_last_sheet()
}

fn forget_last_sheet() {
  motion.settle()
  @revision += 1
  notices.clear()
}
