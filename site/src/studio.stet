// The design that's being worked on, and what the page has to say about the last thing done to it.
import storage
import extra/undo { History }

import ./motion
import ./paper/adjust { Report }
import ./paper/aim { possible_hinges }
import ./paper/collisions { collisions_among }
import ./paper/examples
import ./paper/fault { Fault }
import ./paper/layout { lay_out }
import ./paper/miss { Miss }
import ./paper/order { is_in_order }
import ./paper/pattern { pattern_of, without_cut }
import ./paper/plane { Spot }
import ./paper/refusal { Refusal }
import ./paper/renumber { renumbered }
import ./paper/sheet { Sheet }
import ./paper/stretch { Change, Measure }
import ./paper/strokes { Stroke }
import ./paper/symmetry { Repeat, cut_repeated }
import ./paper/wording { journey }
import ./stock { Stock }

pub type Notice =
  | quiet
  | done(title: Text, detail: Text)
  | refused(miss: Miss, stroke: List<Spot>)
  | unchanged(Fault)

// What Undo steps through. Two sheets alone can't show that Renumber came between them, since
// Mirror can swap two cuts' lines too.
pub data Version { sheet: Sheet, renumberings: Int = 0 }

live saved_pattern =
  storage.slot("pattern", examples.starter, on.outside_change: follow_other_tab())

live saved_stock = storage.slot("stock", Stock.ink)

var version = Version { sheet: @saved_pattern.value.cut_out() }
pub var notice = Notice.quiet
pub var history = History<Version>.new(max_steps: 200)

// The number of the cut that Adjust works on.
pub var picked: Int? = none

// A size for that cut which is in its field, and hasn't been applied yet.
pub data Typed { measure: Measure, text: Text }
pub var typed: Typed? = none

// Whether the notice outlasts the next pick, because it says why a size has changed nothing.
var keeps_notice = false

pub live sheet = @version.sheet
pub live stock = @saved_stock.value
pub live pieces = lay_out(@sheet)
pub live collisions = collisions_among(@pieces)
pub live hinges = possible_hinges(@sheet, @pieces)

pub fn cut(stroke: Stroke, repeat: Repeat) {
  var next = copy @sheet
  skipped = cut_repeated(edit next, stroke, repeat) catch miss {
    @notice = :refused(miss, stroke.spots)
    return
  }

  first = @sheet.cuts.size + 1
  change_to(next)
  motion.play(@sheet, first)
  @notice = :done(title_for(first), detail_for(first, skipped))
}

// These two describe the cuts from number `first` on, which have just been made.
fn title_for(first: Int) -> Text {
  if first < @sheet.cuts.size {
    return "Pieces {first} to {@sheet.cuts.size} are cut and flipped."
  }

  "Piece {first} {journey(@sheet, @pieces[first])}."
}

fn detail_for(first: Int, skipped: [Refusal]) -> Text {
  if skipped.first() is some(reason) {
    return "It was left uncut on {skipped.size.with_noun("side", "sides")}. {reason.title}"
  }

  for collision in @collisions {
    if @pieces[collision.over].swings_since(first) or @pieces[collision.under].swings_since(first) {
      return "{collision.sentence()} The stripes show where the paper lies double."
    }
  }

  "Cut a piece again from the same edge, and its middle flips the other way."
}

pub fn pick(number: Int?) {
  if number != @picked {
    if not @keeps_notice { clear_notice() }
    @typed = none
  }

  @picked = number
  @keeps_notice = false
}

pub fn set_typed(size: Typed?) { @typed = size }

// The press that leaves a field may go on to pick another piece.
pub fn leave_size(repeat: Repeat) {
  if @typed is none { return }
  was = copy @sheet
  enter_size(repeat)
  @keeps_notice = @sheet == was
}

pub fn enter_size(repeat: Repeat) {
  (some(number), some(Typed { measure, text })) = (@picked, @typed.take()) else return
  match measure.change_to(text) {
    some(change) => change_picked(change, repeat)
    none => @notice = :unchanged(:not_a_size(number, measure))
  }
}

pub fn change_picked(change: Change, repeat: Repeat) {
  number = @picked else return
  var next = copy @sheet
  report = adjust.adjust(edit next, number, change, repeat: repeat) catch fault {
    @notice = :unchanged(fault)
    return
  }

  if next == @sheet {
    return say_no_cut_changed("Cut {number} comes out just as it was.")
  }

  change_to(next)
  others = report.moved.size - 1
  also: Text = if others == 0 { "" } else { ", with {others.with_noun("other cut", "other cuts")}" }
  done = if change == :mirror { "mirrored" } else { "adjusted" }
  @notice = :done("Cut {number} is {done}{also}.", detail_of_change(report))
}

fn detail_of_change(report: Report) -> Text {
  if report.sides_without_twin > 0 {
    return "{report.sides_without_twin.with_noun("side", "sides")} had no twin to change."
  }

  collision = @collisions.first_where(it => report.moved.has(it.over) or report.moved.has(it.under))
    else return "Undo will take it back."
  "{collision.sentence()} The stripes show where the paper lies double."
}

// There's no step of Undo for such a change, so none may be promised.
pub fn say_no_cut_changed(detail: Str) { @notice = :done("No cut changed.", detail) }

pub fn clear_notice() {
  @notice = :quiet
  @keeps_notice = false
}

pub fn choose_stock(chosen: Stock) { @saved_stock.set(chosen) }

pub fn start_over() { change_to(Sheet()) }

pub fn open(name: Str, opened: Sheet) {
  is_same = opened == @sheet
  @picked = none
  change_to(opened)
  motion.play(@sheet, 1)
  if is_same {
    return say_no_cut_changed("This is {name}, whose cuts you had already.")
  }

  @notice =
    :done("This is {name}.", "Replay shows how it was made, and Undo brings back what you had.")
}

pub fn remove(number: Int) {
  count = @sheet.cuts.size
  change_to(without_cut(@sheet, number))
  others = count - 1 - @sheet.cuts.size
  also: Text = if others == 0 {
    ""
  } else {
    ", with {others.with_noun("cut", "cuts")} that hinged on it"
  }

  @notice = :done("Cut {number} is removed{also}.", "Undo will bring it back.")
}

pub fn renumber() {
  next = renumbered(@sheet)
  changed = next.changed()
  if changed > 0 { change_to(next.sheet, is_renumbered: true) }
  title: Text = if changed == 0 { "No number changes." } else { "{changed} cuts got a new number." }
  detail = if is_in_order(@sheet.cuts) {
    "The cuts go clockwise round the square, from the top."
  } else {
    "The cuts go clockwise, except where one has to wait for another to be cut."
  }

  @notice = :done(title, detail)
}

pub fn replay() {
  clear_notice()
  motion.replay(@sheet)
}

pub fn step_back() {
  was = copy @version
  if @history.undo(edit @version) { save(was) }
}

pub fn step_forward() {
  was = copy @version
  if @history.redo(edit @version) { save(was) }
}

fn change_to(next: Sheet, is_renumbered: Bool = false) {
  was = copy @version
  @history.change(edit @version, it => {
    it.sheet = next
    if is_renumbered { it.renumberings += 1 }
  })

  save(was)
}

// If cuts have come, gone or been renumbered, the pick follows its line to whichever number that
// has now.
fn save(was: Version) {
  if @picked is some(number)
      and (@sheet.cuts.size != was.sheet.cuts.size or @version.renumberings != was.renumberings) {
    line = was.sheet.cuts[number - 1].path
    @picked = @sheet.cuts.find_where(cut => cut.path == line).map(at => at + 1)
  }

  @saved_pattern.set(pattern_of(@sheet))
  forget_last_sheet()
}

// Undo would erase the other tab's work, so the history goes.
fn follow_other_tab() {
  @version = Version { sheet: @saved_pattern.value.cut_out() }
  @picked = none
  @history.clear()
  forget_last_sheet()
}

fn forget_last_sheet() {
  motion.settle()
  @typed = none
  clear_notice()
}
