// The design that's being worked on, and what the page has to say about the last thing done to it.
import storage
import extra/undo { History }

import ./motion
import ./paper/aim { possible_hinges }
import ./paper/collisions { collisions_among }
import ./paper/examples
import ./paper/layout { lay_out }
import ./paper/pattern { pattern_of, without_cut }
import ./paper/plane { Spot }
import ./paper/refusal { Refusal }
import ./paper/scissors { Miss }
import ./paper/sheet { Sheet }
import ./paper/symmetry { Repeat, cut_repeated }
import ./paper/wording { journey }
import ./stock { Stock }

pub type Notice = quiet | done(title: Text, detail: Text) | refused(miss: Miss, stroke: List<Spot>)

live saved_pattern =
  storage.slot("pattern", examples.starter, on.outside_change: follow_other_tab())

live saved_stock = storage.slot("stock", Stock.ink)

pub var sheet = @saved_pattern.value.cut_out()
pub var notice = Notice.quiet
pub var history = History<Sheet>.new(max_steps: 200)

pub live stock = @saved_stock.value
pub live pieces = lay_out(@sheet)
pub live collisions = collisions_among(@pieces)
pub live hinges = possible_hinges(@sheet, @pieces)

pub fn cut(stroke: [Spot], repeat: Repeat) {
  var next = copy @sheet
  skipped = cut_repeated(edit next, stroke, repeat) catch miss {
    @notice = :refused(miss, stroke)
    return
  }

  first = @sheet.cuts.size + 1
  change_to(next)
  motion.play(@sheet, first)
  @notice = :done(title_for(first), detail_for(first, skipped))
}

// These two describe the cuts from number `first` on, which have just been made.
fn title_for(first: Int) -> Text {
  if first < @sheet.cuts.size {
    return "Pieces {first} to {@sheet.cuts.size} are cut and flipped."
  }

  "Piece {first} {journey(@sheet, @pieces[first])}."
}

fn detail_for(first: Int, skipped: [Refusal]) -> Text {
  if skipped.first() is some(reason) {
    return "It was left uncut on {skipped.size.with_noun("side", "sides")}. {reason.title}"
  }

  for collision in @collisions {
    if @pieces[collision.over].swings_since(first) or @pieces[collision.under].swings_since(first) {
      return "{collision.sentence()} The stripes show where the paper lies double."
    }
  }

  "Cut a piece again from the same edge, and its middle flips the other way."
}

pub fn clear_notice() { @notice = :quiet }

pub fn choose_stock(chosen: Stock) { @saved_stock.set(chosen) }

pub fn start_over() { change_to(Sheet()) }

pub fn open(name: Str, opened: Sheet) {
  change_to(opened)
  motion.play(@sheet, 1)
  @notice =
    :done("This is {name}.", "Replay shows how it was made, and Undo brings back what you had.")
}

pub fn remove(number: Int) {
  count = @sheet.cuts.size
  change_to(without_cut(@sheet, number))
  others = count - 1 - @sheet.cuts.size
  also: Text = if others == 0 {
    ""
  } else {
    ", with {others.with_noun("cut", "cuts")} that hinged on it"
  }

  @notice = :done("Cut {number} is removed{also}.", "Undo will bring it back.")
}

pub fn replay() {
  clear_notice()
  motion.replay(@sheet)
}

pub fn step_back() {
  if @history.undo(edit @sheet) { save() }
}

pub fn step_forward() {
  if @history.redo(edit @sheet) { save() }
}

fn change_to(next: Sheet) {
  @history.change(edit @sheet, it => it = next)
  save()
}

fn save() {
  @saved_pattern.set(pattern_of(@sheet))
  forget_last_sheet()
}

// Undo would erase the other tab's work, so the history goes.
fn follow_other_tab() {
  @sheet = @saved_pattern.value.cut_out()
  @history.clear()
  forget_last_sheet()
}

fn forget_last_sheet() {
  motion.settle()
  clear_notice()
}
