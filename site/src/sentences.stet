// The words for each thing that can be done to the design, which are given as it is afterward.
// paper/refusal.stet and paper/fault.stet have those for refusals.
import ./notices { Notice }
import ./paper/adjust { Report }
import ./paper/collisions { Collision }
import ./paper/layout { Piece }
import ./paper/order { is_in_order }
import ./paper/refusal { Refusal }
import ./paper/sheet { Sheet }
import ./paper/stretch { Change }
import ./paper/wording { journey }

// The cuts from number `first` on have just been made, and Repeat has skipped the rest.
pub fn cuts_made(
  sheet: Sheet,
  pieces: [Piece],
  collisions: [Collision],
  first: Int,
  skipped: [Refusal],
) -> Notice {
  title: Text = if first < sheet.cuts.size {
    "Pieces {first} to {sheet.cuts.size} are cut and flipped."
  } else {
    "Piece {first} {journey(sheet, pieces[first])}."
  }

  if skipped.first() is some(reason) {
    sides = skipped.size.with_noun("side", "sides")
    return :outcome(title, "It was left uncut on {sides}. {reason.title}")
  }

  detail = stripes(collisions, number => pieces[number].swings_since(first))
    else "Cut a piece again from the same edge, and its middle flips the other way."
  :outcome(title, detail)
}

pub fn cut_adjusted(
  number: Int,
  change: Change,
  report: Report,
  collisions: [Collision],
) -> Notice {
  others = report.moved.size - 1
  also: Text = if others == 0 { "" } else { ", with {others.with_noun("other cut", "other cuts")}" }
  done = if change == :mirror { "mirrored" } else { "adjusted" }
  detail: Text = if report.sides_without_twin > 0 {
    "{report.sides_without_twin.with_noun("side", "sides")} had no twin to change."
  } else {
    stripes(collisions, piece => report.moved.has(piece)) else "Undo will take it back."
  }

  :outcome("Cut {number} is {done}{also}.", detail)
}

// Tells of the first collision of a piece that has just moved, if there is one.
fn stripes(collisions: [Collision], has_moved: fn(Int) -> Bool) -> Text? {
  collision = try collisions.first_where(it => has_moved(it.over) or has_moved(it.under))
  "{collision.sentence()} The stripes show where the paper lies double."
}

pub fn design_opened(name: Str) -> Notice {
  :outcome("This is {name}.", "Replay shows how it was made, and Undo brings back what you had.")
}

pub fn cut_removed(number: Int, others: Int) -> Notice {
  also: Text = if others == 0 {
    ""
  } else {
    ", with {others.with_noun("cut", "cuts")} that hinged on it"
  }

  :outcome("Cut {number} is removed{also}.", "Undo will bring it back.")
}

pub fn cuts_renumbered(sheet: Sheet, changed: Int) -> Notice {
  title: Text = if changed == 0 { "No number changes." } else { "{changed} cuts got a new number." }
  detail = if is_in_order(sheet.cuts) {
    "The cuts go clockwise round the square, from the top."
  } else {
    "The cuts go clockwise, except where one has to wait for another to be cut."
  }

  :outcome(title, detail)
}

pub fn same_design(name: Str) -> Notice {
  no_cut_changed("This is {name}, whose cuts you had already.")
}

pub fn same_cut(number: Int) -> Notice { no_cut_changed("Cut {number} comes out just as it was.") }

pub fn same_place(number: Int) -> Notice { no_cut_changed("Cut {number} is where it was.") }

pub fn wrong_direction() -> Notice { no_cut_changed("It can't move in that direction.") }

// There's no step of Undo for such a change, so none may be promised.
fn no_cut_changed(detail: Str) -> Notice { :outcome("No cut changed.", detail) }
